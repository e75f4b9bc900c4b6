import bitset { BitSet }
import random
import ./load_helpers { plain_peak, random_load }

// Tied circuits come on top of the free ones. The last drum may be tied as a whole, and any drum
// may have some of its circuits tied, each to a feed of its own.
pub fn random_problem(edit rng: random.Rng, feed_count: Size, free_count: Size) -> Problem {
  ratings = List.filled_by(feed_count, _ => Milliwatts(1 + rng.below(3)))
  by_drum: List<Size?> = [none, none, if rng.below(2) == 0 { none } else { rng.below(feed_count) }]
  tied_in_four = rng.below(3)
  var drawn = List<Load>(), ties = List<Size?>()
  while ties.count(tie => tie is none) < free_count {
    load = random_load(edit rng)
    own: Size? = if rng.below(4) < tied_in_four { rng.below(feed_count) } else { none }
    ties.push(by_drum[load.drum] else own)
    drawn.push(load)
  }

  Problem { ratings, ties, loads: drawn }
}

// In sixths, which is exact for ratings of 1, 2 and 3. A circuit that has no feed yet is on -1.
fn Problem.plain_fullness(self, feeds: [Int], feed: Int) -> Int {
  var carried = List<Load>()
  for circuit, load in @loads {
    if feeds[circuit] == feed { carried.push(load) }
  }

  6 * plain_peak(carried) / @ratings[feed]
}

// The better of two sharings has the lesser list.
fn Problem.fullest_first(self, feeds: [Int]) -> List<Int> {
  List.filled_by(@ratings.size, feed => @plain_fullness(feeds, feed)).sorted().reversed()
}

fn Problem.greatest_fullness(self, feeds: [Int]) -> Int { @fullest_first(feeds)[0] }

pub fn plain_heaviest_first(problem: Problem) -> List<Int> {
  var feeds = problem.ties.map(tie => Int(tie else -1))
  for weight in reverse 1..7 {
    for circuit, load in problem.loads {
      if load.milliwatts != weight or feeds[circuit] != -1 { continue }
      tried = List.filled_by(problem.ratings.size, feed => {
        feeds[circuit] = feed
        problem.plain_fullness(feeds, feed)
      })

      feeds[circuit] = tried.find_min_by(fullness => fullness) else panic("no feed")
    }
  }

  feeds
}

test "a sharing keeps the ties, and is no worse than placing the heaviest first" (seed: u64) {
  var rng = random.new(seed)
  (feed_count, free_count) = (1 + rng.below(6), rng.below(30))
  problem = random_problem(edit rng, feed_count, free_count)
  feeds = problem.share().map(feed => Int(feed))
  for circuit, tie in problem.ties {
    expect feeds[circuit] < feed_count
    if tie is some(feed) { expect feeds[circuit] == feed }
  }

  expect problem.greatest_fullness(feeds)
    <= problem.greatest_fullness(plain_heaviest_first(problem))
}

// Tries each feed in turn for the next circuit, and keeps the first of the best.
fn Problem.plain_best(self, chosen: List<Int>) -> List<Int> {
  if chosen.size == @loads.size { return chosen }
  if @ties[chosen.size] is some(feed) { return @plain_best(chosen + [Int(feed)]) }
  tried = List.filled_by(@ratings.size, feed => @plain_best(chosen + [feed]))
  tried.min_by(feeds => @fullest_first(feeds)) else panic("no feed")
}

test "a few circuits get the best sharing, and the earliest feeds among equals" (seed: u64) {
  var rng = random.new(seed)
  (feed_count, free_count) = (1 + rng.below(4), rng.below(7))
  problem = random_problem(edit rng, feed_count, free_count)
  expect problem.share().map(feed => Int(feed)) == problem.plain_best([])
}

test "twelve free circuits get the best sharing, however many others are tied" {
  var rng = random.new(u64(each(0..10)))
  problem = random_problem(edit rng, 2, 12)
  expect problem.share().map(feed => Int(feed)) == problem.plain_best([])
}

test "equal phases get equal numbers of like circuits, whatever the generator carries" (seed: u64) {
  set_time_limit(120s)
  var rng = random.new(seed)
  (phase_count, free_count) = (2 + rng.below(2), rng.below(13))
  generator = rng.below(phase_count + 1)
  var ratings = List.filled(phase_count, Milliwatts(1000))
  ratings.insert(generator, 1 + rng.below(20))
  like = Load { ..random_load(edit rng), timing: BitSet.of_words([1]) }
  problem = Problem {
    ratings,
    ties: List.filled(free_count, none) + [generator],
    loads: List.filled(free_count, like) + [random_load(edit rng)],
  }

  feeds = problem.share()
  var counts = List.filled_by(ratings.size, feed => feeds.count(own => own == feed))
  counts.remove(generator)
  expect counts.all(one => counts.all(other => one <= other + 1))
}

test "no move or swap is left that would make a larger sharing better" (seed: u64) {
  var rng = random.new(seed)
  problem = random_problem(edit rng, each(2, 4), 13)
  feeds = problem.share().map(feed => Int(feed))
  found = problem.greatest_fullness(feeds)
  free = List.filled_by(feeds.size, at => at).filter(at => problem.ties[at] is none)
  circuit = free[rng.below(free.size)]
  for other in free {
    var swapped = copy feeds, moved = copy feeds
    swapped.swap(circuit, other)
    moved[other] = rng.below(problem.ratings.size)
    expect problem.greatest_fullness(swapped) >= found
    expect problem.greatest_fullness(moved) >= found
  }
}
