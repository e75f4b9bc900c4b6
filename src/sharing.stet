// Shares circuits among feeds, so that the fullest feed is as little full as it can find.
//
// This only proposes. power.stet works out the peaks that are printed and held to the ratings.
import ./design { Milliwatts }
import ./meter { Fullness, Load, Meter, no_load }

// Within both of these limits, the sharing is the best possible: the fullest feed is as little full
// as it can be, then the second fullest, and so on. Among equals, early circuits get early feeds.
const few_feeds = 4
const few_free_circuits = 12

// Trading stops after this much work, which is counted and not timed, so that every run agrees. A
// try counts as `try_cost`, and one more for each step that it may have to look at.
const trading_effort = 200_000_000
const try_cost = 20

// There's a rating for each feed. For each circuit, `ties` has the feed that it must be on, if any.
pub data Problem { ratings: List<Milliwatts>, ties: List<Size?>, loads: List<Load> }
  where ratings.size > 0 and ties.size == loads.size

// A sharing in the making, with a feed for each circuit and a meter for each feed.
type Board { feeds: List<Size>, meters: List<Meter> }

// Some of the free circuits, shared among the first feeds. A feed that hasn't been added counts as
// empty, and a circuit that's left out counts as on the first feed.
type Split { fullest_first: [Fullness; few_feeds], feeds: [u8; few_free_circuits] }

const no_split = Split {
  fullest_first: [Fullness { peak: 0, rating: 1 }; few_feeds],
  feeds: [0; few_free_circuits],
}

// A circuit moves to another feed, and may send back one of that feed's.
type Trade { circuit: Size, to: Size, in_return: Size? }

// Returns each circuit's feed.
pub fn Problem.share(self) -> List<Size> {
  var board = Board(self), free = List<Size>()
  for circuit, load in @loads {
    if @ties[circuit] is some(feed) { board.place(circuit, load, feed) } else { free.push(circuit) }
  }

  if @ratings.size <= few_feeds and free.size <= few_free_circuits {
    board.place_best(@loads, free)
  } else {
    board.place_heaviest_first(@loads, free)
    board.improve(@loads, free)
  }

  take board.feeds
}

fn Board.new(problem: Problem) -> Board {
  Board {
    feeds: List.filled(problem.loads.size, 0),
    meters: problem.ratings.map(each => Meter(each)),
  }
}

fn Board.place(edit self, circuit: Size, load: Load, feed: Size) {
  @feeds[circuit] = feed
  @meters[feed].add(load)
}

// Adds one feed at a time, and keeps only the best split of each subset of the free circuits. That
// loses nothing, since the better of two splits is still better when both get the same next feed.
fn Board.place_best(edit self, loads: [Load], free: [Size]) {
  var best =
    fullness_by_subset(edit @meters[0], loads, free).map(each => no_split.adding(0, 0, each))
  for feed in 1..@meters.size {
    table = fullness_by_subset(edit @meters[feed], loads, free)
    best = List.filled_by(table.size, subset => best_split(subset, best, feed, table))
  }

  whole = best[best.size - 1]
  for at, circuit in free { @place(circuit, loads[circuit], whole.feeds[at]) }
}

// A subset has a bit for each circuit, and the first circuit's is the lowest.
fn fullness_by_subset(edit feed: Meter, loads: [Load], circuits: [Size]) -> List<Fullness> {
  last = circuits.last() else return [feed.fullness]
  others = circuits[..circuits.size - 1]
  var table = fullness_by_subset(edit feed, loads, others)
  feed.add(loads[last])
  table.append(fullness_by_subset(edit feed, loads, others))
  feed.remove(loads[last])
  table
}

// Tries each part of a subset on the feed, with the rest on the earlier feeds.
fn best_split(subset: Int, earlier: [Split], feed: Size, table: [Fullness]) -> Split {
  var best = earlier[subset].adding(feed, 0, table[0]), part = subset
  while part > 0 {
    split = earlier[subset ^ part].adding(feed, part, table[part])
    if split.is_better_than(best) { best = split }
    part = (part - 1) & subset
  }

  best
}

// Adds the next feed, which is this full with this subset of the circuits.
fn Split.adding(self, feed: Size, subset: Int, fullness: Fullness) -> Split {
  var split = copy self, rank = feed
  while rank > 0 and split.fullest_first[rank - 1].is_below(fullness) {
    split.fullest_first[rank] = split.fullest_first[rank - 1]
    rank -= 1
  }

  split.fullest_first[rank] = fullness
  for at, edit own in split.feeds {
    if ((subset >> at) & 1) == 1 { own = u8(feed) }
  }

  split
}

fn Split.is_better_than(self, other: Split) -> Bool {
  for rank, fullness in @fullest_first {
    if fullness.is_below(other.fullest_first[rank]) { return true }
    if other.fullest_first[rank].is_below(fullness) { return false }
  }

  @feeds < other.feeds
}

fn Board.place_heaviest_first(edit self, loads: [Load], free: [Size]) {
  for circuit in free.sorted_by(each => -loads[each].milliwatts) {
    @place(circuit, loads[circuit], @least_full_with(loads[circuit]))
  }
}

fn Board.least_full_with(self, load: Load) -> Size {
  var best = 0, least = @meters[0].after(no_load, load)
  for feed in 1..@meters.size {
    if not @meters[feed].fullness.is_below(least) { continue }
    fullness = @meters[feed].after(no_load, load)
    if fullness.is_below(least) { (best, least) = (feed, fullness) }
  }

  best
}

// Each trade leaves both of its feeds less full than the fullest was, so none makes things worse.
fn Board.improve(edit self, loads: [Load], free: [Size]) {
  last_step = free.filter_map(circuit => loads[circuit].timing.last()).max() else return
  var tries_left = trading_effort / (try_cost + last_step)
  while @best_trade(loads, free, edit tries_left) is some(trade) {
    if trade.in_return is some(other) { @move(other, loads[other], @feeds[trade.circuit]) }
    @move(trade.circuit, loads[trade.circuit], trade.to)
  }
}

// Of the trades that relieve the fullest feed, finds the one that leaves the fuller of its two
// feeds least full.
fn Board.best_trade(self, loads: [Load], free: [Size], edit tries_left: Int) -> Trade? {
  from = meter.fullest(@meters.map(each => each.fullness))
  var offers = List<(Size, Size?)>(), best: Trade? = none, least = @meters[from].fullness
  for feed in 0..@meters.size { offers.push((feed, none)) }
  for circuit in free { offers.push((@feeds[circuit], circuit)) }
  for circuit in free.filter(each => @feeds[each] == from) {
    if tries_left <= 0 { break }
    tries_left -= offers.size
    for (to, in_return) in offers {
      if to == from { continue }
      trade = Trade { circuit, to, in_return }
      fullness = @fuller_after(loads, trade)
      if fullness.is_below(least) { (best, least) = (trade, fullness) }
    }
  }

  best
}

fn Board.fuller_after(self, loads: [Load], trade: Trade) -> Fullness {
  sent = loads[trade.circuit]
  returned = if trade.in_return is some(other) { loads[other] } else { no_load }
  giver = @meters[@feeds[trade.circuit]]
  meter.fuller(giver.after(sent, returned), @meters[trade.to].after(returned, sent))
}

fn Board.move(edit self, circuit: Size, load: Load, to: Size) {
  @meters[@feeds[circuit]].remove(load)
  @place(circuit, load, to)
}
