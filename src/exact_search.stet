// Finds the best sharing of a few circuits among a few feeds. The fullest feed is as little full as
// it can be, then the second fullest, and so on. Among equals, early circuits get early feeds.
import ./meter { Fullness, Load, Meter }

const most_feeds = 4
const most_circuits = 12

// A set of the circuits, with a bit for each. The first circuit's is the lowest.
type Subset = Int

// How full each of the first `size` feeds is. The rest of the array is never read.
type Ranking { size: Size, fullest_first: [Fullness; most_feeds] }

// Each circuit's feed, or `no_feed` if it isn't on one yet.
type Placing { feeds: [u8; most_circuits] }

const no_feed = u8.max_value()

// One way to put a subset of the circuits on the first few feeds.
type Candidate { ranking: Ranking, placing: Placing }

const before_any_feed = Candidate {
  ranking: Ranking { size: 0, fullest_first: [Fullness { peak: 0, rating: 1 }; most_feeds] },
  placing: Placing { feeds: [no_feed; most_circuits] },
}

pub fn can_share(feed_count: Size, circuit_count: Size) -> Bool {
  feed_count <= most_feeds and circuit_count <= most_circuits
}

// Returns each circuit's feed, given a meter for each feed that has what it already carries.
//
// This adds one feed at a time, and keeps only the best candidate for each subset. That loses
// nothing, since the better of two is still better when both get the same next feed.
pub fn share(take meters: List<Meter>, loads: [Load]) -> List<Size> {
  require can_share(meters.size, loads.size)

  // With only one feed, the whole of each subset has to go on it.
  first = fullness_by_subset(edit meters[0], loads)
  var best = List.filled_by(first.size, subset => before_any_feed.with_feed(subset, first[subset]))
  for feed in 1..meters.size {
    next = fullness_by_subset(edit meters[feed], loads)
    best = List.filled_by(next.size, subset => best_candidate(subset, best, next))
  }

  all_circuits = best.size - 1
  best[all_circuits].placing.feeds[..loads.size].map(feed => Size(feed))
}

// How full the feed would be with each subset of the circuits. It leaves the meter as it was.
fn fullness_by_subset(edit feed: Meter, loads: [Load]) -> List<Fullness> {
  last = loads.last() else return [feed.fullness]
  others = loads[..loads.size - 1]
  var table = fullness_by_subset(edit feed, others)
  feed.add(last)
  table.append(fullness_by_subset(edit feed, others))
  feed.remove(last)
  table
}

// Tries each part of a subset on the next feed, with the rest on the earlier feeds.
fn best_candidate(subset: Subset, earlier: [Candidate], next: [Fullness]) -> Candidate {
  var best = earlier[subset].with_feed(0, next[0]), part = subset
  while part > 0 {
    candidate = earlier[subset ^ part].with_feed(part, next[part])
    if candidate.is_better_than(best) { best = candidate }
    part = (part - 1) & subset
  }

  best
}

// Adds the next feed, which carries these circuits and is this full.
fn Candidate.with_feed(self, carried: Subset, fullness: Fullness) -> Candidate {
  Candidate {
    ranking: @ranking.including(fullness),
    placing: @placing.putting(carried, u8(@ranking.size)),
  }
}

// Both have to be for the same subset and the same feeds. Then they have `no_feed` in the same
// places, so only circuits that are on a feed can break a tie.
fn Candidate.is_better_than(self, other: Candidate) -> Bool {
  for rank in 0..@ranking.size {
    (own, others) = (@ranking.fullest_first[rank], other.ranking.fullest_first[rank])
    if own.is_below(others) { return true }
    if others.is_below(own) { return false }
  }

  @placing.feeds < other.placing.feeds
}

fn Ranking.including(self, fullness: Fullness) -> Ranking {
  var fullest_first = @fullest_first, rank = @size
  while rank > 0 and fullest_first[rank - 1].is_below(fullness) {
    fullest_first[rank] = fullest_first[rank - 1]
    rank -= 1
  }

  fullest_first[rank] = fullness
  Ranking { size: @size + 1, fullest_first }
}

fn Placing.putting(self, circuits: Subset, feed: u8) -> Placing {
  var feeds = @feeds
  for circuit, edit own in feeds {
    if ((circuits >> circuit) & 1) == 1 { own = feed }
  }

  Placing { feeds }
}
