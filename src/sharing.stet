// Shares circuits among feeds. It places the tied circuits, and leaves the free ones to one of two
// methods: exact_search.stet if there are few enough, and otherwise trading.stet.
//
// This only proposes. power.stet works out the peaks that are printed and held to the ratings.
import ./design { Milliwatts }
import ./exact_search
import ./meter { Load, Meter }
import ./trading

// For each drum, the index of the feed that each of its circuits is on.
pub type Sharing = List<List<Size>>

// There's a rating for each feed. For each circuit, `ties` has the feed that it must be on, if any.
pub data Problem { ratings: List<Milliwatts>, ties: List<Size?>, loads: List<Load> }
  where ratings.size > 0 and ties.size == loads.size

// Returns each circuit's feed.
pub fn Problem.share(take self) -> List<Size> {
  Problem { ratings, ties, loads } = take self
  var meters = ratings.map(rating => Meter(rating)), free = List<Load>()
  free.reserve(ties.count(tie => tie is none))
  for circuit, load in take loads {
    if ties[circuit] is some(feed) { meters[feed].add(load) } else { free.push(load) }
  }

  chosen = if exact_search.can_share(meters.size, free.size) {
    exact_search.share(meters, free)
  } else {
    trading.share(meters, free)
  }

  var feeds = List<Size>(), taken = 0
  feeds.reserve(ties.size)
  for tie in ties {
    feeds.push(tie else chosen[taken])
    if tie is none { taken += 1 }
  }

  feeds
}
