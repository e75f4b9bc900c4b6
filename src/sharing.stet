// Shares circuits among feeds, so that the fullest feed is as little full as it can find.
//
// This only proposes. power.stet works out the peaks that are printed and held to the ratings.
import ./design { Milliwatts }
import ./meter { Load, Meter, no_load }

// There's a rating for each feed. For each drum, `ties` has the feed that its circuits must be on.
pub data Problem { ratings: List<Milliwatts>, ties: List<Size?>, loads: List<Load> }
  where ratings.size > 0

// A sharing in the making, with a feed for each circuit and a meter for each feed.
type Board { feeds: List<Size>, meters: List<Meter> }

// Returns each circuit's feed.
pub fn Problem.share(self) -> List<Size> {
  var board = Board(self), free = List<Size>()
  for circuit, load in @loads {
    if @ties[load.drum] is some(feed) {
      board.place(circuit, load, feed)
    } else {
      free.push(circuit)
    }
  }

  board.place_heaviest_first(@loads, free)
  take board.feeds
}

fn Board.new(problem: Problem) -> Board {
  Board {
    feeds: List.filled(problem.loads.size, 0),
    meters: problem.ratings.map(each => Meter(each)),
  }
}

fn Board.place(edit self, circuit: Size, load: Load, feed: Size) {
  @feeds[circuit] = feed
  @meters[feed].add(load)
}

fn Board.place_heaviest_first(edit self, loads: [Load], free: [Size]) {
  for circuit in free.sorted_by(each => -loads[each].milliwatts) {
    @place(circuit, loads[circuit], @least_full_with(loads[circuit]))
  }
}

fn Board.least_full_with(self, load: Load) -> Size {
  var best = 0, least = @meters[0].after(no_load, load)
  for feed in 1..@meters.size {
    if not @meters[feed].fullness.is_below(least) { continue }
    fullness = @meters[feed].after(no_load, load)
    if fullness.is_below(least) { (best, least) = (feed, fullness) }
  }

  best
}
