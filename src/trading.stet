// Shares any number of circuits among feeds, though not always in the best way. It places the
// heaviest circuit first, and then trades circuits between feeds to relieve the fullest.
import ./meter { Fullness, Load, Meter, no_load }

// Trading stops after this much work, which is counted and not timed, so that every run agrees. A
// try counts as `try_cost`, and one more for each step that it may have to look at.
const trading_effort = 200_000_000
const try_cost = 20

// A sharing in the making, with a load and a feed for each circuit and a meter for each feed.
type Board { loads: [Load], feeds: List<Size>, meters: List<Meter> }

// A circuit moves to another feed, and may send back one of that feed's.
type Trade { circuit: Size, to: Size, in_return: Size? }

// Returns each circuit's feed, given a meter for each feed that has what it already carries.
pub fn share(take meters: List<Meter>, loads: [Load]) -> List<Size> {
  var board = place_heaviest_first(meters, loads)
  board.improve()
  take board.feeds
}

fn place_heaviest_first(take meters: List<Meter>, loads: [Load]) -> Board {
  var board = Board { loads, feeds: List.filled(loads.size, 0), meters }
  var circuits = List.filled_by(loads.size, circuit => Size(circuit))
  circuits.sort_by_int(circuit => -loads[circuit].milliwatts)
  for circuit in circuits { board.place(circuit, board.least_full_with(loads[circuit])) }

  board
}

fn Board.place(edit self, circuit: Size, feed: Size) {
  @feeds[circuit] = feed
  @meters[feed].add(@loads[circuit])
}

fn Board.least_full_with(self, load: Load) -> Size {
  var best = 0, least = @meters[0].after(no_load, load)
  for feed in 1..@meters.size {
    if not @meters[feed].fullness.is_below(least) { continue }
    fullness = @meters[feed].after(no_load, load)
    if fullness.is_below(least) { (best, least) = (feed, fullness) }
  }

  best
}

// Each trade leaves both of its feeds less full than the fullest was, so none makes things worse.
fn Board.improve(edit self) {
  last_step = @loads.filter_map(load => load.timing.last()).max() else return
  var tries_left = trading_effort / (try_cost + last_step)
  while @best_trade(edit tries_left) is some(trade) {
    if trade.in_return is some(other) { @move(other, @feeds[trade.circuit]) }
    @move(trade.circuit, trade.to)
  }
}

// Of the trades that relieve the fullest feed, finds the one that leaves the fuller of its two
// feeds least full.
fn Board.best_trade(self, edit tries_left: Int) -> Trade? {
  from = meter.fullest(@meters.map(each => each.fullness))
  var offers = List<(Size, Size?)>(), best: Trade? = none, least = @meters[from].fullness
  for feed in 0..@meters.size { offers.push((feed, none)) }
  for circuit, feed in @feeds { offers.push((feed, circuit)) }
  for circuit, feed in @feeds {
    if feed != from { continue }
    if tries_left <= 0 { break }
    tries_left -= offers.size
    for (to, in_return) in offers {
      if to == from { continue }
      trade = Trade { circuit, to, in_return }
      fullness = @fuller_after(trade)
      if fullness.is_below(least) { (best, least) = (trade, fullness) }
    }
  }

  best
}

fn Board.fuller_after(self, trade: Trade) -> Fullness {
  sent = @loads[trade.circuit]
  returned = if trade.in_return is some(other) { @loads[other] } else { no_load }
  giver = @meters[@feeds[trade.circuit]]
  meter.fuller(giver.after(sent, returned), @meters[trade.to].after(returned, sent))
}

fn Board.move(edit self, circuit: Size, to: Size) {
  @meters[@feeds[circuit]].remove(@loads[circuit])
  @place(circuit, to)
}
