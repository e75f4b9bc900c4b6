// Shares circuits among feeds, so that the fullest feed is as little full as it can find.
//
// This only proposes. power.stet works out the peaks that are printed and held to the ratings.
import ./design { Milliwatts }
import ./meter { Fullness, Load, Meter, no_load }

// Within both of these limits, every sharing is tried.
const few_feeds = 3
const few_free_circuits = 12

// Trading stops after this much work, which is counted and not timed, so that every run agrees. A
// try counts as `try_cost`, and one more for each step that it may have to look at.
const trading_effort = 200_000_000
const try_cost = 20

// There's a rating for each feed. For each circuit, `ties` has the feed that it must be on, if any.
pub data Problem { ratings: List<Milliwatts>, ties: List<Size?>, loads: List<Load> }
  where ratings.size > 0 and ties.size == loads.size

// A sharing in the making, with a feed for each circuit and a meter for each feed.
type Board { feeds: List<Size>, meters: List<Meter> }

// A circuit moves to another feed, and may send back one of that feed's.
type Trade { circuit: Size, to: Size, in_return: Size? }

// Returns each circuit's feed.
pub fn Problem.share(self) -> List<Size> {
  var board = Board(self), free = List<Size>()
  for circuit, load in @loads {
    if @ties[circuit] is some(feed) { board.place(circuit, load, feed) } else { free.push(circuit) }
  }

  if @ratings.size <= few_feeds and free.size <= few_free_circuits {
    board.place_best(@loads, free)
  } else {
    board.place_heaviest_first(@loads, free)
    board.improve(@loads, free)
  }

  take board.feeds
}

fn Board.new(problem: Problem) -> Board {
  Board {
    feeds: List.filled(problem.loads.size, 0),
    meters: problem.ratings.map(each => Meter(each)),
  }
}

fn Board.place(edit self, circuit: Size, load: Load, feed: Size) {
  @feeds[circuit] = feed
  @meters[feed].add(load)
}

// A sharing's number has a digit for each free circuit, which is its feed. The first circuit's is
// the highest, so counting up meets first the sharing that's preferred among equals.
fn Board.place_best(edit self, loads: [Load], free: [Size]) {
  var tables = List<List<Fullness>>()
  for edit each in @meters { tables.push(fullness_by_subset(edit each, loads, free)) }
  var best = 0, least = greatest_fullness(tables, subsets_of(0, tables.size, free.size))
  for number in 1..tables.size.pow(free.size) {
    fullness = greatest_fullness(tables, subsets_of(number, tables.size, free.size))
    if fullness.is_below(least) { (best, least) = (number, fullness) }
  }

  for circuit in reverse free {
    @place(circuit, loads[circuit], best % tables.size)
    best /= tables.size
  }
}

// A subset has a bit for each circuit, and the first circuit's is the highest.
fn fullness_by_subset(edit feed: Meter, loads: [Load], circuits: [Size]) -> List<Fullness> {
  first = circuits.first() else return [feed.fullness]
  var table = fullness_by_subset(edit feed, loads, circuits[1..])
  feed.add(loads[first])
  table.append(fullness_by_subset(edit feed, loads, circuits[1..]))
  feed.remove(loads[first])
  table
}

// The subset of the free circuits that a sharing puts on each feed.
fn subsets_of(number: Int, feed_count: Int, free_count: Int) -> [Int; few_feeds] {
  var subsets = [0; few_feeds], digits = number
  for bit in 0..free_count {
    subsets[digits % feed_count] |= 1 << bit
    digits /= feed_count
  }

  subsets
}

fn greatest_fullness(tables: [List<Fullness>], subsets: [Int]) -> Fullness {
  var greatest = tables[0][subsets[0]]
  for feed in 1..tables.size {
    greatest = meter.fuller(greatest, tables[feed][subsets[feed]])
  }

  greatest
}

fn Board.place_heaviest_first(edit self, loads: [Load], free: [Size]) {
  for circuit in free.sorted_by(each => -loads[each].milliwatts) {
    @place(circuit, loads[circuit], @least_full_with(loads[circuit]))
  }
}

fn Board.least_full_with(self, load: Load) -> Size {
  var best = 0, least = @meters[0].after(no_load, load)
  for feed in 1..@meters.size {
    if not @meters[feed].fullness.is_below(least) { continue }
    fullness = @meters[feed].after(no_load, load)
    if fullness.is_below(least) { (best, least) = (feed, fullness) }
  }

  best
}

// Each trade leaves both of its feeds less full than the fullest was, so none makes things worse.
fn Board.improve(edit self, loads: [Load], free: [Size]) {
  last_step = free.filter_map(circuit => loads[circuit].timing.last()).max() else return
  var tries_left = trading_effort / (try_cost + last_step)
  while @best_trade(loads, free, edit tries_left) is some(trade) {
    if trade.in_return is some(other) { @move(other, loads[other], @feeds[trade.circuit]) }
    @move(trade.circuit, loads[trade.circuit], trade.to)
  }
}

// Of the trades that relieve the fullest feed, finds the one that leaves the fuller of its two
// feeds least full.
fn Board.best_trade(self, loads: [Load], free: [Size], edit tries_left: Int) -> Trade? {
  from = meter.fullest(@meters.map(each => each.fullness))
  var offers = List<(Size, Size?)>(), best: Trade? = none, least = @meters[from].fullness
  for feed in 0..@meters.size { offers.push((feed, none)) }
  for circuit in free { offers.push((@feeds[circuit], circuit)) }
  for circuit in free.filter(each => @feeds[each] == from) {
    if tries_left <= 0 { break }
    tries_left -= offers.size
    for (to, in_return) in offers {
      if to == from { continue }
      trade = Trade { circuit, to, in_return }
      fullness = @fuller_after(loads, trade)
      if fullness.is_below(least) { (best, least) = (trade, fullness) }
    }
  }

  best
}

fn Board.fuller_after(self, loads: [Load], trade: Trade) -> Fullness {
  sent = loads[trade.circuit]
  returned = if trade.in_return is some(other) { loads[other] } else { no_load }
  giver = @meters[@feeds[trade.circuit]]
  meter.fuller(giver.after(sent, returned), @meters[trade.to].after(returned, sent))
}

fn Board.move(edit self, circuit: Size, load: Load, to: Size) {
  @meters[@feeds[circuit]].remove(load)
  @place(circuit, load, to)
}
