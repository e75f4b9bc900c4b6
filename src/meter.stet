// Follows how full one feed is, as circuits are put on it and taken off.
import bitset { BitSet }
import ./design { Milliwatts }

// A circuit as the supply sees it. The timing is the set of its drum's steps in which it has power.
pub data Load { drum: Size, milliwatts: Int, timing: BitSet }

pub const no_load = Load { drum: 0, milliwatts: 0, timing: BitSet.new() }

pub data Fullness { peak: Int, rating: Milliwatts }

// Each drum's levels go from the highest draw to the lowest, so that trying a circuit seldom has to
// look at more than a few, however long the turn is. A step with no level draws nothing.
pub type Meter { pub readonly fullness: Fullness, by_drum: Map<Size, List<Level>> }

type Level { step: Size, draw: Int }

pub fn Fullness.is_below(self, other: Fullness) -> Bool {
  i128(@peak) * other.rating < i128(other.peak) * @rating
}

pub fn fuller(a: Fullness, b: Fullness) -> Fullness {
  if a.is_below(b) { b } else { a }
}

// Returns the index of the fullest feed, and the earliest among equals.
pub fn fullest(feeds: [Fullness]) -> Size {
  var found = 0
  for at, feed in feeds {
    if feeds[found].is_below(feed) { found = at }
  }

  found
}

pub fn Meter.new(rating: Milliwatts) -> Meter {
  Meter { fullness: Fullness { peak: 0, rating }, by_drum: Map() }
}

pub fn Meter.add(edit self, load: Load) { @shift(load, load.milliwatts) }

pub fn Meter.remove(edit self, load: Load) { @shift(load, -load.milliwatts) }

// How full the feed would be without one of its circuits and with another. Either may be `no_load`.
pub fn Meter.after(self, leaving: Load, joining: Load) -> Fullness {
  rise = if leaving.drum == joining.drum {
    @rise(joining.drum, leaving, joining)
  } else {
    @rise(leaving.drum, leaving, no_load) + @rise(joining.drum, no_load, joining)
  }

  Fullness { ..@fullness, peak: @fullness.peak + rise }
}

fn Meter.rise(self, drum: Size, leaving: Load, joining: Load) -> Int {
  var highest = if joining.timing.is_empty() { 0 } else { joining.milliwatts }
  levels = @by_drum.get(drum) else return highest
  for level in levels {
    if level.draw + joining.milliwatts <= highest { break }
    highest = max(highest, level.draw - leaving.draw_at(level.step) + joining.draw_at(level.step))
  }

  highest - peak_of(levels)
}

fn Meter.shift(edit self, load: Load, change: Int) {
  edit levels = @by_drum.get_or_insert(load.drum, [])
  var unseen = copy load.timing, lit = List<Level>(), dark = List<Level>()
  for level in levels {
    if unseen.remove(level.step) {
      lit.push(Level { ..level, draw: level.draw + change })
    } else {
      dark.push(level)
    }
  }

  for step in unseen.iter() { lit.push(Level { step, draw: change }) }
  @fullness.peak += max(peak_of(lit), peak_of(dark)) - peak_of(levels)
  levels = merge(lit, dark)
}

fn merge(a: [Level], b: [Level]) -> List<Level> {
  var merged = List<Level>(), taken = 0
  merged.reserve(a.size + b.size)
  for level in a {
    while taken < b.size and b[taken].draw > level.draw {
      merged.push(b[taken])
      taken += 1
    }

    merged.push(level)
  }

  merged.extend(b[taken..])
  merged
}

fn peak_of(levels: [Level]) -> Int { levels.first()?.draw else 0 }

fn Load.draw_at(self, step: Size) -> Int {
  if @timing.has(step) { @milliwatts } else { 0 }
}
