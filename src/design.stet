// What the artist supplies: the bulbs, their frames, and the drums that are to switch them.
import bitset { BitSet }

// The spec gives no ranges. These are far beyond any real display, and keep the arithmetic exact.
pub type Milliwatts = Int where 1 <= it <= 1_000_000_000
pub type Milliseconds = Int where 1 <= it <= 60_000
pub type Millimeters = Int where 1 <= it <= 10_000
pub type Rpm = Int where 1 <= it <= 10_000

pub type Watts = Decimal(3)

pub data Design {
  limit: Milliwatts,
  motor: Rpm,
  feeds: List<Feed>,
  lamps: List<Lamp>,
  drums: List<Drum>,
}

// A phase or a generator.
pub data Feed { name: Text, rating: Milliwatts }

// A kind of bulb. `warm` and `cool` are the time constants of its filament.
pub data Lamp {
  name: Text,
  load: Milliwatts,
  color: [u8; 3],
  warm: Milliseconds,
  cool: Milliseconds,
}

// A drum, with all that it switches. A bulb is known by its index in `bulbs`.
pub data Drum {
  name: Text,
  frame_time: Milliseconds,
  diameter: Millimeters,
  brush: Millimeters,  // how much of the circumference a brush touches at once
  pitch: Millimeters,  // from the middle of one track to the middle of the next
  feed: Size? = none,  // the index of the feed that all its circuits are tied to
  steady: Steady = :track,
  panels: List<Panel> = [],
  parts: List<Part> = [],
  bulbs: List<Bulb> = [],
}

// How a drum's always-lit circuits get their power: by a full ring, or straight from the supply.
pub type Steady = track | direct

// A frame is the set of bulbs that are lit, counted from `first_bulb`.
pub data Panel {
  name: Text,
  first_bulb: Size,
  bulb_count: Size,
  frames: List<BitSet>,
  feed: Size? = none,  // the index of the feed that all its bulbs draw from
} where frames.size > 0

// A named run of one panel's bulbs, such as a petal.
pub data Part { name: Text, first_bulb: Size, bulb_count: Size }

// `lamp` is an index into the design's lamps, and `panel` and `part` into the drum's lists.
pub data Bulb { position: Point, lamp: Size, panel: Size, part: Size }

// In millimeters, with y upward.
pub data Point { x: F64, y: F64 }

// Why a design that was read without a mistake still can't be built.
pub data Unbuildable { message: Text }

pub fn watts_text(milliwatts: Int) -> Text {
  Watts.units(milliwatts).text().without_trailing_zeros()
}

expect watts_text(2500) == "2.5" and watts_text(100_000) == "100" and watts_text(1) == "0.001"
