// Draws the turning drums side by side, as seen from the front, with their brushes across the
// middle.
import math { tau }
import ./mechanism { Mechanism }
import ./plan { Plan }
import ./simulation
import ./strips

const background: u32 = 0x08_08_12
const wood: u32 = 0x48_30_1e
const copper: u32 = 0xf0_94_50
const steel: u32 = 0x70_74_80
const spark: u32 = 0xe0_f4_ff

// The share of each drum's space, at either end, that shows only its axle.
const axle_share = 0.15

// One row of pixels across a drum. `height` goes from -1 at its bottom edge to 1 at its top.
type Row { height: F64, is_axle: Bool, step: Int }

// Returns the pixels, row by row, as 0xRRGGBB.
pub fn draw(made: Plan, seconds: F64, width: Size, height: Size) -> List<u32> {
  var pixels = List.filled(width * height, background)
  drawn = made.drums_with_tracks()
  for place, at in drawn {
    mechanism = made.mechanisms[at]
    tracks = mechanism.tracks(made.show.drums[at])
    (left, right) = (place * width / drawn.size, (place + 1) * width / drawn.size)
    position = simulation.position(made.show, mechanism, seconds)
    for y in 0..height {
      row = row_at(height / 2 - y, height, position, mechanism.steps) else continue
      for x in left..right {
        across = (F64(x - left) + 0.5) / F64(right - left)
        pixels[y * width + x] = color_at(mechanism, tracks, row, across)
      }
    }
  }

  pixels
}

// The surface moves downward, so the steps above the brushes are those that are about to come.
fn row_at(above_middle: Int, band_height: Size, position: F64, steps: Size) -> Row? {
  height = F64(above_middle) / (0.4 * F64(band_height))
  if height.abs() >= 1.0 { return none }
  is_axle = height.abs() < 0.06
  ahead = if is_axle { 0.0 } else { height.asin() / tau * F64(steps) }
  step = (position + ahead).floor().to_int() else panic("a position is finite")
  Row { height, is_axle, step: step.floor_mod(steps) }
}

// `across` goes from 0 to 1 over the drum's share of the picture.
fn color_at(mechanism: Mechanism, tracks: [Size], row: Row, across: F64) -> u32 {
  along = (across - axle_share) / (1.0 - 2.0 * axle_share) * F64(tracks.size)
  track = along.floor().to_int() else panic("a share is finite")
  index = tracks.get(track) else {
    return if row.is_axle and (across - 0.5).abs() < 0.4 { steel } else { background }
  }

  circuit = mechanism.wiring.circuits[index]
  off_center = (along - F64(track) - 0.5).abs()
  is_copper = off_center < strips.copper_share / 2.0 and strips.has_power(circuit.strips, row.step)
  if row.is_axle {
    return if is_copper { spark } else { steel }
  }

  shade(if is_copper { copper } else { wood }, 1.0 - 0.75 * row.height * row.height)
}

fn shade(color: u32, brightness: F64) -> u32 {
  factor = u32((brightness * 256.0).to_int_clamped(0, 256))
  ((((color & 0xff00ff) * factor) & 0xff00ff00) | (((color & 0xff00) * factor) & 0xff0000)) >> 8
}
