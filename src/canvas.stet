// Adds up the light of glowing bulbs, and exposes it as a camera would.

// A glow is prepared at this many offsets within a pixel, each way, so that curves stay smooth.
const phases = 4

// A halo ends at this many times the core's radius.
const halo_size = 6.0

const lanes = 8

// Light beyond this is plain white. The tone table is indexed by the square root of the light,
// which gives the dark tones more of its entries.
const white_light: F32 = 8.0
const tone_count = 1024
const tones: List<u8> = List.filled_by(tone_count, index => tone(index))

const night: [F32; 3] = [0.0005, 0.0005, 0.003]

// Red, green and blue, in proportion to energy, so that they can be added.
pub type Light = [F32; 3]

// A bulb's bright core and its halo, as a square of weights for each offset. Each row is padded
// with zeros to `stride`, which is a whole number of vectors.
pub type Glow { pub readonly reach: Size, stride: Size, weights: List<F32> }

// Each row has all its red, then its green and then its blue, so a glow is added by vectors. A
// spare vector at the end takes the padding of a glow in the last corner.
pub type Canvas { width: Size, height: Size, light: List<F32> }

// The core's radius is in pixels.
pub fn Glow.new(core: F64) -> Glow {
  require 0.5 <= core <= 100.0

  reach = (halo_size * core).ceil().to_int() else panic("the core is finite")
  stride = (2 * reach + 1).round_up(lanes)
  var weights = List<F32>()
  for phase in 0..phases * phases {
    (right, down) = (offset(phase % phases), offset(phase / phases))
    for y in -reach..=reach {
      for x in -reach..stride - reach {
        weights.push(weight_at((F64(x) - right).hypot(F64(y) - down) / core))
      }
    }
  }

  Glow { reach, stride, weights }
}

// The core's tail has to be cut off too. It would reach subnormal floats, which are very slow.
fn weight_at(distance: F64) -> F32 {
  if distance >= halo_size { return 0.0 }
  halo = (1.0 - distance / halo_size).powi(3) / (1.0 + distance)
  F32(6.0 * (-2.0 * distance * distance).exp() + 0.5 * halo)
}

fn offset(phase: Int) -> F64 { (F64(phase) + 0.5) / F64(phases) - 0.5 }

pub fn Canvas.new(width: Size, height: Size) -> Canvas {
  Canvas { width, height, light: List.filled(3 * width * height + lanes, F32(0)) }
}

// The whole glow has to be on the canvas.
pub simd fn Canvas.add(edit self, glow: Glow, x: F64, y: F64, light: Light) {
  (fine_x, fine_y) = (in_phases(x), in_phases(y))
  (left, top) = (fine_x / phases - glow.reach, fine_y / phases - glow.reach)
  side = 2 * glow.reach + 1
  if left < 0 or left + side > @width { panic("a glow is off the canvas") }
  square = glow.weights[(fine_y % phases * phases + fine_x % phases) * side * glow.stride..]
  for row in 0..side {
    for column in 0..glow.stride by lanes {
      from = row * glow.stride + column
      for channel in 0..3 {
        to = (3 * (top + row) + channel) * @width + left + column
        add_scaled(edit @light[to..to + lanes], square[from..from + lanes], light[channel])
      }
    }
  }
}

fn in_phases(pixels: F64) -> Int {
  (pixels * F64(phases)).floor().to_int() else panic("a position is finite")
}

inline fn add_scaled(edit sums: [F32], weights: [F32], scale: F32) {
  require sums.size == lanes, weights.size == lanes

  var vector = [F32(0); lanes]
  for k in 0..lanes { vector[k] = sums[k] + weights[k] * scale }
  for k in 0..lanes { sums[k] = vector[k] }
}

// Returns the pixels, row by row, as 0xRRGGBB.
pub simd fn Canvas.expose(self) -> List<u32> {
  var pixels = List.filled(@width * @height, u32(0)), indexes = List.filled(@width, u16(0))
  for y in 0..@height {
    edit row = pixels[y * @width..(y + 1) * @width]
    for channel in 0..3 {
      start = (3 * y + channel) * @width
      find_tones(edit indexes, @light[start..start + @width], night[channel])
      for x, index in indexes { row[x] = (row[x] <<% 8) | u32(tones[index]) }
    }
  }

  pixels
}

inline fn find_tones(edit indexes: [u16], light: [F32], ambient: F32) {
  require indexes.size == light.size

  for at in 0..light.size {
    level = ((light[at] + ambient) / white_light).sqrt() * F32(tone_count)
    indexes[at] = u16(level.to_int_clamped(0, tone_count - 1))
  }
}

fn tone(index: Int) -> u8 {
  light = F64(white_light) * (F64(index) / F64(tone_count - 1)).powi(2)
  u8((255.0 * (1.0 - (-light).exp()).pow(1.0 / 2.2)).round().to_int_clamped(0, 255))
}

// The light of a fully lit bulb of this color.
pub fn tint(color: [u8; 3]) -> Light { [energy(color[0]), energy(color[1]), energy(color[2])] }

fn energy(level: u8) -> F32 { (F32(level) / 255.0).pow(2.2) }

// A cooling filament loses its blue first and its red last. Cold glass still shows faintly.
pub fn light_of(full: Light, heat: F32) -> Light {
  shares = [heat.powi(3), heat.powi(3) * heat.sqrt(), heat.powi(4)]
  var light = full
  for channel in 0..3 { light[channel] *= 0.002 + shares[channel] }
  light
}
