// Reduces a picture to the 256 colors that a GIF frame can have.
//
// Colors are counted in a cube with 64 cells to a side. The occupied cells start as one box, and
// the box whose colors are furthest from their mean is cut in two until there are enough.
import ./gif { Indexed }

const cell_count = 1 << 18

type Cell { index: u32, color: [F64; 3], weight: F64 }

// `error` is the weighted sum of squared distances from the mean, along the box's worst channel.
type ColorBox { cells: List<Cell>, mean: [F64; 3], channel: Size, error: F64 }

// Each pixel is 0xRRGGBB.
pub fn reduce(pixels: [u32]) -> Indexed {
  require pixels.size > 0

  var boxes: List<ColorBox> = [ColorBox(occupied_cells(pixels))]
  while boxes.size < 256 {
    worst = boxes.find_max_by(box => box.error) else panic("there's always a box")
    if boxes[worst].cells.size == 1 { break }
    box = boxes.swap_remove(worst)
    cut = box.mean[box.channel]
    boxes.push(ColorBox(box.cells.filter(cell => cell.color[box.channel] < cut)))
    boxes.push(ColorBox(box.cells.filter(cell => cell.color[box.channel] >= cut)))
  }

  var colors = [u32(0); 256], index_of = List.filled(cell_count, u8(0))
  for index, box in boxes {
    for level in box.mean {
      colors[index] = (colors[index] << 8) | u32(level.round().to_int_clamped(0, 255))
    }

    for cell in box.cells { index_of[cell.index] = u8(index) }
  }

  Indexed { colors, pixels: pixels.map(pixel => index_of[cell_of(pixel)]) }
}

inline fn cell_of(pixel: u32) -> u32 {
  ((pixel >> 6) & 0x3f000) | ((pixel >> 4) & 0xfc0) | ((pixel >> 2) & 0x3f)
}

// The square root keeps the wide, dark background from taking the colors that the bulbs need.
fn occupied_cells(pixels: [u32]) -> List<Cell> {
  var counts = List.filled(cell_count, u32(0)), cells = List<Cell>()
  for pixel in pixels { counts[cell_of(pixel)] += 1 }
  for index, count in counts {
    if count == 0 { continue }
    color = [level_of(index >> 12), level_of((index >> 6) & 63), level_of(index & 63)]
    cells.push(Cell { index: u32(index), color, weight: F64(count).sqrt() })
  }

  cells
}

fn level_of(six_bits: Int) -> F64 { F64(six_bits) * 255.0 / 63.0 }

fn ColorBox.new(take cells: List<Cell>) -> ColorBox {
  var weight = 0.0, mean = [0.0; 3], errors = [0.0; 3]
  for cell in cells {
    weight += cell.weight
    for k in 0..3 { mean[k] += cell.weight * cell.color[k] }
  }

  for k in 0..3 { mean[k] /= weight }
  for cell in cells {
    for k in 0..3 { errors[k] += cell.weight * (cell.color[k] - mean[k]).powi(2) }
  }

  channel = errors.find_max_by(error => error) else panic("there are three channels")
  ColorBox { cells, mean, channel, error: errors[channel] }
}
