import random

// A plain decoder, from the format's description.
fn expand(data: [u8]) -> List<u8> {
  var input = low_bits.reader(data), width = 9, out = List<u8>()
  var strings = List<List<u8>>(), previous = List<u8>()
  loop {
    code = input.unsigned(width)
    if code == 257 { return out }
    if code == 256 {
      (strings, previous, width) = (List.filled_by(258, n => List.filled(1, u8.wrap(n))), [], 9)
      continue
    }

    current = if code == strings.size { previous + [previous[0]] } else { copy strings[code] }
    if not previous.is_empty() { strings.push(previous + [current[0]]) }
    if strings.size == 1 << width and width < 12 { width += 1 }
    out.extend(current)
    previous = current
  }
}

fn noise(size: Size, colors: Int) -> List<u8> {
  var rng = random.new(7)
  List.filled_by(size, _ => u8(rng.below(colors)))
}

test "any pixels come back as they went in" (first: u8, others: List<u8>) {
  expect expand(compress([first] + others)) == [first] + others
}

test "the data may end just where the codes widen, or where the table fills" {
  pixels = noise(each(250, 3930) + each(0..40), 256)
  expect expand(compress(pixels)) == pixels
}

test "long runs and several full tables come back" {
  pixels = noise(40_000, each(1, 3, 256))
  expect expand(compress(pixels)) == pixels
}

test "a picture has its delay, size, palette and data" {
  bytes = picture(2, 1, Indexed { colors: [0x10_20_30; 256], pixels: [0, 1] }, 4)
  expect bytes[..21]
    == [0x21, 0xf9, 4, 4, 4, 0, 0, 0, 0x2c, 0, 0, 0, 0, 2, 0, 1, 0, 0x87, 16, 32, 48]
  expect bytes[18 + 768..] == [8, 5, 0x00, 0x01, 0x04, 0x08, 0x08, 0]
}
