// Writes GIF89a. A file is `header`, then `picture` for each of its frames, and then `trailer`.
import cursor/low_bits

const clear_code = 256
const end_code = 257
const first_free_code = 258
const code_limit = 4096

// At four slots for each code, a lookup seldom needs a second probe.
const slot_bits = 14
const slot_count = 1 << slot_bits

pub const trailer: [u8] = ";"

// Each pixel is an index into the colors, which are 0xRRGGBB.
pub data Indexed { colors: [u32; 256], pixels: List<u8> }

pub fn header(width: u16, height: u16) -> List<u8> {
  var out = copy "GIF89a".bytes
  out.put_le16(width)
  out.put_le16(height)
  out.extend([0x70, 0, 0])  // There's no global palette.
  out.extend([0x21, 0xff, 11])
  out.extend("NETSCAPE2.0")
  out.extend([3, 1, 0, 0, 0])  // Loop forever.
  out
}

pub fn picture(width: u16, height: u16, image: Indexed, centiseconds: u16) -> List<u8> {
  require image.pixels.size == Int(width) * height, image.pixels.size > 0

  var out: List<u8> = [0x21, 0xf9, 4, 0x04]
  out.put_le16(centiseconds)
  out.extend([0, 0, 0x2c, 0, 0, 0, 0])
  out.put_le16(width)
  out.put_le16(height)
  out.push(0x87)  // A palette of 256 colors follows.
  for color in image.colors { out.extend(color.be_bytes()[1..]) }
  out.push(8)
  for block in compress(image.pixels).chunks(255) {
    out.push(u8(block.size))
    out.extend(block)
  }

  out.push(0)
  out
}

// LZW. A slot holds a string's prefix code, its last pixel and its own code, in 12, 8 and 12 bits,
// or 0 if it's empty.
fn compress(pixels: [u8]) -> List<u8> {
  require pixels.size > 0

  var out = low_bits.Writer.new(), slots = [u32(0); slot_count]
  var next_code: u32 = first_free_code, prefix = u32(pixels[0])
  out.put(clear_code, 9)
  for pixel in pixels[1..] {
    key = (prefix << 8) | u32(pixel)
    var slot = (key *% 0x9e37_79b1) >> (32 - slot_bits)
    while slots[slot] != 0 and (slots[slot] >> 12) != key { slot = (slot + 1) % slot_count }
    if slots[slot] != 0 {
      prefix = slots[slot] & 0xfff
      continue
    }

    out.put(prefix, (next_code - 1).bit_width())
    prefix = pixel
    if next_code < code_limit - 1 {
      slots[slot] = (key << 12) | next_code
      next_code += 1
    } else {
      out.put(clear_code, 12)
      slots.fill(0)
      next_code = first_free_code
    }
  }

  // A decoder adds a string after the last code too, which can widen the one that ends the data.
  out.put(prefix, (next_code - 1).bit_width())
  out.put(end_code, next_code.bit_width())
  out.finish()
}
