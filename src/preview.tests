import ./parse

fn two_bulbs(first: Str, second: Str) -> Plan {
  Plan(parse.parse("""
    limit 5
    lamp red watts=5 color=ff0000
    lamp green watts=5 color=00ff00
    drum d frame=1000
    panel p drum=d
      bulbs a red {first}
      bulbs b green {second}
      frame a
      frame b
    """))
}

// Returns the first bulb's red and the second's green.
fn levels(seconds: F64) -> (u32, u32) {
  made = two_bulbs("0,500", "500,0")
  pixels = Camera(made, 64, 25).pixels_at(seconds)
  (pixels[8 * 64 + 8] >> 16, (pixels[56 * 64 + 56] >> 8) & 0xff)
}

test "each bulb shines in its own place and frame, and lingers after it" {
  expect levels(0.9) is (200..=255, 0..=30)
  expect levels(1.06) is (100..=200, 100..=220)
  expect levels(1.9) is (0..=30, 200..=255)
  expect levels(2.9) == levels(0.9)
}

test "a design of any size and shape fits the picture" {
  made = two_bulbs("0,0", each("0,0", "1e-9,0", "13,13", "0,700", "-700,0", "1e9,-1e9"))
  camera = Camera(made, each(64, 131), 25)
  expect camera.view.height <= camera.view.width
  expect camera.pixels_at(0.5).any(pixel => (pixel >> 16) > 80)
}

test "a film lasts for one turn, unless it's given a length" {
  made = two_bulbs("0,0", "9,9")
  camera = Camera(made, 64, 25)
  expect camera.picture_count(none) == 50
  expect camera.picture_count(3s) == 75 and camera.picture_count(1ms) == 1
}
