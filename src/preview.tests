import ./parse
import ./samples

fn two_bulbs(first: Str, second: Str) -> Plan {
  Plan(parse.parse("""
    limit 5
    lamp red watts=5 color=ff0000
    lamp green watts=5 color=00ff00
    drum d frame=1000
    panel p drum=d
      bulbs a red {first}
      bulbs b green {second}
      frame a
      frame b
    """))
}

// Returns the first bulb's red and the second's green.
fn levels(seconds: F64) -> (u32, u32) {
  made = two_bulbs("0,500", "500,0")
  pixels = Camera(made, 64, 25).pixels_at(seconds)
  (pixels[8 * 64 + 8] >> 16, (pixels[56 * 64 + 56] >> 8) & 0xff)
}

test "each bulb shines in its own place and frame, and lingers after it" {
  expect levels(0.9) is (200..=255, 0..=30)
  expect levels(1.06) is (100..=200, 100..=220)
  expect levels(1.9) is (0..=30, 200..=255)
  expect levels(2.9) == levels(0.9)
}

test "a design of any size and shape fits the picture" {
  made = two_bulbs("0,0", each("0,0", "1e-9,0", "13,13", "0,700", "-700,0", "1e9,-1e9"))
  camera = Camera(made, each(64, 131), 25)
  expect camera.view.height <= camera.view.width
  expect camera.pixels_at(0.5).any(pixel => (pixel >> 16) > 80)
}

test "the bulbs fill the picture and are centered in it, wherever they are" (
  a: (i16, i16),
  b: (i16, i16),
  width: Width,
) {
  made = two_bulbs("{a.0},{a.1}", "{b.0},{b.1}")
  view = View(made.show, width)
  [(x1, y1), (x2, y2)] = made.show.drums[0].bulbs.map(bulb => view.locate(bulb.position))
    else panic("there are two bulbs")
  expect (x1 + x2).is_near(F64(width), 1e-6) and (y1 + y2).is_near(F64(view.height), 1e-6)
  expect min(x1, x2) > F64(view.glow.reach + 1) and min(y1, y2) > F64(view.glow.reach + 1)
  if max((Int(a.0) - b.0).abs(), (Int(a.1) - b.1).abs()) >= 13 {
    expect max((x1 - x2).abs(), (y1 - y2).abs()) > 0.75 * F64(width) - 1e-6
  }
}

test "a design far from the origin is scaled by its own longer side" {
  made = two_bulbs("-900,5000", each("-420,5100", "-800,5480"))
  expect View(made.show, 64).scale == 0.1
}

test "a film lasts for one turn, unless it's given a length" {
  made = two_bulbs("0,0", "9,9")
  camera = Camera(made, 64, 25)
  expect camera.picture_count(none) == 50
  expect camera.picture_count(3s) == 75 and camera.picture_count(1ms) == 1
}

test "with several drums, it lasts for a turn of the slowest" {
  made = samples.three_drums()
  expect Camera(made, 64, 10).picture_count(none) == 30
}

// Shows each of a sample's bulbs as its color, or as a dot if it's dark.
fn lit_bulbs(made: Plan, seconds: F64) -> Text {
  pixels = Camera(made, 64, 25).pixels_at(seconds)
  places = [(8, 8), (32, 8), (8, 56), (32, 56), (56, 56), (56, 8)]
  places
    .map(((x, y)) => match pixels[y * 64 + x].be_bytes() {
      [_, 200..=255, 0..=30, _] => "R"
      [_, 0..=30, 200..=255, _] => "G"
      [_, 0..=30, 0..=30, _] => "."
      else => "?"
    })
    .join("")
}

test "each bulb follows its own drum" {
  tick = each(0..60)  // These are tenths of a second.
  expect lit_bulbs(samples.three_drums(), 0.1 * F64(tick) + 0.05)
    == ["R.", ".R"][tick / 3 % 2] + ["GG.", "..R", "GGR"][tick / 10 % 3] + "G"
}

test "direct bulbs glow steadily, while the others follow their tracks" {
  tick = each(0..40)
  expect lit_bulbs(samples.direct_circuits(), 0.1 * F64(tick) + 0.05)
    == ["RR...R", ".RR..R"][tick / 10 % 2]
}

fn three_drums_below(seconds: F64) -> List<u32> {
  made = samples.three_drums()
  copy Camera(made, 90, 25).pixels_at(seconds).last_items(90 * 10)
}

test "the drums below the panels are shown at the same moment" {
  seconds = each(0.4, 1.3)
  expect three_drums_below(seconds) == drum_view.draw(samples.three_drums(), seconds, 90, 10)
}

test "every picture shows the middle of its own time, at any rate and through several batches" {
  made = samples.three_drums()
  rate = each(1, 2, 4, 5, 10, 20, 25, 50)
  camera = Camera(made, 64, rate)
  delay = 100 / rate  // in hundredths of a second
  var taken = 0
  camera.each_picture(2 * batch_size + 1, (index, picture) => {
    (start, end) = (taken * delay, (taken + 1) * delay)
    middle = camera.pixels_at(F64(start + end) / 200.0)
    expect index == taken
    expect picture == gif.picture(64, 71, palette.reduce(middle), u16(delay))
    taken += 1
  })

  expect taken == 2 * batch_size + 1
}
