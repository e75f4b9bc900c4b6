import ./parse
import ./samples

const sample = """
  limit 5
  lamp a watts=5
  drum d frame=1000
  panel p drum=d
    bulbs b a 0,0 1,0
    frame b:1
    frame b:2
    frame
  """

// The colors of the two brushes.
fn brushes(seconds: F64) -> (u32, u32) {
  pixels = draw(Plan(parse.parse(sample)), seconds, 40, 10)
  (pixels[5 * 40 + 13], pixels[5 * 40 + 27])
}

test "a brush shines while it's on copper" {
  expect brushes(0.5) == (spark, steel)
  expect brushes(1.5) == (steel, spark)
  expect brushes(2.5) == (steel, steel)
  expect brushes(3.5) == (spark, steel)
}

test "each drum turns at its own speed, in its own share of the picture" {
  tick = each(0..60)  // These are tenths of a second.
  axles = draw(samples.three_drums(), 0.1 * F64(tick) + 0.05, 120, 10)[5 * 120..6 * 120]
  expect [13, 27, 50, 60, 69, 100].map(x => if axles[x] == spark { "*" } else { "." }).join("")
    == ["*.", ".*"][tick / 3 % 2] + ["**.", "..*", "***"][tick / 10 % 3] + "*"
}

test "the copper that's about to come is above the brush, and what has passed is below it" {
  pixels = draw(Plan(parse.parse(sample)), 0.99, 40, 10)
  is_copper = [(13, 3), (13, 7), (27, 3), (27, 7)].map(((x, y)) => pixels[y * 40 + x] > wood)
  expect is_copper == [false, true, true, false]
}

test "a point half way up the drum is a twelfth of a turn from the brushes" {
  expect row_at(20, 100, 5.5, 120)?.step == 15 and row_at(-20, 100, 5.5, 120)?.step == 115
}

expect shade(0xff_80_02, 1.0) == 0xff_80_02 and shade(0xff_80_02, 0.5) == 0x7f_40_01

test "the drums look as if the direct circuits, and a drum with no others, weren't there" {
  without = Plan(parse.parse("""
    limit 5
    motor 60
    lamp a watts=5
    drum d frame=1000
    panel p drum=d
      bulbs b a 0,0 1,0 2,0
      frame b:1
      frame b:2
    """))
  seconds = each(0.3, 1.6)
  expect draw(samples.direct_circuits(), seconds, 60, 10) == draw(without, seconds, 60, 10)
}

test "nothing is drawn if no drum has a track" {
  text = "limit 5\nlamp a watts=5\ndrum d steady=direct\npanel p drum=d\nbulbs b a 0,0\nframe b"
  expect draw(Plan(parse.parse(text)), 0.1, 40, 10) == List.filled(400, background)
}
