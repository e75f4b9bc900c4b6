import ./parse

const sample = """
  limit 5
  lamp a watts=5
  drum d frame=1000
  panel p drum=d
    bulbs b a 0,0 1,0
    frame b:1
    frame b:2
    frame
  """

// The colors of the two brushes.
fn brushes(seconds: F64) -> (u32, u32) {
  pixels = draw(Plan(parse.parse(sample)), seconds, 40, 10)
  (pixels[5 * 40 + 13], pixels[5 * 40 + 27])
}

test "a brush shines while it's on copper" {
  expect brushes(0.5) == (spark, steel)
  expect brushes(1.5) == (steel, spark)
  expect brushes(2.5) == (steel, steel)
  expect brushes(3.5) == (spark, steel)
}

expect shade(0xff_80_02, 1.0) == 0xff_80_02 and shade(0xff_80_02, 0.5) == 0x7f_40_01
