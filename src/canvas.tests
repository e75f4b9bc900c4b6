fn exposed(light: Light) -> List<u32> {
  var canvas = Canvas(15, 15)
  canvas.add(Glow(1.0), 7.5, 7.5, light)
  canvas.expose()
}

test "a red bulb is brightest at its middle, and fades into the night" {
  (lit, dark) = (exposed(tint([255, 0, 0])), exposed([0.0; 3]))
  expect (lit[7 * 15 + 7] >> 16) >= 250
  expect lit[7 * 15..7 * 15 + 8].is_sorted() and lit[7 * 15 + 7..8 * 15].reversed().is_sorted()
  expect lit[0] == dark[0] and lit.all(pixel => (pixel & 0xffff) == (dark[0] & 0xffff))
}

test "any amount of light is at most white" { expect exposed([1e30; 3])[7 * 15 + 7] == 0xffffff }

test "a white bulb reddens as it cools" {
  [red, green, blue] = light_of([1.0; 3], 0.5)
  expect 0.2 > red > green > blue > 0.0
}
