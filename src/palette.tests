// The most that any channel of any pixel changes.
fn worst_change(pixels: [u32]) -> Int {
  reduced = reduce(pixels)
  var worst = 0
  for at, pixel in pixels {
    shown = reduced.colors[reduced.pixels[at]].be_bytes()
    for k, level in pixel.be_bytes() { worst = max(worst, (Int(level) - shown[k]).abs()) }
  }

  worst
}

test "black, white and the primaries are exact" {
  expect worst_change([0]) == 0
  expect worst_change([0, 0xffffff, 0xff0000, 0x00ff00, 0x0000ff]) == 0
}

test "a picture with few colors keeps them all" (first: u32, others: List<u32>) {
  expect worst_change(([first] + others.first_items(255)).map(pixel => pixel & 0xffffff)) <= 3
}

test "a gradient of thousands of colors stays close" {
  expect worst_change(List.filled_by(4096, n => u32((n / 64) * 0x040000 + (n % 64) * 0x000400)))
    <= 12
}
