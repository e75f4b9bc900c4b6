import ./parse

fn drawn(drum_name: Str, frames: Str) -> Text {
  made = Plan(parse.parse("""
    limit 5
    lamp a watts=5
    drum {drum_name} diameter=100 brush=4 pitch=10
    panel p drum={drum_name}
    bulbs b a 0,0
    {frames}
    """))
  var svg = List<u8>()
  write(made, bytes => svg.extend(bytes))
  svg.utf8_lossy()
}

// The drum is 314.16 mm round, so a step is 62.83 mm.
test "copper is drawn at full size, less half a brush at each free end" {
  svg = drawn("d", "frame b\nframe\nframe b\nframe\nframe b")
  expect svg.lines().filter(line => line.contains("class='copper'")) == [
    "<rect class='copper' x='10.00' y='52.00' width='60.83' height='6.00'/>",
    "<rect class='copper' x='137.66' y='52.00' width='58.83' height='6.00'/>",
    "<rect class='copper' x='263.33' y='52.00' width='60.83' height='6.00'/>",
  ]
  expect svg.contains(`width="385.16mm" height="70.00mm" viewBox="0 0 385.16 70.00"`)
}

test "a name can't break the drawing" {
  expect drawn("<a&b>", "frame b").contains(">&lt;a&amp;b&gt;:1 (5 W)</text>")
}
