import ./parse
import ./samples

fn svg_of(made: Plan) -> Text {
  var svg = List<u8>()
  write(made, bytes => svg.extend(bytes))
  svg.utf8_lossy()
}

fn drawn(drum_name: Str, frames: Str) -> Text {
  svg_of(Plan(parse.parse("""
    limit 5
    lamp a watts=5
    drum {drum_name} diameter=100 brush=4 pitch=10
    panel p drum={drum_name}
    bulbs b a 0,0
    {frames}
    """)))
}

// The drum is 314.16 mm round, so a step is 62.83 mm.
test "copper is drawn at full size, less half a brush at each free end" {
  svg = drawn("d", "frame b\nframe\nframe b\nframe\nframe b")
  expect svg.lines().filter(line => line.contains("class='copper'")) == [
    "<rect class='copper' x='10.00' y='52.00' width='60.83' height='6.00'/>",
    "<rect class='copper' x='137.66' y='52.00' width='58.83' height='6.00'/>",
    "<rect class='copper' x='263.33' y='52.00' width='60.83' height='6.00'/>",
  ]
  expect svg.contains(`width="385.16mm" height="70.00mm" viewBox="0 0 385.16 70.00"`)
}

test "a name can't break the drawing" {
  expect drawn("<a&b>", "frame b").contains(">&lt;a&amp;b&gt;:1 (5 W)</text>")
}

fn shapes_of(svg: Str, kinds: [Str]) -> Text {
  svg.lines().filter(line => kinds.any(kind => line.contains("class='{kind}'"))).join("\n")
}

// The drums are 62.83, 188.50 and 94.25 mm round.
test "each drum has its own place on the page, and each circuit its own track" {
  svg = svg_of(samples.three_drums())
  expect svg.contains(`width="268.50mm" height="200.00mm" viewBox="0 0 268.50 200.00"`)
  expect shapes_of(svg, ["heading", "edge", "track", "copper"]) == """
    <rect class='edge' x='10.00' y='10.00' width='100.00' height='3.00'/>
    <text class='heading' x='10.00' y='42.00'>quick: 20 mm drum, 2 mm brushes</text>
    <rect class='edge' x='10.00' y='50.00' width='62.83' height='20.00'/>
    <text class='track' x='75.83' y='56.20'>quick:1 (5 W)</text>
    <rect class='copper' x='11.00' y='52.00' width='29.42' height='6.00'/>
    <text class='track' x='75.83' y='66.20'>quick:2 (5 W)</text>
    <rect class='copper' x='42.42' y='62.00' width='29.42' height='6.00'/>
    <text class='heading' x='10.00' y='90.00'>slow: 60 mm drum, 4 mm brushes</text>
    <rect class='edge' x='10.00' y='98.00' width='188.50' height='60.00'/>
    <text class='track' x='201.50' y='109.20'>slow:1 (7.5 W)</text>
    <rect class='copper' x='10.00' y='102.00' width='60.83' height='12.00'/>
    <rect class='copper' x='137.66' y='102.00' width='60.83' height='12.00'/>
    <text class='track' x='201.50' y='129.20'>slow:2 (7.5 W)</text>
    <rect class='copper' x='10.00' y='122.00' width='60.83' height='12.00'/>
    <rect class='copper' x='137.66' y='122.00' width='60.83' height='12.00'/>
    <text class='track' x='201.50' y='149.20'>slow:3 (5 W)</text>
    <rect class='copper' x='74.83' y='142.00' width='121.66' height='12.00'/>
    <text class='heading' x='10.00' y='178.00'>steady: 30 mm drum, 1 mm brushes</text>
    <rect class='edge' x='10.00' y='186.00' width='94.25' height='4.00'/>
    <text class='track' x='107.25' y='189.20'>steady:1 (7.5 W)</text>
    <rect class='copper' x='10.00' y='186.80' width='94.25' height='2.40'/>
    """
}

test "the steps are ruled and numbered, and copper is marked with its length" {
  expect shapes_of(drawn("d", "frame\nframe b"), ["guide", "step", "length"]) == """
    <line class='guide' x1='10.00' y1='50.00' x2='10.00' y2='60.00'/>
    <text class='step' x='88.54' y='48.50'>1</text>
    <line class='guide' x1='167.08' y1='50.00' x2='167.08' y2='60.00'/>
    <text class='step' x='245.62' y='48.50'>2</text>
    <text class='length' x='245.62' y='55.90'>153.1</text>
    """
}

test "the page says how to print it and how to wrap it" {
  expect shapes_of(drawn("d", "frame b"), ["note"]).lines() == [
    "<text class='note' x='113.00' y='13.00'>Print at full size: this bar is 100 mm.</text>",
    "<text class='note' x='10.00' y='20.00'>{instructions[0]}</text>",
    "<text class='note' x='10.00' y='25.00'>{instructions[1]}</text>",
  ]
}

test "tracks close up over a direct circuit, and a drum with none takes no room" {
  svg = svg_of(samples.direct_circuits())
  expect svg.contains(`viewBox="0 0 210.00 90.00"`)
  expect shapes_of(svg, ["heading", "edge", "track", "copper"]) == """
    <rect class='edge' x='10.00' y='10.00' width='100.00' height='3.00'/>
    <text class='heading' x='10.00' y='42.00'>gate: 20 mm drum, 2 mm brushes</text>
    <rect class='edge' x='10.00' y='50.00' width='62.83' height='30.00'/>
    <text class='track' x='75.83' y='56.20'>gate:1 (5 W)</text>
    <rect class='copper' x='11.00' y='52.00' width='29.42' height='6.00'/>
    <text class='track' x='75.83' y='66.20'>gate:3 (5 W)</text>
    <rect class='copper' x='42.42' y='62.00' width='29.42' height='6.00'/>
    <text class='track' x='75.83' y='76.20'>gate:4 (5 W)</text>
    """
}

test "a label names its feed, and ends on the sheet even if each letter is a full em wide" {
  feed = each("red", "W".repeat(90), "জেনারেটর".repeat(9))
  svg = svg_of(Plan(parse.parse("""
    limit 1000000
    feed unused 1
    feed {feed} 1000000
    lamp a watts=999999.999
    drum gate diameter=100
    panel p drum=gate
    bulbs b a 0,0
    frame b
    """)))
  text = "gate:1 (999999.999 W, {feed})"
  expect shapes_of(svg, ["track"]) == "<text class='track' x='327.16' y='58.70'>{text}</text>"
  width = svg.split('"').list()[3].trim_suffix("mm").to_float() else panic("it has a width")
  expect 327.16 + 3.5 * F64(text.char_count()) <= width - margin
}
