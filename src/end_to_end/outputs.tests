// What the plan, the wiring list, the templates and the film show.
import server/scenarios { CommandResult, read_file, read_file_bytes, run_command }
import ../main { printed, refused, run_on, sample, with_design }

with scenarios

const readme: [u8] = embed "../../README.md"
const sun: [u8] = embed "../../examples/sun.lights"

// The text as a block of code in Markdown, between blank lines.
fn as_block(text: Str) -> Text {
  lines = text.trim_end().lines().map(line => if line.is_empty() { "" } else { "    {line}" })
  "\n\n{lines.join("\n")}\n\n"
}

test "README.md shows the example's design, and just what plan prints for it" {
  ran = run_on(sun.utf8_lossy(), "plan")
  expect ran.exit_code == 0
  expect readme.contains(as_block(sun.utf8_lossy())) and readme.contains(as_block(ran.stdout))
}

test "plan describes each drum" {
  expect run_on(sample, "plan") == printed("""
    Motor at 60 rpm, at most 10 W a circuit

    Drum      gate
    Size      40 mm across, 60 mm of tracks
    Turn      6 steps of 500 ms
    Gears     12 teeth drive 36
    Panel     blink: 2 frames, 3 times a turn
    Panel     chase: 3 frames, 2 times a turn
    Bulbs     5, with 3 timings
    Circuits  4, the fewest possible

    Circuit  Bulbs  Watts  Steps with power
    gate:1       2     10  #.#.#.
    gate:2       1      5  #.#.#.
    gate:3       1      5  #.##.#
    gate:4       1      5  .#..#.

    """)
}

test "a turn is as long as its panels need to end together, if the drum is wide enough" {
  show = """
    limit 10
    motor 60
    lamp gold watts=3
    drum gate frame=500 diameter=16
    panel wink drum=gate
    bulbs eye gold 0,0 10,0
    frame eye:1
    frame eye:2
    panel wave drum=gate
    bulbs row gold 0,50 10,50
    frame row
    frame
    frame row:2
    frame
    panel star drum=gate
    bulbs dot gold 0,100
    frame dot
    frame
    frame
    """
  expect run_on(show, "plan") == printed("""
    Motor at 60 rpm, at most 10 W a circuit

    Drum      gate
    Size      16 mm across, 60 mm of tracks
    Turn      12 steps of 500 ms
    Gears     12 teeth drive 72
    Panel     wink: 2 frames, 6 times a turn
    Panel     wave: 4 frames, 3 times a turn
    Panel     star: 3 frames, 4 times a turn
    Bulbs     5, with 4 timings
    Circuits  4, the fewest possible

    Circuit  Bulbs  Watts  Steps with power
    gate:1       2      6  #.#.#.#.#.#.
    gate:2       1      3  .#.#.#.#.#.#
    gate:3       1      3  #...#...#...
    gate:4       1      3  #..#..#..#..

    """)
  expect run_on(show.replace("diameter=16", "diameter=15"), "plan") == refused(
    "drum gate needs 12 steps for its panels to end together, and so a diameter of at least 16 mm"
  )
}

test "the wiring list has each bulb under its circuit" {
  with_design(sample, () => {
    expect run_command("wiring in -o list") == CommandResult {}
    list = run_command("wiring in").stdout
    expect read_file("list") == list
    expect list.replace("\r\n", "\n").trim_end() == """
      \u{feff}circuit,circuit_watts,panel,part,bulb,x_mm,y_mm,lamp,watts
      gate:1,10,blink,eye,1,0.0,0.0,red,5
      gate:1,10,blink,eye,2,50.0,0.0,red,5
      gate:2,5,blink,eye,3,100.0,0.0,red,5
      gate:3,5,chase,row,1,0.0,100.0,red,5
      gate:4,5,chase,row,2,50.0,100.0,red,5
      """
  })
}

test "the wiring list takes names in any script, and quotes one that has a comma" {
  show = """
    limit 10
    lamp four watts=4
    lamp three watts=3
    drum gate
    panel পদ্ম drum=gate at=100,100
    line stem,leaf four 2 0,-50 0,-20
    arc ring three 4 0,0 10 0 360
    frame stem,leaf ring
    frame
    """
  expected = """
    \u{feff}circuit,circuit_watts,panel,part,bulb,x_mm,y_mm,lamp,watts
    gate:1,10,পদ্ম,"stem,leaf",1,100.0,50.0,four,4
    gate:1,10,পদ্ম,ring,1,110.0,100.0,three,3
    gate:1,10,পদ্ম,ring,2,100.0,110.0,three,3
    gate:2,10,পদ্ম,"stem,leaf",2,100.0,80.0,four,4
    gate:2,10,পদ্ম,ring,3,90.0,100.0,three,3
    gate:2,10,পদ্ম,ring,4,100.0,90.0,three,3

    """
  expect run_on(show, "wiring") == printed(expected.replace("\n", "\r\n"))
}

test "strips draws a piece of copper for each run of lit steps" {
  expect run_on(sample, "strips").stdout.count("class='copper'") == 11
}

test "strips draws a whole sheet, which widens for a label that names a feed" {
  show = """
    limit 5
    lamp gold watts=5
    drum gate diameter=60 brush=4 pitch=10
    panel wink drum=gate
    bulbs eye gold 0,0
    frame eye
    frame
    frame eye
    """
  sheet = """
    <svg xmlns="http://www.w3.org/2000/svg" width="268.50mm" height="70.00mm" viewBox="0 0 268.50 70.00">
    <style>
      text \{ font-family: sans-serif; font-size: 3.5px }
      .heading \{ font-size: 5px; font-weight: bold }
      .step, .length \{ font-size: 2.5px; text-anchor: middle }
      .copper \{ fill: #f0b080; stroke: #803808; stroke-width: 0.15 }
      .edge \{ fill: none; stroke: black; stroke-width: 0.3 }
      .guide \{ stroke: #a0a0a0; stroke-width: 0.15 }
    </style>
    <rect width='100%' height='100%' fill='white'/>
    <rect class='edge' x='10.00' y='10.00' width='100.00' height='3.00'/>
    <text class='note' x='113.00' y='13.00'>Print at full size: this bar is 100 mm.</text>
    <text class='note' x='10.00' y='20.00'>Wrap each outline round its drum, so that its left and right edges meet.</text>
    <text class='note' x='10.00' y='25.00'>The brushes must meet the steps in order. Copper that reaches both edges is one strip.</text>
    <text class='heading' x='10.00' y='42.00'>gate: 60 mm drum, 4 mm brushes</text>
    <line class='guide' x1='10.00' y1='50.00' x2='10.00' y2='60.00'/>
    <text class='step' x='41.42' y='48.50'>1</text>
    <line class='guide' x1='72.83' y1='50.00' x2='72.83' y2='60.00'/>
    <text class='step' x='104.25' y='48.50'>2</text>
    <line class='guide' x1='135.66' y1='50.00' x2='135.66' y2='60.00'/>
    <text class='step' x='167.08' y='48.50'>3</text>
    <rect class='edge' x='10.00' y='50.00' width='188.50' height='10.00'/>
    <text class='track' x='201.50' y='56.20'>gate:1 (5 W)</text>
    <rect class='copper' x='10.00' y='52.00' width='60.83' height='6.00'/>
    <text class='length' x='40.42' y='55.90'>60.8</text>
    <rect class='copper' x='137.66' y='52.00' width='60.83' height='6.00'/>
    <text class='length' x='168.08' y='55.90'>60.8</text>
    </svg>

    """
  expect run_on(show, "strips") == printed(sheet)
  expect run_on("feed generator 5\n{show}", "strips")
    == printed(sheet.replace("268.50", "303.50").replace("(5 W)", "(5 W, generator)"))
}

const fed_and_direct = """
  limit 100
  feed red 50
  feed yellow 50
  lamp gold watts=10
  drum gate steady=direct
  panel sun drum=gate
  bulbs a gold 0,0 10,0
  bulbs rim gold 20,0 30,0 40,0
  bulbs b gold 50,0
  bulbs spare gold 60,0
  frame a rim
  frame b rim
  """

test "with feeds, plan has a column for them" {
  expect run_on(fed_and_direct, "plan") == printed("""
    Motor at 1440 rpm, at most 100 W a circuit

    Drum      gate
    Size      150 mm across, 45 mm of tracks
    Turn      2 steps of 250 ms
    Gears     12 teeth drive 18, then 12 teeth drive 96
    Panel     sun: 2 frames, 1 time a turn
    Bulbs     7, with 4 timings
    Circuits  4, the fewest possible

    Circuit  Bulbs  Watts  Feed    Steps with power
    gate:1       2     20  red     #.
    gate:2       3     30  yellow  direct
    gate:3       1     10  red     .#
    gate:4       1     10  red     ..

    """)
}

test "with feeds, the wiring list ends each row with one" {
  expected = """
    \u{feff}circuit,circuit_watts,panel,part,bulb,x_mm,y_mm,lamp,watts,feed
    gate:1,20,sun,a,1,0.0,0.0,gold,10,red
    gate:1,20,sun,a,2,10.0,0.0,gold,10,red
    gate:2,30,sun,rim,1,20.0,0.0,gold,10,yellow
    gate:2,30,sun,rim,2,30.0,0.0,gold,10,yellow
    gate:2,30,sun,rim,3,40.0,0.0,gold,10,yellow
    gate:3,10,sun,b,1,50.0,0.0,gold,10,red
    gate:4,10,sun,spare,1,60.0,0.0,gold,10,red

    """
  expect run_on(fed_and_direct, "wiring") == printed(expected.replace("\n", "\r\n"))
}

test "a drum with no tracks still has gears, a least size and a say in a film" {
  show = """
    limit 10
    motor 60
    lamp red watts=5
    drum still frame=3000 diameter=2 steady=direct
    drum gate frame=500
    panel lantern drum=still
    bulbs wick red 0,0
    frame wick
    panel wink drum=gate
    bulbs eye red 50,0
    frame eye
    frame
    """
  with_design(show, () => {
    expect run_command("plan in").stdout.contains("""
      Size      2 mm across, 0 mm of tracks
      Turn      1 step of 3000 ms
      Gears     12 teeth drive 36
      """)
    expect run_command("frames in -o stills --width 64 --rate 1") == CommandResult {}
    expect read_file_bytes("stills/frame-0003.gif") is not none
    expect read_file_bytes("stills/frame-0004.gif") is none
  })

  too_small = show.replace("diameter=2", "diameter=1")
  expect run_on(too_small, "plan").stderr.ends_with("a diameter of at least 2 mm\n")
}

test "preview writes a GIF of the width that's asked for" {
  with_design(sample, () => {
    expect run_command("preview in -o film --width 80 --rate 1") == CommandResult {}
    film = read_file_bytes("film") else panic("it was saved")
    expect film.starts_with("GIF89a") and film.le16(6) == 80 and film.ends_with(";")
    for option in ["--width 63", "--rate 30", "--rate 0", "--length 0s"] {
      expect run_command("preview in -o film {option}").exit_code == 2
    }
  })
}

test "frames saves the film's pictures one by one, and never among old ones" {
  with_design(sample, () => {
    expect run_command("preview in -o film --width 64 --rate 1") == CommandResult {}
    expect run_command("frames in -o stills --width 64 --rate 1") == CommandResult {}
    var joined = List<u8>()
    for number in 1..=3 {
      still = read_file_bytes("stills/frame-000{number}.gif") else panic("it was saved")
      header_size = if number == 1 { 0 } else { 32 }
      joined.extend(still[header_size..still.size - 1])
    }

    expect read_file_bytes("film") == concat([joined, ";"])
    expect read_file_bytes("stills/frame-0004.gif") is none
    expect run_command("frames in -o stills")
      == CommandResult { exit_code: 2, stderr: "lightdrum: stills isn't empty\n" }
  })
}
