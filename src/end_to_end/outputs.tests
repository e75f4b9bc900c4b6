// What the plan, the wiring list, the templates and the film show.
import server/scenarios { CommandResult, read_file, read_file_bytes, run_command }
import ../main { printed, run_on, sample, with_design }

with scenarios

test "plan describes each drum" {
  expect run_on(sample, "plan") == printed("""
    Motor at 60 rpm, at most 10 W a circuit

    Drum      gate
    Size      40 mm across, 60 mm of tracks
    Turn      6 steps of 500 ms
    Gears     12 teeth drive 36
    Panel     blink: 2 frames, 3 times a turn
    Panel     chase: 3 frames, 2 times a turn
    Bulbs     5, with 3 timings
    Circuits  4, the fewest possible

    Circuit  Bulbs  Watts  Steps with power
    gate:1       2     10  #.#.#.
    gate:2       1      5  #.#.#.
    gate:3       1      5  #.##.#
    gate:4       1      5  .#..#.

    """)
}

test "the wiring list has each bulb under its circuit" {
  with_design(sample, () => {
    expect run_command("wiring in -o list") == CommandResult {}
    list = run_command("wiring in").stdout
    expect read_file("list") == list
    expect list.replace("\r\n", "\n").trim_end() == """
      \u{feff}circuit,circuit_watts,panel,part,bulb,x_mm,y_mm,lamp,watts
      gate:1,10,blink,eye,1,0.0,0.0,red,5
      gate:1,10,blink,eye,2,50.0,0.0,red,5
      gate:2,5,blink,eye,3,100.0,0.0,red,5
      gate:3,5,chase,row,1,0.0,100.0,red,5
      gate:4,5,chase,row,2,50.0,100.0,red,5
      """
  })
}

test "strips draws a piece of copper for each run of lit steps" {
  expect run_on(sample, "strips").stdout.count("class='copper'") == 11
}

const fed_and_direct = """
  limit 100
  feed red 50
  feed yellow 50
  lamp gold watts=10
  drum gate steady=direct
  panel sun drum=gate
  bulbs a gold 0,0 10,0
  bulbs rim gold 20,0 30,0 40,0
  bulbs b gold 50,0
  bulbs spare gold 60,0
  frame a rim
  frame b rim
  """

test "with feeds, plan has a column for them" {
  expect run_on(fed_and_direct, "plan") == printed("""
    Motor at 1440 rpm, at most 100 W a circuit

    Drum      gate
    Size      150 mm across, 45 mm of tracks
    Turn      2 steps of 250 ms
    Gears     12 teeth drive 18, then 12 teeth drive 96
    Panel     sun: 2 frames, 1 time a turn
    Bulbs     7, with 4 timings
    Circuits  4, the fewest possible

    Circuit  Bulbs  Watts  Feed    Steps with power
    gate:1       2     20  red     #.
    gate:2       3     30  yellow  direct
    gate:3       1     10  red     .#
    gate:4       1     10  red     ..

    """)
}

test "with feeds, the wiring list ends each row with one" {
  expected = """
    \u{feff}circuit,circuit_watts,panel,part,bulb,x_mm,y_mm,lamp,watts,feed
    gate:1,20,sun,a,1,0.0,0.0,gold,10,red
    gate:1,20,sun,a,2,10.0,0.0,gold,10,red
    gate:2,30,sun,rim,1,20.0,0.0,gold,10,yellow
    gate:2,30,sun,rim,2,30.0,0.0,gold,10,yellow
    gate:2,30,sun,rim,3,40.0,0.0,gold,10,yellow
    gate:3,10,sun,b,1,50.0,0.0,gold,10,red
    gate:4,10,sun,spare,1,60.0,0.0,gold,10,red

    """
  expect run_on(fed_and_direct, "wiring") == printed(expected.replace("\n", "\r\n"))
}

test "a drum with no tracks still has gears, a least size and a say in a film" {
  show = """
    limit 10
    motor 60
    lamp red watts=5
    drum still frame=3000 diameter=2 steady=direct
    drum gate frame=500
    panel lantern drum=still
    bulbs wick red 0,0
    frame wick
    panel wink drum=gate
    bulbs eye red 50,0
    frame eye
    frame
    """
  with_design(show, () => {
    expect run_command("plan in").stdout.contains("""
      Size      2 mm across, 0 mm of tracks
      Turn      1 step of 3000 ms
      Gears     12 teeth drive 36
      """)
    expect run_command("frames in -o stills --width 64 --rate 1") == CommandResult {}
    expect read_file_bytes("stills/frame-0003.gif") is not none
    expect read_file_bytes("stills/frame-0004.gif") is none
  })

  too_small = show.replace("diameter=2", "diameter=1")
  expect run_on(too_small, "plan").stderr.ends_with("a diameter of at least 2 mm\n")
}

test "preview writes a GIF of the width that's asked for" {
  with_design(sample, () => {
    expect run_command("preview in -o film --width 80 --rate 1") == CommandResult {}
    film = read_file_bytes("film") else panic("it was saved")
    expect film.starts_with("GIF89a") and film.le16(6) == 80 and film.ends_with(";")
    for option in ["--width 63", "--rate 30", "--rate 0", "--length 0s"] {
      expect run_command("preview in -o film {option}").exit_code == 2
    }
  })
}

test "frames saves the film's pictures one by one, and never among old ones" {
  with_design(sample, () => {
    expect run_command("preview in -o film --width 64 --rate 1") == CommandResult {}
    expect run_command("frames in -o stills --width 64 --rate 1") == CommandResult {}
    var joined = List<u8>()
    for number in 1..=3 {
      still = read_file_bytes("stills/frame-000{number}.gif") else panic("it was saved")
      header_size = if number == 1 { 0 } else { 32 }
      joined.extend(still[header_size..still.size - 1])
    }

    expect read_file_bytes("film") == concat([joined, ";"])
    expect read_file_bytes("stills/frame-0004.gif") is none
    expect run_command("frames in -o stills")
      == CommandResult { exit_code: 2, stderr: "lightdrum: stills isn't empty\n" }
  })
}
