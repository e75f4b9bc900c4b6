// These tests run the real main on a simulated machine.
import server/scenarios {
  CommandResult, check_all_or_nothing, read_file, read_file_bytes, run_command, write_file,
}

with scenarios

const sample = """
  limit 10
  motor 60
  lamp red watts=5 color=ff2010
  drum gate frame=500 diameter=40
  panel blink drum=gate
    bulbs eye red 0,0 50,0 100,0
    frame eye
    frame
  panel chase drum=gate at=0,100
    bulbs row red 0,0 50,0
    frame row:1
    frame row:2
    frame row:1
  """

// Runs a scene on a new machine, whose only file is the design, named "in".
fn with_design(design: Str, scene: fn()) {
  scenarios.run(main, autostart: false, files: [("in", design)], scene)
}

fn run_on(design: Str, command: Str) -> CommandResult {
  var ran = CommandResult {}
  with_design(design, () => { ran = run_command("{command} in") })
  ran
}

fn printed(stdout: Str) -> CommandResult { CommandResult { stdout } }

fn refused(message: Str, line: Int? = none) -> CommandResult {
  place = if line is some(number) { "in:{number}" } else { "in" }
  CommandResult { exit_code: 1, stderr: "lightdrum: {place}: {message}\n" }
}

// Expects a command to refuse a design, and to leave nothing at the path "out".
fn expect_refusal(design: Str, command: Str, message: Str) {
  with_design(design, () => {
    expect run_command("{command} in") == refused(message)
    expect read_file_bytes("out") is none and read_file_bytes("out/frame-0001.gif") is none
  })
}

test "plan describes each drum" {
  expect run_on(sample, "plan") == printed("""
    Motor at 60 rpm, at most 10 W a circuit

    Drum      gate
    Size      40 mm across, 60 mm of tracks
    Turn      6 steps of 500 ms
    Gears     12 teeth drive 36
    Panel     blink: 2 frames, 3 times a turn
    Panel     chase: 3 frames, 2 times a turn
    Bulbs     5, with 3 timings
    Circuits  4, the fewest possible

    Circuit  Bulbs  Watts  Steps with power
    gate:1       2     10  #.#.#.
    gate:2       1      5  #.#.#.
    gate:3       1      5  #.##.#
    gate:4       1      5  .#..#.

    """)
}

test "a bad design exits with 1, and a bad argument with 2" {
  with_design(sample, () => {
    write_file("bad", "limit 5\nmotor")
    expect run_command("plan bad")
      == CommandResult { exit_code: 1, stderr: "lightdrum: bad:2: write this as: motor RPM\n" }
    expect run_command("plan x")
      == CommandResult { exit_code: 2, stderr: "lightdrum: \"x\": no such file or folder\n" }
    expect run_command("dance in").exit_code == 2
    expect run_command("--help").stdout.contains("usage")
  })
}

test "a design that can't be built exits with 1, and nothing is written" {
  command = each("wiring", "strips", "preview", "frames")
  show = sample.replace("lamp red watts=5", "lamp dim watts=1\nlamp red watts=11")
  expect_refusal(
    show,
    "{command} -o out",
    "one red bulb takes 11 W, which is over the limit of 10 W",
  )
}

test "the wiring list has each bulb under its circuit" {
  with_design(sample, () => {
    expect run_command("wiring in -o list") == CommandResult {}
    list = run_command("wiring in").stdout
    expect read_file("list") == list
    expect list.replace("\r\n", "\n").trim_end() == """
      \u{feff}circuit,circuit_watts,panel,part,bulb,x_mm,y_mm,lamp,watts
      gate:1,10,blink,eye,1,0.0,0.0,red,5
      gate:1,10,blink,eye,2,50.0,0.0,red,5
      gate:2,5,blink,eye,3,100.0,0.0,red,5
      gate:3,5,chase,row,1,0.0,100.0,red,5
      gate:4,5,chase,row,2,50.0,100.0,red,5
      """
  })
}

test "an output never replaces the design, and a lost one exits with 3" {
  command = each("wiring", "strips", "preview --width 64 --rate 1")
  with_design(sample, () => {
    expect run_command("{command} in -o ./in") == CommandResult {
      exit_code: 2,
      stderr: "lightdrum: the output would overwrite the design\n",
    }

    expect run_command("frames in -o ./in").exit_code == 3
    expect read_file("in") == sample
    expect run_command("{command} in -o nowhere/list").exit_code == 3
  })
}

test "whatever fails, a saved list is the old one or the new one" {
  with_design(sample, () => {
    write_file("list", "last year's")
    check_all_or_nothing("wiring in -o list")
  })
}

test "strips draws a piece of copper for each run of lit steps" {
  expect run_on(sample, "strips").stdout.count("class='copper'") == 11
}

test "preview writes a GIF of the width that's asked for" {
  with_design(sample, () => {
    expect run_command("preview in -o film --width 80 --rate 1") == CommandResult {}
    film = read_file_bytes("film") else panic("it was saved")
    expect film.starts_with("GIF89a") and film.le16(6) == 80 and film.ends_with(";")
    for option in ["--width 63", "--rate 30", "--rate 0", "--length 0s"] {
      expect run_command("preview in -o film {option}").exit_code == 2
    }
  })
}

test "frames saves the film's pictures one by one, and never among old ones" {
  with_design(sample, () => {
    expect run_command("preview in -o film --width 64 --rate 1") == CommandResult {}
    expect run_command("frames in -o stills --width 64 --rate 1") == CommandResult {}
    var joined = List<u8>()
    for number in 1..=3 {
      still = read_file_bytes("stills/frame-000{number}.gif") else panic("it was saved")
      header_size = if number == 1 { 0 } else { 32 }
      joined.extend(still[header_size..still.size - 1])
    }

    expect read_file_bytes("film") == concat([joined, ";"])
    expect read_file_bytes("stills/frame-0004.gif") is none
    expect run_command("frames in -o stills")
      == CommandResult { exit_code: 2, stderr: "lightdrum: stills isn't empty\n" }
  })
}

test "power prints the connected, peak and average loads" {
  show = """
    limit 100
    lamp big watts=10.001
    lamp small watts=2.5
    drum gate
    drum side
    panel sun drum=gate
    bulbs a big 0,0
    bulbs rim small 10,0 20,0
    frame a rim
    frame rim
    panel moon drum=side
    bulbs a big 0,50
    bulbs spare small 10,50
    frame
    frame a
    """
  expect run_on(show, "power") == printed("""
    Connected 27.502 W
    Peak 25.002 W
    Average 15.002 W

    """)
}

test "circuits that take turns share a feed" {
  show = """
    limit 60
    feed red 70
    feed blue 70
    lamp big watts=60
    lamp small watts=40
    drum gate
    panel sun drum=gate
    bulbs a big 0,0
    bulbs a small 10,0
    bulbs b big 20,0
    bulbs b small 30,0
    frame a
    frame b
    """
  expect run_on(show, "power") == printed("""
    Connected 200 W
    Peak 100 W
    Average 100 W
    Feed red: 60 of 70 W: gate:1 gate:3
    Feed blue: 40 of 70 W: gate:2 gate:4

    """)
}

test "a tied drum stays on its feed, and a feed may carry nothing" {
  show = """
    limit 100
    feed mains 200
    feed generator 100
    feed tiny 5
    lamp gold watts=10
    drum gate
    drum side feed=generator
    panel sun drum=gate
    line a gold 9 0,0 80,0
    line b gold 5 0,10 40,10
    line c gold 2 0,20 10,20
    frame a b c
    frame b
    frame c
    panel moon drum=side
    line a gold 4 0,50 30,50
    line b gold 3 0,60 20,60
    frame a
    frame b
    """
  expect run_on(show, "power") == printed("""
    Connected 230 W
    Peak 200 W
    Average 111.667 W
    Feed mains: 140 of 200 W: gate:1 gate:2
    Feed generator: 60 of 100 W: gate:3 side:1 side:2
    Feed tiny: 0 of 5 W: none

    """)
}

test "a feed may reach its rating, and past that every command exits with 1" {
  show = """
    limit 100
    feed red 119.999
    lamp big watts=60
    drum gate
    drum side
    panel sun drum=gate
    bulbs a big 0,0
    frame a
    frame
    panel moon drum=side
    bulbs a big 0,50
    frame
    frame a
    """
  command = each(
    "plan",
    "power",
    "wiring",
    "wiring -o out",
    "strips -o out",
    "preview -o out",
    "frames -o out",
  )
  message = "feed red would peak at 120 W, over its 119.999 W, in the best sharing found"
  expect_refusal(show, command, message)
  expect run_on(show.replace("119.999", "120"), "power").stdout
    .ends_with("Feed red: 120 of 120 W: gate:1 side:1\n")
}

test "a few circuits fit where placing the heaviest first wouldn't" {
  show = """
    limit 30
    feed red 60
    feed blue 60
    lamp big watts=30
    lamp small watts=20
    drum gate steady=direct
    panel sun drum=gate
    bulbs a big 0,0 10,0
    bulbs a small 20,0 30,0 40,0
    frame a
    """
  expect run_on(show, "power") == printed("""
    Connected 120 W
    Peak 120 W
    Average 120 W
    Feed red: 60 of 60 W: gate:1 gate:2
    Feed blue: 60 of 60 W: gate:3 gate:4 gate:5

    """)
}

const fed_and_direct = """
  limit 100
  feed red 50
  feed yellow 50
  lamp gold watts=10
  drum gate steady=direct
  panel sun drum=gate
  bulbs a gold 0,0 10,0
  bulbs rim gold 20,0 30,0 40,0
  bulbs b gold 50,0
  bulbs spare gold 60,0
  frame a rim
  frame b rim
  """

test "with feeds, plan has a column for them" {
  expect run_on(fed_and_direct, "plan") == printed("""
    Motor at 1440 rpm, at most 100 W a circuit

    Drum      gate
    Size      150 mm across, 45 mm of tracks
    Turn      2 steps of 250 ms
    Gears     12 teeth drive 18, then 12 teeth drive 96
    Panel     sun: 2 frames, 1 time a turn
    Bulbs     7, with 4 timings
    Circuits  4, the fewest possible

    Circuit  Bulbs  Watts  Feed    Steps with power
    gate:1       2     20  red     #.
    gate:2       3     30  yellow  direct
    gate:3       1     10  red     .#
    gate:4       1     10  red     ..

    """)
}

test "with feeds, the wiring list ends each row with one" {
  expected = """
    \u{feff}circuit,circuit_watts,panel,part,bulb,x_mm,y_mm,lamp,watts,feed
    gate:1,20,sun,a,1,0.0,0.0,gold,10,red
    gate:1,20,sun,a,2,10.0,0.0,gold,10,red
    gate:2,30,sun,rim,1,20.0,0.0,gold,10,yellow
    gate:2,30,sun,rim,2,30.0,0.0,gold,10,yellow
    gate:2,30,sun,rim,3,40.0,0.0,gold,10,yellow
    gate:3,10,sun,b,1,50.0,0.0,gold,10,red
    gate:4,10,sun,spare,1,60.0,0.0,gold,10,red

    """
  expect run_on(fed_and_direct, "wiring") == printed(expected.replace("\n", "\r\n"))
}

test "a drum with no tracks still has gears, a least size and a say in a film" {
  show = """
    limit 10
    motor 60
    lamp red watts=5
    drum still frame=3000 diameter=2 steady=direct
    drum gate frame=500
    panel lantern drum=still
    bulbs wick red 0,0
    frame wick
    panel wink drum=gate
    bulbs eye red 50,0
    frame eye
    frame
    """
  with_design(show, () => {
    expect run_command("plan in").stdout.contains("""
      Size      2 mm across, 0 mm of tracks
      Turn      1 step of 3000 ms
      Gears     12 teeth drive 36
      """)
    expect run_command("frames in -o stills --width 64 --rate 1") == CommandResult {}
    expect read_file_bytes("stills/frame-0003.gif") is not none
    expect read_file_bytes("stills/frame-0004.gif") is none
  })

  too_small = show.replace("diameter=2", "diameter=1")
  expect run_on(too_small, "plan").stderr.ends_with("a diameter of at least 2 mm\n")
}

test "a panel's circuits go on its feed, and its drum's others are shared" {
  show = """
    limit 100
    feed mains 200
    feed generator 100
    lamp gold watts=10
    drum gate
    panel arch drum=gate
    line a gold 3 0,0 20,0
    line b gold 2 0,10 10,10
    frame a
    frame b
    panel durga drum=gate feed=generator
    line face gold 8 0,50 70,50
    frame face
    """
  expect run_on(show, "power") == printed("""
    Connected 130 W
    Peak 110 W
    Average 105 W
    Feed mains: 30 of 200 W: gate:1 gate:2
    Feed generator: 80 of 100 W: gate:3

    """)
}

test "another panel's bulbs come along on a tied circuit" {
  show = """
    limit 100
    feed mains 200
    feed generator 100
    lamp gold watts=10
    drum gate
    panel arch drum=gate
    bulbs rim gold 0,0 10,0
    bulbs a gold 20,0
    frame rim a
    frame rim
    panel durga feed=generator drum=gate at=0,100
    bulbs face gold 0,0
    frame face
    """
  expected = """
    \u{feff}circuit,circuit_watts,panel,part,bulb,x_mm,y_mm,lamp,watts,feed
    gate:1,30,arch,rim,1,0.0,0.0,gold,10,generator
    gate:1,30,arch,rim,2,10.0,0.0,gold,10,generator
    gate:1,30,durga,face,1,0.0,100.0,gold,10,generator
    gate:2,10,arch,a,1,20.0,0.0,gold,10,mains

    """
  expect run_on(show, "wiring") == printed(expected.replace("\n", "\r\n"))
}

test "a panel ties its circuits, whether they have a track, are direct or are never lit" {
  show = """
    limit 100
    feed red 100
    feed yellow 100
    lamp gold watts=10
    drum gate steady=direct
    panel sun drum=gate feed=yellow
    bulbs a gold 0,0 10,0
    bulbs rim gold 20,0 30,0 40,0
    bulbs spare gold 50,0
    frame a rim
    frame rim
    panel moon drum=gate feed=red
    bulbs b gold 0,50
    frame
    frame b
    """
  expect run_on(show, "plan") == printed("""
    Motor at 1440 rpm, at most 100 W a circuit

    Drum      gate
    Size      150 mm across, 45 mm of tracks
    Turn      2 steps of 250 ms
    Gears     12 teeth drive 18, then 12 teeth drive 96
    Panel     sun: 2 frames, 1 time a turn
    Panel     moon: 2 frames, 1 time a turn
    Bulbs     7, with 4 timings
    Circuits  4, the fewest possible

    Circuit  Bulbs  Watts  Feed    Steps with power
    gate:1       2     20  yellow  #.
    gate:2       3     30  yellow  direct
    gate:3       1     10  yellow  ..
    gate:4       1     10  red     .#

    """)
}

test "a panel ties only those circuits of a group that have its bulbs" {
  show = """
    limit 50
    feed mains 500
    feed generator 50
    lamp gold watts=10
    drum gate
    panel arch drum=gate
    line rim gold 8 0,0 70,0
    frame rim
    panel durga drum=gate feed=generator
    line face gold 2 0,50 10,50
    frame face
    """
  expect run_on(show, "power") == printed("""
    Connected 100 W
    Peak 100 W
    Average 100 W
    Feed mains: 50 of 500 W: gate:1
    Feed generator: 50 of 50 W: gate:2

    """)
}

test "panels that overload their feed are refused" {
  show = """
    limit 100
    feed mains 1000
    feed generator 100
    lamp big watts=60
    drum gate
    drum side
    panel durga drum=gate feed=generator
    bulbs a big 0,0
    frame a
    frame
    panel lotus drum=side feed=generator
    bulbs a big 0,50
    frame
    frame a
    """
  expect run_on(show, "strips")
    == refused("feed generator would peak at 120 W, over its 100 W, in the best sharing found")
}

test "a panel's circuits don't count toward the twelve free ones" {
  show = """
    limit 30
    feed red 60
    feed blue 60
    feed generator 300
    lamp big watts=30
    lamp small watts=20
    drum gate
    drum side
    panel arch drum=gate
    bulbs a big 0,0 10,0
    bulbs a small 20,0 30,0 40,0
    frame a
    panel durga drum=side feed=generator
    line a big 10 0,50 90,50
    frame a
    """
  expect run_on(show, "power") == printed("""
    Connected 420 W
    Peak 420 W
    Average 420 W
    Feed red: 60 of 60 W: gate:1 gate:2
    Feed blue: 60 of 60 W: gate:3 gate:4 gate:5
    Feed generator: 300 of 300 W: side:1 side:2 side:3 side:4 side:5 side:6 side:7 side:8 side:9 side:10

    """)
}

test "a panel's feed has to be declared above it" {
  show = """
    limit 100
    feed mains 200
    lamp gold watts=10
    drum gate
    panel durga drum=gate feed=generator
    bulbs face gold 0,0
    frame face
    feed generator 100
    """
  expect run_on(show, "plan") == refused("no feed named generator comes before this", line: 5)
}

test "a circuit that's tied to two feeds exits with 1, and nothing is written" {
  show = """
    limit 100
    feed mains 200
    feed generator 100
    lamp gold watts=10
    drum gate
    panel arch drum=gate feed=mains
    bulbs rim gold 0,0
    frame rim
    panel durga drum=gate feed=generator
    bulbs face gold 0,50
    frame face
    """
  command =
    each("plan", "power", "wiring -o out", "strips -o out", "preview -o out", "frames -o out")
  message =
    "circuit gate:1 is tied to feed mains by panel arch, and to feed generator by panel durga"
  expect_refusal(show, command, message)
}

test "a full generator leaves the phases even" {
  show = """
    limit 100
    feed red 1000
    feed yellow 1000
    feed generator 100
    lamp big watts=100
    drum gate
    drum side
    panel arch drum=gate
    line a big 10 0,0 900,0
    frame a
    panel durga drum=side feed=generator
    bulbs face big 0,100
    frame face
    """
  expect run_on(show, "power") == printed("""
    Connected 1100 W
    Peak 1100 W
    Average 1100 W
    Feed red: 500 of 1000 W: gate:1 gate:2 gate:3 gate:4 gate:5
    Feed yellow: 500 of 1000 W: gate:6 gate:7 gate:8 gate:9 gate:10
    Feed generator: 100 of 100 W: side:1

    """)
}

test "three phases and a generator carry a show that fits them" {
  show = """
    limit 250
    feed red 300
    feed yellow 250
    feed blue 250
    feed generator 100
    lamp big watts=250
    lamp mid watts=150
    lamp small watts=75
    drum gate
    drum side
    panel arch drum=gate
    bulbs a big 0,0 100,0
    bulbs a mid 200,0 300,0
    frame a
    panel lotus drum=side
    bulbs a small 0,100
    frame a
    """
  expect run_on(show, "power") == printed("""
    Connected 875 W
    Peak 875 W
    Average 875 W
    Feed red: 300 of 300 W: gate:3 gate:4
    Feed yellow: 250 of 250 W: gate:1
    Feed blue: 250 of 250 W: gate:2
    Feed generator: 75 of 100 W: side:1

    """)
}

test "twelve free circuits can fill three phases exactly" {
  show = """
    limit 300
    feed red 900
    feed yellow 900
    feed blue 900
    feed generator 100
    lamp w300 watts=300
    lamp w290 watts=290
    lamp w280 watts=280
    lamp w250 watts=250
    lamp w240 watts=240
    lamp w210 watts=210
    lamp w200 watts=200
    lamp w190 watts=190
    lamp w170 watts=170
    lamp w80 watts=80
    drum gate
    drum side
    panel arch drum=gate
    bulbs a w300 0,0
    bulbs a w290 100,0
    bulbs a w280 200,0
    bulbs a w250 300,0
    bulbs a w240 400,0
    bulbs a w210 500,0
    bulbs a w210 600,0
    bulbs a w200 700,0
    bulbs a w190 800,0
    bulbs a w190 900,0
    bulbs a w170 1000,0
    bulbs a w170 1100,0
    frame a
    panel durga drum=side feed=generator
    bulbs face w80 0,100
    frame face
    """
  expect run_on(show, "power") == printed("""
    Connected 2780 W
    Peak 2780 W
    Average 2780 W
    Feed red: 900 of 900 W: gate:1 gate:5 gate:9 gate:11
    Feed yellow: 900 of 900 W: gate:2 gate:4 gate:10 gate:12
    Feed blue: 900 of 900 W: gate:3 gate:6 gate:7 gate:8
    Feed generator: 80 of 100 W: side:1

    """)
}

test "three phases beside a full generator are even, with circuits that take turns" {
  show = """
    limit 60
    feed red 100
    feed yellow 100
    feed blue 100
    feed generator 60
    lamp gold watts=10
    drum gate
    drum side
    panel arch drum=gate
    line a gold 6 0,0 500,0
    line b gold 3 0,100 200,100
    line c gold 3 0,200 200,200
    line d gold 2 0,300 100,300
    line e gold 2 0,400 100,400
    line f gold 2 0,500 100,500
    frame a b c d e f
    frame b e f
    frame c e
    frame d f
    panel durga drum=side feed=generator
    line face gold 6 0,600 500,600
    frame face
    """
  expect run_on(show, "power") == printed("""
    Connected 240 W
    Peak 240 W
    Average 145 W
    Feed red: 60 of 100 W: gate:1
    Feed yellow: 60 of 100 W: gate:2 gate:3
    Feed blue: 60 of 100 W: gate:4 gate:5 gate:6
    Feed generator: 60 of 60 W: side:1

    """)
}

test "bulbs below a panel's last frame exit with 1, at the first line of them" {
  show = """
    limit 100
    lamp gold watts=1
    drum gate
    panel arch drum=gate
    line rim gold 3 0,0 100,0
    frame rim
    line rim gold 3 0,50 100,50
    bulbs star gold 50,100
    panel lotus drum=gate
    bulbs bud gold 0,200
    frame bud
    """
  expect run_on(show, "plan") == refused("no frame comes after these bulbs", line: 7)
}

test "bulbs between two frames are lit only by the frames below them" {
  show = """
    limit 100
    lamp gold watts=1
    drum gate
    panel arch drum=gate
    line rim gold 3 0,0 100,0
    frame rim
    line rim gold 3 0,50 100,50
    bulbs spare gold 50,100
    frame rim
    """
  expect run_on(show, "power") == printed("""
    Connected 7 W
    Peak 6 W
    Average 4.5 W

    """)
}

test "a lone carriage return ends a comment, and its line" {
  show = "limit 100\r\nlamp gold watts=10\rlamp big watts=30\ndrum gate\npanel arch drum=gate\n"
    + "bulbs b gold 0,0\nbulbs b big 100,0\nframe b:1 # one\rframe b:2\n"
  expect run_on(show, "power") == printed("Connected 40 W\nPeak 30 W\nAverage 20 W\n")
}

test "each kind of line ending counts as one line in a message" {
  show = "limit 100\r\nlamp gold watts=1\r\rdrum gate # the only one\rpanel arch drum=gate\n"
    + "bulbs rim gold 0,0\rframe rim\r\nbulbs star gold 50,100\r"
  expect run_on(show, "wiring") == refused("no frame comes after these bulbs", line: 8)
}
