import ./parse
import ./samples

const entrance: [u8] = embed "../examples/entrance.lights"

test "each drum is described with its own gears, panels and circuits" {
  expect describe(samples.three_drums()) == """
    Motor at 60 rpm, at most 10 W a circuit

    Drum      quick
    Size      20 mm across, 20 mm of tracks
    Turn      2 steps of 300 ms
    Gears     20 teeth drive 12
    Panel     wink: 2 frames, 1 time a turn
    Bulbs     2, with 2 timings
    Circuits  2, the fewest possible

    Circuit  Bulbs  Watts  Steps with power
    quick:1      1      5  #.
    quick:2      1      5  .#

    Drum      slow
    Size      60 mm across, 60 mm of tracks
    Turn      3 steps of 1000 ms
    Gears     12 teeth drive 36
    Panel     wave: 3 frames, 1 time a turn
    Bulbs     3, with 2 timings
    Circuits  3, the fewest possible

    Circuit  Bulbs  Watts  Steps with power
    slow:1       1    7.5  #.#
    slow:2       1    7.5  #.#
    slow:3       1      5  .##

    Drum      steady
    Size      30 mm across, 4 mm of tracks
    Turn      1 step of 1000 ms
    Gears     none, on the motor's shaft
    Panel     lantern: 1 frame, 1 time a turn
    Bulbs     1, with 1 timing
    Circuits  1, the fewest possible

    Circuit   Bulbs  Watts  Steps with power
    steady:1      1    7.5  #

    """
}

test "a wiring that might not be the best isn't called the fewest possible" {
  made = samples.three_drums()
  var unsure = copy made.mechanisms[1]
  unsure.wiring.at_least = 2
  expect drum_facts(made.show, made.show.drums[1], unsure)
    .ends_with("Circuits  3, the fewest found; at most 1 could be saved\n")
}

// The motor turns once a second, and these gears make 30.0111... to 1.
test "a step's time is the one that the gears give" {
  made = Plan(parse.parse("""
    limit 5
    motor 60
    lamp a watts=5
    drum d frame=30011
    panel p drum=d
    bulbs b a 0,0
    frame b
    """))
  expect describe(made)
    .contains("1 step of 30011.111 ms\nGears     12 teeth drive 73, then 15 teeth drive 74\n")
}

test "a direct circuit has no chart, and takes up none of its drum" {
  lines = describe(samples.direct_circuits()).lines().map(line => "{line}")
  expect lines.filter(line => line.starts_with("Size") or line.contains("      5  ")) == [
    "Size      900 mm across, 0 mm of tracks",
    "still:1      1      5  direct",
    "Size      20 mm across, 30 mm of tracks",
    "gate:1       1      5  #.",
    "gate:2       1      5  direct",
    "gate:3       1      5  .#",
    "gate:4       1      5  ..",
  ]
}

// Placing the heaviest first would put 920 W on one.
test "the example entrance fits three feeds of 900 W" {
  text = entrance.utf8_lossy().replace("frame=200", "frame=200 steady={each("track", "direct")}")
  made = Plan(parse.parse("feed red 900\nfeed yellow 900\nfeed blue 900\n{text}"))
  expect describe_power(made).starts_with("Connected 3581 W\nPeak 2594 W\n")
  sharing = made.sharing else panic("it has feeds")
  for feed in 0..3 {
    expect power.peak(made.show, made.mechanisms, :feed(feed, sharing)) <= 867_500
  }
}

test "the example's goddess needs 959 W of the generator, and her whole drum 1205 W" {
  (statement, watts) = each(("panel durga", 959), ("drum gate", 1205))
  text = entrance.utf8_lossy().replace("\n{statement} ", "\n{statement} feed=generator ")
  made = Plan(parse.parse("feed mains 5000\nfeed generator {watts}\n{text}"))
  expect describe_power(made).contains("Feed generator: {watts} of {watts} W")
}
