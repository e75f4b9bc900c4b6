// Circuits that a drum or a panel ties to a feed.
import server/scenarios
import ../main { expect_refusal, printed, refused, run_on }

with scenarios

test "a tied drum stays on its feed, and a feed may carry nothing" {
  show = """
    limit 100
    feed mains 200
    feed generator 100
    feed tiny 5
    lamp gold watts=10
    drum gate
    drum side feed=generator
    panel sun drum=gate
    line a gold 9 0,0 80,0
    line b gold 5 0,10 40,10
    line c gold 2 0,20 10,20
    frame a b c
    frame b
    frame c
    panel moon drum=side
    line a gold 4 0,50 30,50
    line b gold 3 0,60 20,60
    frame a
    frame b
    """
  expect run_on(show, "power") == printed("""
    Connected 230 W
    Peak 200 W
    Average 111.667 W
    Feed mains: 140 of 200 W: gate:1 gate:2
    Feed generator: 60 of 100 W: gate:3 side:1 side:2
    Feed tiny: 0 of 5 W: none

    """)
}

test "a panel's circuits go on its feed, and its drum's others are shared" {
  show = """
    limit 100
    feed mains 200
    feed generator 100
    lamp gold watts=10
    drum gate
    panel arch drum=gate
    line a gold 3 0,0 20,0
    line b gold 2 0,10 10,10
    frame a
    frame b
    panel durga drum=gate feed=generator
    line face gold 8 0,50 70,50
    frame face
    """
  expect run_on(show, "power") == printed("""
    Connected 130 W
    Peak 110 W
    Average 105 W
    Feed mains: 30 of 200 W: gate:1 gate:2
    Feed generator: 80 of 100 W: gate:3

    """)
}

test "another panel's bulbs come along on a tied circuit" {
  show = """
    limit 100
    feed mains 200
    feed generator 100
    lamp gold watts=10
    drum gate
    panel arch drum=gate
    bulbs rim gold 0,0 10,0
    bulbs a gold 20,0
    frame rim a
    frame rim
    panel durga feed=generator drum=gate at=0,100
    bulbs face gold 0,0
    frame face
    """
  expected = """
    \u{feff}circuit,circuit_watts,panel,part,bulb,x_mm,y_mm,lamp,watts,feed
    gate:1,30,arch,rim,1,0.0,0.0,gold,10,generator
    gate:1,30,arch,rim,2,10.0,0.0,gold,10,generator
    gate:1,30,durga,face,1,0.0,100.0,gold,10,generator
    gate:2,10,arch,a,1,20.0,0.0,gold,10,mains

    """
  expect run_on(show, "wiring") == printed(expected.replace("\n", "\r\n"))
}

test "a panel ties its circuits, whether they have a track, are direct or are never lit" {
  show = """
    limit 100
    feed red 100
    feed yellow 100
    lamp gold watts=10
    drum gate steady=direct
    panel sun drum=gate feed=yellow
    bulbs a gold 0,0 10,0
    bulbs rim gold 20,0 30,0 40,0
    bulbs spare gold 50,0
    frame a rim
    frame rim
    panel moon drum=gate feed=red
    bulbs b gold 0,50
    frame
    frame b
    """
  expect run_on(show, "plan") == printed("""
    Motor at 1440 rpm, at most 100 W a circuit

    Drum      gate
    Size      150 mm across, 45 mm of tracks
    Turn      2 steps of 250 ms
    Gears     12 teeth drive 18, then 12 teeth drive 96
    Panel     sun: 2 frames, 1 time a turn
    Panel     moon: 2 frames, 1 time a turn
    Bulbs     7, with 4 timings
    Circuits  4, the fewest possible

    Circuit  Bulbs  Watts  Feed    Steps with power
    gate:1       2     20  yellow  #.
    gate:2       3     30  yellow  direct
    gate:3       1     10  yellow  ..
    gate:4       1     10  red     .#

    """)
}

test "a panel ties only those circuits of a group that have its bulbs" {
  show = """
    limit 50
    feed mains 500
    feed generator 50
    lamp gold watts=10
    drum gate
    panel arch drum=gate
    line rim gold 8 0,0 70,0
    frame rim
    panel durga drum=gate feed=generator
    line face gold 2 0,50 10,50
    frame face
    """
  expect run_on(show, "power") == printed("""
    Connected 100 W
    Peak 100 W
    Average 100 W
    Feed mains: 50 of 500 W: gate:1
    Feed generator: 50 of 50 W: gate:2

    """)
}

test "a panel's circuits don't count toward the twelve free ones" {
  show = """
    limit 30
    feed red 60
    feed blue 60
    feed generator 300
    lamp big watts=30
    lamp small watts=20
    drum gate
    drum side
    panel arch drum=gate
    bulbs a big 0,0 10,0
    bulbs a small 20,0 30,0 40,0
    frame a
    panel durga drum=side feed=generator
    line a big 10 0,50 90,50
    frame a
    """
  expect run_on(show, "power") == printed("""
    Connected 420 W
    Peak 420 W
    Average 420 W
    Feed red: 60 of 60 W: gate:1 gate:2
    Feed blue: 60 of 60 W: gate:3 gate:4 gate:5
    Feed generator: 300 of 300 W: side:1 side:2 side:3 side:4 side:5 side:6 side:7 side:8 side:9 side:10

    """)
}

test "a circuit that's tied to two feeds exits with 1, and nothing is written" {
  show = """
    limit 100
    feed mains 200
    feed generator 100
    lamp gold watts=10
    drum gate
    panel arch drum=gate feed=mains
    bulbs rim gold 0,0
    frame rim
    panel durga drum=gate feed=generator
    bulbs face gold 0,50
    frame face
    """
  command =
    each("plan", "power", "wiring -o out", "strips -o out", "preview -o out", "frames -o out")
  message =
    "circuit gate:1 is tied to feed mains by panel arch, and to feed generator by panel durga"
  expect_refusal(show, command, message)
}

test "a panel can't tie a circuit to another feed than its drum's" {
  show = """
    limit 100
    feed mains 200
    feed generator 100
    lamp gold watts=10
    drum gate feed=mains
    panel arch drum=gate
    bulbs rim gold 0,0
    frame rim
    frame
    panel durga drum=gate feed=generator
    bulbs face gold 0,50
    frame face
    """
  expect run_on(show, "plan") == refused(
    "circuit gate:2 is tied to feed mains by drum gate, and to feed generator by panel durga"
  )
}
