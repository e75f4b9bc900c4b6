// How a design's lines are read, and which of them a message names.
import server/scenarios
import ../main { printed, refused, run_on }

with scenarios

test "a panel's feed has to be declared above it" {
  show = """
    limit 100
    feed mains 200
    lamp gold watts=10
    drum gate
    panel durga drum=gate feed=generator
    bulbs face gold 0,0
    frame face
    feed generator 100
    """
  expect run_on(show, "plan") == refused("no feed named generator comes before this", line: 5)
}

test "bulbs below a panel's last frame exit with 1, at the first line of them" {
  show = """
    limit 100
    lamp gold watts=1
    drum gate
    panel arch drum=gate
    line rim gold 3 0,0 100,0
    frame rim
    line rim gold 3 0,50 100,50
    bulbs star gold 50,100
    panel lotus drum=gate
    bulbs bud gold 0,200
    frame bud
    """
  expect run_on(show, "plan") == refused("no frame comes after these bulbs", line: 7)
}

test "bulbs between two frames are lit only by the frames below them" {
  show = """
    limit 100
    lamp gold watts=1
    drum gate
    panel arch drum=gate
    line rim gold 3 0,0 100,0
    frame rim
    line rim gold 3 0,50 100,50
    bulbs spare gold 50,100
    frame rim
    """
  expect run_on(show, "power") == printed("""
    Connected 7 W
    Peak 6 W
    Average 4.5 W

    """)
}

test "a lone carriage return ends a comment, and its line" {
  show = "limit 100\r\nlamp gold watts=10\rlamp big watts=30\ndrum gate\npanel arch drum=gate\n"
    + "bulbs b gold 0,0\nbulbs b big 100,0\nframe b:1 # one\rframe b:2\n"
  expect run_on(show, "power") == printed("Connected 40 W\nPeak 30 W\nAverage 20 W\n")
}

test "each kind of line ending counts as one line in a message" {
  show = "limit 100\r\nlamp gold watts=1\r\rdrum gate # the only one\rpanel arch drum=gate\n"
    + "bulbs rim gold 0,0\rframe rim\r\nbulbs star gold 50,100\r"
  expect run_on(show, "wiring") == refused("no frame comes after these bulbs", line: 8)
}
