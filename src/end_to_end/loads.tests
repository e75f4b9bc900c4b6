// What a show draws, and the refusal of one that would overload a feed.
import server/scenarios
import ../main { expect_refusal, printed, refused, run_on }

with scenarios

test "power prints the connected, peak and average loads" {
  show = """
    limit 100
    lamp big watts=10.001
    lamp small watts=2.5
    drum gate
    drum side
    panel sun drum=gate
    bulbs a big 0,0
    bulbs rim small 10,0 20,0
    frame a rim
    frame rim
    panel moon drum=side
    bulbs a big 0,50
    bulbs spare small 10,50
    frame
    frame a
    """
  expect run_on(show, "power") == printed("""
    Connected 27.502 W
    Peak 25.002 W
    Average 15.002 W

    """)
}

test "a feed may reach its rating, and past that every command exits with 1" {
  show = """
    limit 100
    feed red 119.999
    lamp big watts=60
    drum gate
    drum side
    panel sun drum=gate
    bulbs a big 0,0
    frame a
    frame
    panel moon drum=side
    bulbs a big 0,50
    frame
    frame a
    """
  command = each(
    "plan",
    "power",
    "wiring",
    "wiring -o out",
    "strips -o out",
    "preview -o out",
    "frames -o out",
  )
  message = "feed red would peak at 120 W, over its 119.999 W, in the best sharing found"
  expect_refusal(show, command, message)
  expect run_on(show.replace("119.999", "120"), "power").stdout
    .ends_with("Feed red: 120 of 120 W: gate:1 side:1\n")
}

test "panels that overload their feed are refused" {
  show = """
    limit 100
    feed mains 1000
    feed generator 100
    lamp big watts=60
    drum gate
    drum side
    panel durga drum=gate feed=generator
    bulbs a big 0,0
    frame a
    frame
    panel lotus drum=side feed=generator
    bulbs a big 0,50
    frame
    frame a
    """
  expect run_on(show, "strips")
    == refused("feed generator would peak at 120 W, over its 100 W, in the best sharing found")
}
