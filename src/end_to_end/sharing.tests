// Which feeds the free circuits get.
import server/scenarios
import ../main { printed, run_on }

with scenarios

test "circuits that take turns share a feed" {
  show = """
    limit 60
    feed red 70
    feed blue 70
    lamp big watts=60
    lamp small watts=40
    drum gate
    panel sun drum=gate
    bulbs a big 0,0
    bulbs a small 10,0
    bulbs b big 20,0
    bulbs b small 30,0
    frame a
    frame b
    """
  expect run_on(show, "power") == printed("""
    Connected 200 W
    Peak 100 W
    Average 100 W
    Feed red: 60 of 70 W: gate:1 gate:3
    Feed blue: 40 of 70 W: gate:2 gate:4

    """)
}

test "a few circuits fit where placing the heaviest first wouldn't" {
  show = """
    limit 30
    feed red 60
    feed blue 60
    lamp big watts=30
    lamp small watts=20
    drum gate steady=direct
    panel sun drum=gate
    bulbs a big 0,0 10,0
    bulbs a small 20,0 30,0 40,0
    frame a
    """
  expect run_on(show, "power") == printed("""
    Connected 120 W
    Peak 120 W
    Average 120 W
    Feed red: 60 of 60 W: gate:1 gate:2
    Feed blue: 60 of 60 W: gate:3 gate:4 gate:5

    """)
}

test "three phases and a generator carry a show that fits them" {
  show = """
    limit 250
    feed red 300
    feed yellow 250
    feed blue 250
    feed generator 100
    lamp big watts=250
    lamp mid watts=150
    lamp small watts=75
    drum gate
    drum side
    panel arch drum=gate
    bulbs a big 0,0 100,0
    bulbs a mid 200,0 300,0
    frame a
    panel lotus drum=side
    bulbs a small 0,100
    frame a
    """
  expect run_on(show, "power") == printed("""
    Connected 875 W
    Peak 875 W
    Average 875 W
    Feed red: 300 of 300 W: gate:3 gate:4
    Feed yellow: 250 of 250 W: gate:1
    Feed blue: 250 of 250 W: gate:2
    Feed generator: 75 of 100 W: side:1

    """)
}

test "twelve free circuits can fill three phases exactly" {
  show = """
    limit 300
    feed red 900
    feed yellow 900
    feed blue 900
    feed generator 100
    lamp w300 watts=300
    lamp w290 watts=290
    lamp w280 watts=280
    lamp w250 watts=250
    lamp w240 watts=240
    lamp w210 watts=210
    lamp w200 watts=200
    lamp w190 watts=190
    lamp w170 watts=170
    lamp w80 watts=80
    drum gate
    drum side
    panel arch drum=gate
    bulbs a w300 0,0
    bulbs a w290 100,0
    bulbs a w280 200,0
    bulbs a w250 300,0
    bulbs a w240 400,0
    bulbs a w210 500,0
    bulbs a w210 600,0
    bulbs a w200 700,0
    bulbs a w190 800,0
    bulbs a w190 900,0
    bulbs a w170 1000,0
    bulbs a w170 1100,0
    frame a
    panel durga drum=side feed=generator
    bulbs face w80 0,100
    frame face
    """
  expect run_on(show, "power") == printed("""
    Connected 2780 W
    Peak 2780 W
    Average 2780 W
    Feed red: 900 of 900 W: gate:1 gate:5 gate:9 gate:11
    Feed yellow: 900 of 900 W: gate:2 gate:4 gate:10 gate:12
    Feed blue: 900 of 900 W: gate:3 gate:6 gate:7 gate:8
    Feed generator: 80 of 100 W: side:1

    """)
}

test "a full generator leaves the phases even" {
  show = """
    limit 100
    feed red 1000
    feed yellow 1000
    feed generator 100
    lamp big watts=100
    drum gate
    drum side
    panel arch drum=gate
    line a big 10 0,0 900,0
    frame a
    panel durga drum=side feed=generator
    bulbs face big 0,100
    frame face
    """
  expect run_on(show, "power") == printed("""
    Connected 1100 W
    Peak 1100 W
    Average 1100 W
    Feed red: 500 of 1000 W: gate:1 gate:2 gate:3 gate:4 gate:5
    Feed yellow: 500 of 1000 W: gate:6 gate:7 gate:8 gate:9 gate:10
    Feed generator: 100 of 100 W: side:1

    """)
}

test "three phases beside a full generator are even, with circuits that take turns" {
  show = """
    limit 60
    feed red 100
    feed yellow 100
    feed blue 100
    feed generator 60
    lamp gold watts=10
    drum gate
    drum side
    panel arch drum=gate
    line a gold 6 0,0 500,0
    line b gold 3 0,100 200,100
    line c gold 3 0,200 200,200
    line d gold 2 0,300 100,300
    line e gold 2 0,400 100,400
    line f gold 2 0,500 100,500
    frame a b c d e f
    frame b e f
    frame c e
    frame d f
    panel durga drum=side feed=generator
    line face gold 6 0,600 500,600
    frame face
    """
  expect run_on(show, "power") == printed("""
    Connected 240 W
    Peak 240 W
    Average 145 W
    Feed red: 60 of 100 W: gate:1
    Feed yellow: 60 of 100 W: gate:2 gate:3
    Feed blue: 60 of 100 W: gate:4 gate:5 gate:6
    Feed generator: 60 of 60 W: side:1

    """)
}

test "thirteen like circuits are too many to search, and go to each feed in turn" {
  show = """
    limit 100
    feed red 700
    feed blue 700
    lamp big watts=100
    drum gate
    panel arch drum=gate
    line rim big 13 0,0 1200,0
    frame rim
    """
  expect run_on(show, "power") == printed("""
    Connected 1300 W
    Peak 1300 W
    Average 1300 W
    Feed red: 700 of 700 W: gate:1 gate:3 gate:5 gate:7 gate:9 gate:11 gate:13
    Feed blue: 600 of 700 W: gate:2 gate:4 gate:6 gate:8 gate:10 gate:12

    """)
}
