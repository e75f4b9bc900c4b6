// Designs that several modules' tests share.
import ./parse
import ./plan { Plan }

// These drums differ in everything, so that no part of one can stand in for the other's. The first
// turns in 0.6 s, the second in 3 s and the third in 1 s.
pub fn three_drums() -> Plan {
  Plan(parse.parse("""
    limit 10
    motor 60
    lamp red watts=5 color=ff0000 warm=5 cool=5
    lamp green watts=7.5 color=00ff00 warm=5 cool=5
    drum quick frame=300 diameter=20 brush=2 pitch=10
    drum slow frame=1000 diameter=60 brush=4 pitch=20
    drum steady frame=1000 diameter=30 brush=1 pitch=4
    panel wink drum=quick
      bulbs eye red 0,500 250,500
      frame eye:1
      frame eye:2
    panel wave drum=slow
      bulbs crest green 0,0 250,0
      bulbs foam red 500,0
      frame crest
      frame foam
      frame crest foam
    panel lantern drum=steady at=500,500
      bulbs wick green 0,0
      frame wick
    """))
}

// The first drum is left with no tracks. The second has a direct circuit between two that blink,
// and then one that's never lit.
pub fn direct_circuits() -> Plan {
  Plan(parse.parse("""
    limit 10
    motor 60
    lamp red watts=5 color=ff0000 warm=5 cool=5
    drum still frame=1000 diameter=900 steady=direct
    drum gate frame=1000 diameter=20 brush=2 pitch=10 steady=direct
    panel lantern drum=still at=500,500
      bulbs wick red 0,0
      frame wick
    panel wink drum=gate
      bulbs eye red 0,500 250,500 0,0 250,0
      frame eye:1 eye:2
      frame eye:2 eye:3
    """))
}
