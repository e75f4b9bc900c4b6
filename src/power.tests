import ./parse
import ./plan { Plan }
import ./samples

fn loads_of(made: Plan) -> (Int, Int, Int) {
  most = peak(made.show, made.mechanisms, :whole_show)
  (connected(made.show), most, average(made.show, made.mechanisms))
}

// Two drums with the same frame time, whose bulbs would take turns if they stayed in step.
fn in_turns(watts: Str) -> Plan {
  Plan(parse.parse("""
    limit 100
    lamp a watts={watts}
    drum one
    drum two
    panel p drum=one
      bulbs b a 0,0
      frame b
      frame
    panel q drum=two
      bulbs b a 0,0
      frame
      frame b
    """))
}

test "the drums' peaks add up, even if their frame times are equal" {
  expect loads_of(in_turns("60")) == (120_000, 120_000, 60_000)
  expect loads_of(samples.three_drums()) == (37_500, 32_500, 25_833)
}

test "each drum's mean is rounded before they're added, with halves up" {
  expect loads_of(in_turns("0.001")) == (2, 2, 2)
}

test "a direct circuit counts like any other, and one that's never lit only as connected" {
  expect loads_of(samples.direct_circuits()) == (25_000, 15_000, 15_000)
}
