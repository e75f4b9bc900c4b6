import ./parse
import ./plan { Plan }

fn one_bulb(warm: Int, cool: Int, lit: [Bool]) -> Plan {
  Plan(parse.parse("""
    limit 5
    motor 600
    lamp a watts=5 warm={warm} cool={cool}
    drum d frame=100
    panel p drum=d
    bulbs b a 0,0
    {lit.map(is_lit => if is_lit { "frame b" } else { "frame" }).join("\n")}
    """))
}

fn heat_at(made: Plan, seconds: F64) -> F64 {
  mechanism = made.mechanisms[0]
  filaments(made.show, made.show.drums[0], mechanism)[0]
    .heat(mechanism, position(made.show, mechanism, seconds))
}

test "a bulb warms quickly and fades slowly, just the same after five nights" {
  made = one_bulb(10, 50, [true] + List.filled(9, false))
  start = each(0.0, 432_000.0)
  expect heat_at(made, start).is_near(0.0, 0.001)
  expect heat_at(made, start + 0.01).is_near(0.632, 0.001)
  expect heat_at(made, start + 0.15).is_near(0.368, 0.001)
}

test "a bulb that's always lit is fully hot, and one that's never lit is cold" {
  expect heat_at(one_bulb(60_000, 1, [true]), 0.03).is_near(1.0, 1e-9)
  expect heat_at(one_bulb(1, 60_000, [false]), 0.03) == 0.0
}

test "bulbs that share a circuit each warm and cool as their own lamp does" {
  made = Plan(parse.parse("""
    limit 5
    lamp quick watts=1 warm=10 cool=20
    lamp slow watts=1 warm=50 cool=100
    drum d frame=1000
    panel p drum=d
    bulbs b quick 0,0
    bulbs b slow 0,0
    frame b
    frame
    """))
  mechanism = made.mechanisms[0]
  [quick, slow] = filaments(made.show, made.show.drums[0], mechanism) else panic("two lamps")
  expect quick.bulbs == [0] and slow.bulbs == [1] and quick.circuit == slow.circuit
  expect quick.heat(mechanism, 0.01).is_near(0.632, 0.001)
  expect slow.heat(mechanism, 0.05).is_near(0.632, 0.001)
  expect quick.heat(mechanism, 1.02).is_near(0.368, 0.001)
  expect slow.heat(mechanism, 1.1).is_near(0.368, 0.001)
}

// The plain version starts cold, and follows the artist's frames 20 ms at a time.
test "it agrees with a filament that's stepped through time" (
  first: Bool,
  others: List<Bool>,
  warm: u8,
  cool: u8,
) {
  lit = [first] + others.first_items(20)
  made = one_bulb(Int(warm) + 1, Int(cool) + 1, lit)
  var heat = 0.0
  for tick in 0..360 {
    if tick >= 250 { expect heat_at(made, F64(tick) * 0.02).is_near(heat, 1e-6) }
    if lit[tick / 5 % lit.size] {
      heat += (1.0 - heat) * (1.0 - (-20.0 / (F64(warm) + 1.0)).exp())
    } else {
      heat *= (-20.0 / (F64(cool) + 1.0)).exp()
    }
  }
}
