// Works out what a show draws from its supply, in milliwatts.
//
// Drums drift apart, so any step of one may meet any step of another.
import ./audit
import ./design { Design }
import ./mechanism { Mechanism }
import ./sharing { Sharing }

// Which circuits count: all of them, or those that a sharing puts on one feed.
pub type Scope = whole_show | feed(index: Int, sharing: read Sharing)

type Busiest { step: Int, load: Int }

spec fn is_counted(scope: Scope, at: Int, circuit: Int) -> Bool {
  :feed(index, sharing) = scope else return true
  sharing.get(at) is some(feeds) and feeds.get(circuit) is some(own) and own == index
}

// What those of a drum's first `count` circuits that are in the scope draw in one step. Here and
// below, `at` is the drum's index.
spec fn drum_draw(
  show: Design,
  at: Int,
  mechanism: Mechanism,
  scope: Scope,
  step: Int,
  count: Int,
) -> Int {
  claim if every circuit in 0..count { not is_counted(scope, at, circuit) } { result == 0 }

  drum = show.drums.get(at) else return 0
  circuit = mechanism.wiring.circuits.get(count - 1) else return 0
  load = circuit.bulbs.sum(bulb => audit.rating(show, drum, bulb))
  drum_draw(show, at, mechanism, scope, step, count - 1)
    + if is_counted(scope, at, count - 1) and audit.covers(circuit.strips, step) { load } else { 0 }
}

// A position has a step for each drum.
spec fn is_position(mechanisms: [Mechanism], position: [Int]) -> Bool {
  position.size == mechanisms.size
    and every at, step in position { 0 <= step < mechanisms[at].steps }
}

spec fn draw(show: Design, mechanisms: [Mechanism], scope: Scope, position: [Int]) -> Int {
  step = position.last() else return 0
  at = position.size - 1
  mechanism = mechanisms.get(at) else return 0
  draw(show, mechanisms, scope, position[..at])
    + drum_draw(show, at, mechanism, scope, step, mechanism.wiring.circuits.size)
}

pub spec fn never_exceeds(show: Design, mechanisms: [Mechanism], scope: Scope, most: Int) -> Bool {
  every position: List<Int> {
    if is_position(mechanisms, position) { draw(show, mechanisms, scope, position) <= most }
  }
}

pub fn peak(show: Design, mechanisms: [Mechanism], scope: Scope) -> Int {
  claim never_exceeds(show, mechanisms, scope, result)
  claim any position: List<Int> {
    is_position(mechanisms, position) and draw(show, mechanisms, scope, position) == result
  }

  var total = 0
  spec var busiest: List<Int> = []
  for at, mechanism in mechanisms {
    invariant draw(show, mechanisms, scope, busiest) == total
    invariant every position: List<Int> {
      if is_position(mechanisms[..at], position) {
        draw(show, mechanisms, scope, position) <= total
      }
    }

    found = busiest_step(show, at, mechanism, scope)
    total += found.load
    spec busiest += [found.step]
  }

  total
}

pub fn connected(show: Design) -> Int {
  show.drums.sum(drum => drum.bulbs.sum(bulb => Int(show.lamps[bulb.lamp].load)))
}

// Each drum's mean is rounded by itself.
pub fn average(show: Design, mechanisms: [Mechanism]) -> Int {
  var total = 0
  for at, mechanism in mechanisms {
    per_turn = draw_by_step(show, at, mechanism, :whole_show).sum(load => i128(load))
    total += Int(per_turn.div_round(mechanism.steps, :half_up) else panic("a turn has a step"))
  }

  total
}

fn busiest_step(show: Design, at: Size, mechanism: Mechanism, scope: Scope) -> Busiest {
  require mechanism.steps > 0

  spec count = mechanism.wiring.circuits.size
  claim 0 <= result.step < mechanism.steps
  claim result.load == drum_draw(show, at, mechanism, scope, result.step, count)
  claim every step in 0..mechanism.steps {
    drum_draw(show, at, mechanism, scope, step, count) <= result.load
  }

  // With many feeds and many drums, most pairs have no circuit in common.
  if scope is :feed(feed, sharing) and sharing[at].all(own => own != feed) {
    return Busiest { step: 0, load: 0 }
  }

  draws = draw_by_step(show, at, mechanism, scope)
  step = draws.find_max_by(load => load) else panic("a turn has a step")
  Busiest { step, load: draws[step] }
}

fn draw_by_step(show: Design, at: Size, mechanism: Mechanism, scope: Scope) -> List<Int> {
  claim result.size == mechanism.steps and every step, load in result {
    load == drum_draw(show, at, mechanism, scope, step, mechanism.wiring.circuits.size)
  }

  drum = show.drums[at]
  var draws = List.filled(mechanism.steps, 0)
  for index, circuit in mechanism.wiring.circuits {
    if scope is :feed(feed, sharing) and sharing[at][index] != feed { continue }
    power = audit.power_by_step(circuit.strips, mechanism.steps)
    add_where(edit draws, power, audit.load_of(show, drum, circuit))
  }

  draws
}

fn add_where(edit draws: [Int], power: [Bool], load: Int) {
  require power.size == draws.size
  claim every step, is_on in power {
    draws[step] == (old draws)[step] + if is_on { load } else { 0 }
  }

  for step, is_on in power {
    draws[step] += if is_on { load } else { 0 }
  }
}
