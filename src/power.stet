// Works out what a show draws from its supply, in milliwatts.
//
// Drums drift apart, so any step of one may meet any step of another.
import ./audit
import ./design { Design, Drum }
import ./plan { Mechanism }

// What the first `count` of a drum's circuits draw in one step.
spec fn drum_draw(show: Design, drum: Drum, mechanism: Mechanism, step: Int, count: Int) -> Int {
  circuit = mechanism.wiring.circuits.get(count - 1) else return 0
  load = circuit.bulbs.sum(bulb => audit.rating(show, drum, bulb))
  drum_draw(show, drum, mechanism, step, count - 1)
    + if audit.covers(circuit.strips, step) { load } else { 0 }
}

// A position has a step for each drum.
pub spec fn is_position(mechanisms: [Mechanism], position: [Int]) -> Bool {
  position.size == mechanisms.size
    and every at, step in position { 0 <= step < mechanisms[at].steps }
}

pub spec fn draw(show: Design, mechanisms: [Mechanism], position: [Int]) -> Int {
  step = position.last() else return 0
  at = position.size - 1
  drum = show.drums.get(at) else return 0
  mechanism = mechanisms.get(at) else return 0
  draw(show, mechanisms, position[..at])
    + drum_draw(show, drum, mechanism, step, mechanism.wiring.circuits.size)
}

pub fn peak(show: Design, mechanisms: [Mechanism]) -> Int {
  claim every position: List<Int> {
    if is_position(mechanisms, position) { draw(show, mechanisms, position) <= result }
  }

  claim any position: List<Int> {
    is_position(mechanisms, position) and draw(show, mechanisms, position) == result
  }

  var total = 0
  spec var busiest: List<Int> = []
  for at, mechanism in mechanisms {
    invariant is_position(mechanisms[..at], busiest) and draw(show, mechanisms, busiest) == total
    invariant every position: List<Int> {
      if is_position(mechanisms[..at], position) { draw(show, mechanisms, position) <= total }
    }

    draws = draw_by_step(show, show.drums[at], mechanism)
    step = draws.find_max_by(load => load) else panic("a turn has a step")
    total += draws[step]
    spec busiest += [step]
  }

  total
}

pub fn connected(show: Design) -> Int {
  show.drums.sum(drum => drum.bulbs.sum(bulb => Int(show.lamps[bulb.lamp].load)))
}

// Each drum's mean is rounded by itself.
pub fn average(show: Design, mechanisms: [Mechanism]) -> Int {
  var total = 0
  for at, mechanism in mechanisms {
    per_turn = draw_by_step(show, show.drums[at], mechanism).sum(load => i128(load))
    total += Int(per_turn.div_round(mechanism.steps, :half_up) else panic("a turn has a step"))
  }

  total
}

fn draw_by_step(show: Design, drum: Drum, mechanism: Mechanism) -> List<Int> {
  claim result.size == mechanism.steps and every step, load in result {
    load == drum_draw(show, drum, mechanism, step, mechanism.wiring.circuits.size)
  }

  var draws = List.filled(mechanism.steps, 0)
  for index, circuit in mechanism.wiring.circuits {
    invariant every step, load in draws { load == drum_draw(show, drum, mechanism, step, index) }

    power = audit.power_by_step(circuit.strips, mechanism.steps)
    add_where(edit draws, power, audit.load_of(show, drum, circuit))
  }

  draws
}

fn add_where(edit draws: [Int], power: [Bool], load: Int) {
  require power.size == draws.size
  claim every step, is_on in power {
    draws[step] == (old draws)[step] + if is_on { load } else { 0 }
  }

  for step, is_on in power {
    draws[step] += if is_on { load } else { 0 }
  }
}
