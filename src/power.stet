// Works out what a show draws from its supply, in milliwatts.
//
// Drums drift apart, so any step of one may meet any step of another. A `feed` here is an index
// into the design's feeds, or none for the whole show.
import ./audit
import ./design { Design, Drum }
import ./mechanism { Mechanism }

type Busiest { step: Int, load: Int }

// What those of a drum's first `count` circuits that are on the feed draw in one step.
spec fn drum_draw(
  show: Design,
  drum: Drum,
  mechanism: Mechanism,
  feed: Int?,
  step: Int,
  count: Int,
) -> Int {
  claim if feed is some(one) and (every each in mechanism.feeds { each != one }) { result == 0 }

  circuit = mechanism.wiring.circuits.get(count - 1) else return 0
  is_counted = feed is none or (mechanism.feeds.get(count - 1) is some(own) and feed == Int(own))
  load = circuit.bulbs.sum(bulb => audit.rating(show, drum, bulb))
  drum_draw(show, drum, mechanism, feed, step, count - 1)
    + if is_counted and audit.covers(circuit.strips, step) { load } else { 0 }
}

// A position has a step for each drum.
spec fn is_position(mechanisms: [Mechanism], position: [Int]) -> Bool {
  position.size == mechanisms.size
    and every at, step in position { 0 <= step < mechanisms[at].steps }
}

spec fn draw(show: Design, mechanisms: [Mechanism], feed: Int?, position: [Int]) -> Int {
  step = position.last() else return 0
  at = position.size - 1
  drum = show.drums.get(at) else return 0
  mechanism = mechanisms.get(at) else return 0
  draw(show, mechanisms, feed, position[..at])
    + drum_draw(show, drum, mechanism, feed, step, mechanism.wiring.circuits.size)
}

pub spec fn never_exceeds(show: Design, mechanisms: [Mechanism], feed: Int?, most: Int) -> Bool {
  every position: List<Int> {
    if is_position(mechanisms, position) { draw(show, mechanisms, feed, position) <= most }
  }
}

pub fn peak(show: Design, mechanisms: [Mechanism], feed: Int?) -> Int {
  claim never_exceeds(show, mechanisms, feed, result)
  claim any position: List<Int> {
    is_position(mechanisms, position) and draw(show, mechanisms, feed, position) == result
  }

  var total = 0
  spec var busiest: List<Int> = []
  for at, mechanism in mechanisms {
    invariant draw(show, mechanisms, feed, busiest) == total
    invariant every position: List<Int> {
      if is_position(mechanisms[..at], position) { draw(show, mechanisms, feed, position) <= total }
    }

    found = busiest_step(show, show.drums[at], mechanism, feed)
    total += found.load
    spec busiest += [found.step]
  }

  total
}

pub fn connected(show: Design) -> Int {
  show.drums.sum(drum => drum.bulbs.sum(bulb => Int(show.lamps[bulb.lamp].load)))
}

// Each drum's mean is rounded by itself.
pub fn average(show: Design, mechanisms: [Mechanism]) -> Int {
  var total = 0
  for at, mechanism in mechanisms {
    per_turn = draw_by_step(show, show.drums[at], mechanism, none).sum(load => i128(load))
    total += Int(per_turn.div_round(mechanism.steps, :half_up) else panic("a turn has a step"))
  }

  total
}

fn busiest_step(show: Design, drum: Drum, mechanism: Mechanism, feed: Int?) -> Busiest {
  require mechanism.steps > 0

  spec count = mechanism.wiring.circuits.size
  claim 0 <= result.step < mechanism.steps
  claim result.load == drum_draw(show, drum, mechanism, feed, result.step, count)
  claim every step in 0..mechanism.steps {
    drum_draw(show, drum, mechanism, feed, step, count) <= result.load
  }

  // With many feeds and many drums, most pairs have no circuit in common.
  if feed is some(one) and mechanism.feeds.all(each => each != one) {
    return Busiest { step: 0, load: 0 }
  }

  draws = draw_by_step(show, drum, mechanism, feed)
  step = draws.find_max_by(load => load) else panic("a turn has a step")
  Busiest { step, load: draws[step] }
}

fn draw_by_step(show: Design, drum: Drum, mechanism: Mechanism, feed: Int?) -> List<Int> {
  claim result.size == mechanism.steps and every step, load in result {
    load == drum_draw(show, drum, mechanism, feed, step, mechanism.wiring.circuits.size)
  }

  var draws = List.filled(mechanism.steps, 0)
  for index, circuit in mechanism.wiring.circuits {
    if feed is some(one) and mechanism.feeds[index] != one { continue }
    power = audit.power_by_step(circuit.strips, mechanism.steps)
    add_where(edit draws, power, audit.load_of(show, drum, circuit))
  }

  draws
}

fn add_where(edit draws: [Int], power: [Bool], load: Int) {
  require power.size == draws.size
  claim every step, is_on in power {
    draws[step] == (old draws)[step] + if is_on { load } else { 0 }
  }

  for step, is_on in power {
    draws[step] += if is_on { load } else { 0 }
  }
}
