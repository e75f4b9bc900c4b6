// Works out everything that has to be built for a design.
import ./audit
import ./design { Design, Drum, watts_text }
import ./gears { Train }
import ./strips { Strip }
import ./supply
import ./turn
import ./wiring { Circuit, Wiring }

const ms_per_minute = 60_000

// There's a mechanism for each of the design's drums, in the same order.
pub type Plan { pub readonly show: Design, pub readonly mechanisms: List<Mechanism> }
  claim @mechanisms.size == @show.drums.size
  claim every at, drum in @show.drums { is_right(@show, drum, @mechanisms[at]) }
  claim every at, drum in @show.drums { supply.is_fed(@show, drum, @mechanisms[at]) }
  claim every at, drum in @show.drums { supply.panels_stay_lit(@show, drum, @mechanisms[at]) }
  claim supply.is_within_ratings(@show, @mechanisms)

// `feeds` has the index of each circuit's feed, or is empty if the design has none.
pub data Mechanism { steps: Size, train: Train, wiring: Wiring, feeds: List<Size> = [] }

pub data Unbuildable { message: Text }

spec fn is_right(show: Design, drum: Drum, mechanism: Mechanism) -> Bool {
  audit.keeps_the_rules(show, drum, mechanism.steps, mechanism.wiring.circuits)
    and audit.needs(show, drum, mechanism.steps, mechanism.wiring.at_least)
    and (every circuit in mechanism.wiring.circuits {
      strips.are_spaced(circuit.strips, mechanism.steps)
    })
    and mechanism.steps > 0
    and every panel in drum.panels { mechanism.steps % panel.frames.size == 0 }
}

pub fn Plan.new(take show: Design) -> Plan {
  claim if succeeds { identical(result.show, old show) }

  var mechanisms = List<Mechanism>()
  for drum in show.drums { mechanisms.push(mechanism_for(show, drum)) }
  for at, feeds in supply.share(show, mechanisms) { mechanisms[at].feeds = feeds }
  supply.check(show, mechanisms)
  Plan { show, mechanisms }
}

fn mechanism_for(show: Design, drum: Drum) -> Mechanism {
  claim if succeeds { is_right(show, drum, result) }

  refuse_heavy_bulbs(show, drum)
  steps = steps_that_fit(drum)
  wired = wiring.wire(show, drum, steps)
  if not audit.passes(show, drum, steps, wired.circuits) { panic("the wiring broke a rule") }
  train = gears.train_for(show.motor * drum.frame_time * steps, ms_per_minute)
  Mechanism { steps, train, wiring: wired }
}

fn refuse_heavy_bulbs(show: Design, drum: Drum) {
  bulb = drum.bulbs.first_where(each => show.lamps[each.lamp].load > show.limit) else return
  lamp = show.lamps[bulb.lamp]
  fail Unbuildable {
    message: "one {lamp.name} bulb takes {watts_text(lamp.load)} W, "
      + "which is over the limit of {watts_text(show.limit)} W",
  }
}

fn steps_that_fit(drum: Drum) -> Size {
  steps = turn.step_count(drum.panels) else fail Unbuildable {
    message: "the panels on drum {drum.name} take too long to end together",
  }

  needed = turn.least_diameter(drum, steps)
  if F64(drum.diameter) < needed {
    fail Unbuildable {
      message: "drum {drum.name} needs {steps.with_noun("step", "steps")} for its panels to end "
        + "together, and so a diameter of at least {needed.to_fixed(0)} mm",
    }
  }

  steps
}

// How long a step lasts with the gears that were chosen.
pub fn Mechanism.step_seconds(self, show: Design) -> F64 {
  60.0 / F64(show.motor) * @train.ratio() / F64(@steps)
}

// Whether a circuit is wired straight to the supply.
pub fn is_direct(drum: Drum, steps: Size, circuit: Circuit) -> Bool {
  // Leaving out the track never lights a bulb that the artist drew dark.
  claim if result and audit.is_powered_as_drawn(drum, steps, circuit) {
    every bulb in circuit.bulbs {
      every step in 0..steps { audit.drawing(drum, bulb, step) == true }
    }
  }

  claim if steps > 0 and strips.are_spaced(circuit.strips, steps) {
    result
      == (drum.steady is :direct and every step in 0..steps { audit.covers(circuit.strips, step) })
  }

  proof strips.full_ring(circuit.strips, steps)
  drum.steady is :direct and circuit.strips == [Strip { start: 0, end: steps }]
}

// The index of the circuit on each of the drum's tracks.
pub fn Mechanism.tracks(self, drum: Drum) -> List<Size> {
  claim every at, circuit in @wiring.circuits {
    result.has(at) == not is_direct(drum, @steps, circuit)
  }

  var tracks = List<Size>()
  for at, circuit in @wiring.circuits {
    if not is_direct(drum, @steps, circuit) { tracks.push(at) }
  }

  tracks
}

// The indexes of the drums that the template and the film show.
pub fn Plan.drums_with_tracks(self) -> List<Size> {
  var found = List<Size>()
  for at, drum in @show.drums {
    if not @mechanisms[at].tracks(drum).is_empty() { found.push(at) }
  }

  found
}

// The name of a circuit's feed, or none if the design has no feeds.
pub fn Mechanism.feed_name(self, show: Design, index: Int) -> Text? {
  if show.feeds.is_empty() { none } else { show.feeds[@feeds[index]].name }
}

// The label that the plan, the wiring list and the template all use.
pub fn circuit_name(drum: Drum, index: Int) -> Text { "{drum.name}:{index + 1}" }
