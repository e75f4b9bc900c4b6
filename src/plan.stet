// Works out everything that has to be built for a design.
import ./audit
import ./design { Design, Drum, Unbuildable, watts_text }
import ./gears
import ./mechanism { Mechanism, circuit_name }
import ./sharing { Sharing }
import ./strips
import ./supply
import ./turn
import ./wiring

const ms_per_minute = 60_000

// There's a mechanism for each of the design's drums, in the same order.
pub type Plan {
  pub readonly show: Design,
  pub readonly mechanisms: List<Mechanism>,
  pub readonly sharing: Sharing?,
}
  claim @mechanisms.size == @show.drums.size
  claim every at, drum in @show.drums { is_right(@show, drum, @mechanisms[at]) }
  claim (@sharing is none) == (@show.feeds.size == 0)
  claim if @sharing is some(feeds) { feeds.size == @show.drums.size }
  claim if @sharing is some(feeds) {
    every at, drum in @show.drums { supply.is_fed(@show, drum, @mechanisms[at], feeds[at]) }
  }

  claim if @sharing is some(feeds) {
    every at, drum in @show.drums {
      supply.panels_stay_lit(@show, drum, @mechanisms[at], feeds[at])
    }
  }

  claim if @sharing is some(feeds) { supply.is_within_ratings(@show, @mechanisms, feeds) }

// What the summary, the wiring list and the template all say of a circuit. It has no feed if the
// design has none.
pub data Label { name: Text, watts: Text, feed: Str? }

spec fn is_right(show: Design, drum: Drum, mechanism: Mechanism) -> Bool {
  audit.keeps_the_rules(show, drum, mechanism.steps, mechanism.wiring.circuits)
    and audit.needs(show, drum, mechanism.steps, mechanism.wiring.at_least)
    and (every circuit in mechanism.wiring.circuits {
      strips.are_spaced(circuit.strips, mechanism.steps)
    })
    and mechanism.steps > 0
    and every panel in drum.panels { mechanism.steps % panel.frames.size == 0 }
}

pub fn Plan.new(take show: Design) -> Plan {
  claim if succeeds { identical(result.show, old show) }

  var mechanisms = List<Mechanism>()
  for drum in show.drums { mechanisms.push(mechanism_for(show, drum)) }
  if show.feeds.is_empty() { return Plan { show, mechanisms, sharing: none } }
  sharing = supply.share(show, mechanisms)
  supply.check(show, mechanisms, sharing)
  Plan { show, mechanisms, sharing }
}

fn mechanism_for(show: Design, drum: Drum) -> Mechanism {
  claim if succeeds { is_right(show, drum, result) }

  refuse_heavy_bulbs(show, drum)
  steps = steps_that_fit(drum)
  wired = wiring.wire(show, drum, steps)
  if not audit.passes(show, drum, steps, wired.circuits) { panic("the wiring broke a rule") }
  train = gears.train_for(show.motor * drum.frame_time * steps, ms_per_minute)
  Mechanism { steps, train, wiring: wired }
}

fn refuse_heavy_bulbs(show: Design, drum: Drum) {
  bulb = drum.bulbs.first_where(each => show.lamps[each.lamp].load > show.limit) else return
  lamp = show.lamps[bulb.lamp]
  fail Unbuildable {
    message: "one {lamp.name} bulb takes {watts_text(lamp.load)} W, "
      + "which is over the limit of {watts_text(show.limit)} W",
  }
}

fn steps_that_fit(drum: Drum) -> Size {
  steps = turn.step_count(drum.panels) else fail Unbuildable {
    message: "the panels on drum {drum.name} take too long to end together",
  }

  needed = turn.least_diameter(drum, steps)
  if F64(drum.diameter) < needed {
    fail Unbuildable {
      message: "drum {drum.name} needs {steps.with_noun("step", "steps")} for its panels to end "
        + "together, and so a diameter of at least {needed.to_fixed(0)} mm",
    }
  }

  steps
}

// The indexes of the drums that the template and the film show.
pub fn Plan.drums_with_tracks(self) -> List<Size> {
  var found = List<Size>()
  for at, drum in @show.drums {
    if not @mechanisms[at].tracks(drum).is_empty() { found.push(at) }
  }

  found
}

// `at` is the drum's index, and `index` is the circuit's on that drum.
pub fn Plan.label(self, at: Size, index: Size) -> Label {
  drum = @show.drums[at]
  Label {
    name: circuit_name(drum, index),
    watts: watts_text(audit.load_of(@show, drum, @mechanisms[at].wiring.circuits[index])),
    feed: if @sharing is some(feeds) { @show.feeds[feeds[at][index]].name[..] } else { none },
  }
}
