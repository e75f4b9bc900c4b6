// Runs a drum and its bulbs together. This follows the gears and the strips, and never looks at the
// artist's frames, so a preview shows what would really be built. A direct circuit glows just as if
// it had a full ring.
//
// A filament's heat goes from 0 to 1. It closes in on 1 exponentially while its brush is on copper,
// and on 0 otherwise. That has an exact solution, so any moment can be worked out by itself, and no
// error builds up. The drums are taken to have been running for a long time before time 0.
import ./design { Design, Drum, Lamp }
import ./mechanism { Mechanism }
import ./strips { Strip }

// All the bulbs of one lamp on one circuit glow alike. The rates are per step of the drum.
pub type Filament {
  pub readonly circuit: Size,
  pub readonly lamp: Size,
  pub readonly bulbs: List<Size>,
  rates: Rates,
  heat_at_strips: List<F64>,
}

type Rates { warming: F64, cooling: F64 }

pub fn filaments(show: Design, drum: Drum, mechanism: Mechanism) -> List<Filament> {
  var found = List<Filament>()
  for index, circuit in mechanism.wiring.circuits {
    for lamp, bulbs in circuit.bulbs.group_by(bulb => drum.bulbs[bulb].lamp) {
      rates = Rates(show.lamps[lamp], mechanism.step_seconds(show))
      heat_at_strips = rates.settle(circuit.strips, mechanism.steps)
      found.push(Filament { circuit: index, lamp, bulbs, rates, heat_at_strips })
    }
  }

  found
}

// How far the drum is into its turn, in steps.
pub fn position(show: Design, mechanism: Mechanism, seconds: F64) -> F64 {
  (seconds / mechanism.step_seconds(show)).floor_mod(F64(mechanism.steps))
}

pub fn Filament.heat(self, mechanism: Mechanism, at: F64) -> F64 {
  track = mechanism.wiring.circuits[@circuit].strips
  if track.is_empty() { return 0.0 }

  // Before this turn's first strip, the latest one is the last of the turn before.
  begun = track.partition_point(strip => F64(strip.start) <= at)
  (latest, now) = if begun > 0 {
    (begun - 1, at)
  } else {
    (track.size - 1, at + F64(mechanism.steps))
  }

  @rates.follow(@heat_at_strips[latest], track[latest], now)
}

fn Rates.new(lamp: Lamp, step_seconds: F64) -> Rates {
  step_ms = 1000.0 * step_seconds
  Rates { warming: step_ms / F64(lamp.warm), cooling: step_ms / F64(lamp.cool) }
}

// Given the heat at the start of a strip, returns it at a position on that strip or after it.
fn Rates.follow(self, heat: F64, strip: Strip, until: F64) -> F64 {
  power_ends = min(until, F64(strip.end))
  peak = 1.0 - (1.0 - heat) * (-@warming * (power_ends - F64(strip.start))).exp()
  peak * (-@cooling * (until - power_ends)).exp()
}

// Returns the heat at the start of each strip, and then at the first one's a turn later.
fn Rates.one_turn(self, heat: F64, track: [Strip], steps: Size) -> List<F64> {
  var heats: List<F64> = [heat]
  for at, strip in track {
    next_start = if at + 1 < track.size { track[at + 1].start } else { track[0].start + steps }
    heats.push(@follow(heats[at], strip, F64(next_start)))
  }

  heats
}

// A turn takes a heat of h to from_cold + kept * h, so the heat that repeats is found by dividing.
fn Rates.settle(self, track: [Strip], steps: Size) -> List<F64> {
  from_cold = @one_turn(0.0, track, steps)[track.size]
  lit_steps = track.sum(strip => strip.end - strip.start)
  kept = (-@warming * F64(lit_steps) - @cooling * F64(steps - lit_steps)).exp()
  @one_turn(from_cold / (1.0 - kept), track, steps)
}
