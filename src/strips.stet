// Lays out the copper on one track of a drum.
import bitset { BitSet }
import ./audit
import ./design { Drum }
import ./turn

// The share of a track's pitch that its copper covers. The rest is left bare, to insulate the track
// from its neighbors.
pub const copper_share = 0.6

// A run of steps in which a circuit has power. It stops just before `end`.
pub data Strip { start: Int, end: Int }

// A piece of copper, in millimeters round the drum from its seam, where the first step begins.
pub data Span { from: F64, to: F64 }

// The strips are within the turn and in order. Two never abut, since the brush would spark and the
// bulbs would blink between them.
pub spec fn are_spaced(strips: [Strip], steps: Int) -> Bool {
  (every strip in strips { 0 <= strip.start < strip.end <= steps })
    and every i in 1..strips.size { strips[i - 1].end < strips[i].start }
}

// Spaced strips that cover a whole turn are one strip.
pub proof fn full_ring(strips: [Strip], steps: Int) {
  claim if steps > 0
      and are_spaced(strips, steps)
      and (every step in 0..steps { audit.covers(strips, step) }) {
    strips.size == 1 and strips[0].start == 0 and strips[0].end == steps
  }

  if steps <= 0 or not are_spaced(strips, steps) or not audit.covers(strips, 0) { return }

  // The step after the first strip is dark, so it has to be past the end of the turn.
  prove not audit.covers(strips, strips[0].end)
}

pub fn has_power(strips: [Strip], step: Int) -> Bool {
  claim result == any strip in strips { strip.start <= step < strip.end }

  strips.any(strip => strip.start <= step < strip.end)
}

pub fn lay_out(timing: BitSet, steps: Size) -> List<Strip> {
  // The strips cover the steps of the timing, and no others.
  claim every step in 0..steps {
    timing.has(step) == any strip in result { strip.start <= step < strip.end }
  }

  claim are_spaced(result, steps)

  var strips = List<Strip>(), at = 0
  while at < steps {
    invariant every strip in strips { 0 <= strip.start < strip.end < at and strip.end <= steps }
    invariant every step in 0..min(at, steps) {
      timing.has(step) == any strip in strips { strip.start <= step < strip.end }
    }

    end = next_dark_step(timing, at, steps)
    if end > at { strips.push(Strip { start: at, end }) }
    at = end + 1
  }

  strips
}

fn next_dark_step(timing: BitSet, from: Int, steps: Int) -> Int {
  require from <= steps
  claim from <= result <= steps and (result == steps or not timing.has(result))
  claim every step in from..result { timing.has(step) }

  var end = from
  while end < steps and timing.has(end) { end += 1 }
  end
}

// A brush conducts while any of it touches copper, so each strip is cut short by half a brush at
// both ends. But a strip that goes on across the seam runs right up to it.
pub fn copper(strips: [Strip], drum: Drum, steps: Int) -> List<Span> {
  step_length = turn.circumference(drum) / F64(steps)
  trim = F64(drum.brush) / 2.0
  seam_trim = if has_power(strips, 0) and has_power(strips, steps - 1) { 0.0 } else { trim }
  strips.map(strip => Span {
    from: F64(strip.start) * step_length + if strip.start == 0 { seam_trim } else { trim },
    to: F64(strip.end) * step_length - if strip.end == steps { seam_trim } else { trim },
  })
}
