// Divides a drum's turn into steps, one for each frame that it plays.
import math { pi }
import ./design { Drum, Panel }

// The shortest piece of copper that a template may ask for, in millimeters.
const shortest_strip = 1

// Returns the fewest steps in which every panel plays a whole number of times, or none if that's
// too many to count.
pub fn step_count(panels: [Panel]) -> Int? {
  claim if result is some(steps) {
    steps > 0 and every panel in panels { steps % panel.frames.size == 0 }
  }

  var steps = 1
  for panel in panels { steps = try common_multiple(steps, panel.frames.size) }

  steps
}

fn common_multiple(a: Int, b: Int) -> Int? {
  require a > 0, b > 0
  claim if result is some(multiple) { multiple > 0 and multiple % a == 0 and multiple % b == 0 }

  a.checked_mul(b / a.gcd(b))
}

// The frame that a panel shows at one of its drum's steps.
spec fn frame_at(panel: Panel, step: Int) -> Int { step % panel.frames.size }

// However long a drum runs, each of its panels plays its frames in order, with no jump where the
// drum comes round. At the end of every turn, all of them are back at their first frames.
pub proof fn panels_stay_in_step(panels: [Panel], elapsed: Size) {
  claim if step_count(panels) is some(steps) {
    every panel in panels {
      frame_at(panel, elapsed % steps) == elapsed % panel.frames.size
        and frame_at(panel, steps - 1) == panel.frames.size - 1
    }
  }
}

pub fn circumference(drum: Drum) -> F64 { pi * F64(drum.diameter) }

// A step has to be longer than the brush, or no strip could light a bulb for just one frame.
pub fn least_diameter(drum: Drum, steps: Int) -> F64 {
  (F64(steps) * F64(drum.brush + shortest_strip) / pi).ceil()
}
