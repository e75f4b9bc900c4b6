// What has to be built for one drum: its gears, its circuits and their tracks.
import ./audit
import ./design { Design, Drum }
import ./gears { Train }
import ./strips { Strip }
import ./wiring { Circuit, Wiring }

pub data Mechanism { steps: Size, train: Train, wiring: Wiring }

// How long a step lasts with the gears that were chosen.
pub fn Mechanism.step_seconds(self, show: Design) -> F64 {
  60.0 / F64(show.motor) * @train.ratio() / F64(@steps)
}

// Whether a circuit is wired straight to the supply.
pub fn is_direct(drum: Drum, steps: Size, circuit: Circuit) -> Bool {
  // Leaving out the track never lights a bulb that the artist drew dark.
  claim if result and audit.is_powered_as_drawn(drum, steps, circuit) {
    every bulb in circuit.bulbs {
      every step in 0..steps { audit.drawing(drum, bulb, step) == true }
    }
  }

  claim if steps > 0 and strips.are_spaced(circuit.strips, steps) {
    result
      == (drum.steady is :direct and every step in 0..steps { audit.covers(circuit.strips, step) })
  }

  proof strips.full_ring(circuit.strips, steps)
  drum.steady is :direct and circuit.strips == [Strip { start: 0, end: steps }]
}

// The index of the circuit on each of the drum's tracks.
pub fn Mechanism.tracks(self, drum: Drum) -> List<Size> {
  claim every at, circuit in @wiring.circuits {
    result.has(at) == not is_direct(drum, @steps, circuit)
  }

  var tracks = List<Size>()
  for at, circuit in @wiring.circuits {
    if not is_direct(drum, @steps, circuit) { tracks.push(at) }
  }

  tracks
}

// The name that every output and message uses.
pub fn circuit_name(drum: Drum, index: Int) -> Text { "{drum.name}:{index + 1}" }
