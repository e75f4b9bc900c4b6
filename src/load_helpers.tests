// Helpers for the tests of the meter and the sharing: random circuits on three drums of five steps,
// and a plain model of their peak.
import bitset { BitSet }
import random
import ./meter { Load }

// The weights are few, so that ties are common.
pub fn random_load(edit rng: random.Rng) -> Load {
  timing = BitSet.of_words([u64(rng.below(32))])
  Load { drum: rng.below(3), milliwatts: 1 + rng.below(6), timing }
}

// Drums drift apart, so the peak is the sum of each drum's busiest step.
pub fn plain_peak(loads: [Load]) -> Int {
  var draws = [[0; 5]; 3]
  for load in loads {
    for step in load.timing.iter() { draws[load.drum][step] += load.milliwatts }
  }

  draws.sum(drum => drum.max() else panic("a drum has steps"))
}
