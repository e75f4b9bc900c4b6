import random

// The plain version compares each bulb with the first of each group, a frame at a time.
fn plain_groups(bulb_count: Size, frames: [BitSet]) -> List<List<Size>> {
  var groups = List<List<Size>>()
  for bulb in 0..bulb_count {
    found = groups.find_where(group => frames.all(frame => frame.has(bulb) == frame.has(group[0])))
    if found is some(at) { groups[at].push(bulb) } else { groups.push([bulb]) }
  }

  groups
}

test "bulbs that are always lit together stay together" {
  frames = [BitSet.of([0, 2, 3]), BitSet.of([3]), BitSet.new()]
  expect same_timing(5, frames) == [[0, 2], [1, 4], [3]]
}

test "no bulb is lost or invented at the edge of a word" {
  count = each(2, 63, 64, 65, 128, 129)
  expect same_timing(count, [BitSet.of([count - 1])]).map(group => group.size) == [count - 1, 1]
}

test "it finds the plain version's groups" (extra_bulbs: u8, densities: List<u8>, seed: u64) {
  var rng = random.new(seed), frames = List<BitSet>()
  count = Int(extra_bulbs) + 1
  for density in densities {
    var frame = BitSet.new()
    for bulb in 0..count {
      if rng.below(255) < density { frame.add(bulb) }
    }

    frames.push(frame)
  }

  expect same_timing(count, frames) == plain_groups(count, frames)
}
