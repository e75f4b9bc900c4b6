import bitset { BitSet }

type FrameCount = Int where 1 <= it <= 10

fn panels_of(frame_counts: [Int]) -> List<Panel> {
  frame_counts.map(count => {
    Panel { name: "p", first_bulb: 0, bulb_count: 1, frames: List.filled(count, BitSet.new()) }
  })
}

test "a turn ends at the first moment that all the panels end" (counts: List<FrameCount>) {
  var expected = 1
  while counts.any(count => expected % count != 0) { expected += 1 }
  expect step_count(panels_of(counts.map(count => Int(count)))) == expected
}

test "a turn that's too long to count is refused" {
  primes = [2, 3, 5, 7, 11, 13, 17, 19, 23, 29, 31, 37, 41, 43, 47, 53]
  expect step_count(panels_of(primes[..15])) == 614_889_782_588_491_410
  expect step_count(panels_of(primes)) is none
}

test "each step has room for the brush and a millimeter of copper" {
  drum = Drum { name: "d", frame_time: 100, diameter: 100, brush: 3, pitch: 10 }
  expect least_diameter(drum, 78) == 100.0 and least_diameter(drum, 79) == 101.0
}
