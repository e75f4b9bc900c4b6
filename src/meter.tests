import random
import ./load_helpers { plain_peak, random_load }

test "a meter agrees with adding up every step, as circuits come and go" (seed: u64) {
  var rng = random.new(seed), meter = Meter(7), carried = List<Load>()
  for _ in 0..30 {
    joining = if rng.below(4) == 0 { no_load } else { random_load(edit rng) }
    at = rng.below(2 * carried.size + 1)
    leaving = if at < carried.size { carried.remove(at) } else { no_load }
    carried.push(joining)
    expected = Fullness { peak: plain_peak(carried), rating: 7 }
    expect meter.after(leaving, joining) == expected
    meter.remove(leaving)
    meter.add(joining)
    expect meter.fullness == expected
  }
}

test "fullness is compared exactly, and the earliest of equals is the fullest" {
  (half, also_half) = (Fullness { peak: 1, rating: 2 }, Fullness { peak: 3, rating: 6 })
  expect fullest([Fullness { peak: 4, rating: 9 }, half, also_half]) == 1
  huge = Fullness { peak: 1 << 60, rating: 1_000_000_000 }
  expect fullest([huge, Fullness { ..huge, peak: huge.peak + 1 }]) == 1
}
