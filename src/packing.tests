import random

// The plain version tries each bulb in each circuit.
fn can_place(bulbs: [Int], edit rooms: [Int]) -> Bool {
  bulb = bulbs.first() else return true
  for at in 0..rooms.size {
    if rooms[at] < bulb or rooms[..at].has(rooms[at]) { continue }
    rooms[at] -= bulb
    if can_place(bulbs[1..], edit rooms) { return true }
    rooms[at] += bulb
  }

  false
}

fn plain_fewest(problem: Problem, counts: Counts) -> Int {
  var bulbs = List<Int>(), rooms = List<Int>()
  for kind, count in counts { bulbs.grow_by(count, problem.loads[kind]) }
  while not can_place(bulbs, edit rooms) { rooms.push(problem.limit) }
  rooms.size
}

fn is_sound(problem: Problem, counts: Counts, packing: Packing) -> Bool {
  var placed = List.filled(counts.size, 0)
  for circuit in packing.circuits {
    var load = 0
    for kind, count in circuit {
      placed[kind] += count
      load += count * problem.loads[kind]
    }

    if load > problem.limit or circuit.any(count => count < 0) { return false }
  }

  placed == counts
}

test "bulbs of one load fill each circuit to the limit" {
  problem = Problem { limit: 100, loads: [25] }
  expect problem.pack([8]) == Packing { circuits: [[4], [4]], at_least: 2 }
  expect problem.pack([9]) == Packing { circuits: [[4], [4], [1]], at_least: 3 }
}

test "the search saves the circuits that a greedy split wastes" {
  problem = Problem { limit: 100, loads: [40, 30] }
  expect problem.greedy([600, 1200]).size == 700
  expect problem.pack([600, 1200]) == Packing { circuits: List.filled(600, [1, 2]), at_least: 600 }
}

test "the lower bound sees that some bulbs can't share a circuit" {
  expect Problem { limit: 150, loads: [100, 60, 5] }.lower_bound([153, 174, 60]) == 153 + 87
}

test "the search can show that the lower bound is out of reach" {
  problem = Problem { limit: 10, loads: [4, 3] }
  expect problem.lower_bound([5, 3]) == 3 and problem.pack([5, 3]).at_least == 4
}

test "a search that gives up doesn't call its split the best" {
  packing = Problem { limit: 100, loads: [40, 30] }.pack_by_search([2, 4], 0)
  expect packing.circuits.size == 3 and packing.at_least == 2
}

test "loads that are too finely graded to price keep the search's split" {
  problem = Problem { limit: 1_000_000_000, loads: [399_999_999, 300_000_000] }
  packing = problem.pack([2, 4], effort: 0)
  expect packing.circuits.size == 3 and packing.at_least == 2
}

test "circuits are held back from the mix if the bulbs left over don't share well" {
  problem = Problem { limit: 150, loads: [100, 60, 40, 25, 15] }
  counts: Counts = [761, 1168, 848, 1227, 844]
  priced = problem.price(counts) else panic("the loads are coarse")
  expect problem.round_down(priced.batches, 0, counts, usual_effort).size == 1523
  expect problem.pack(counts).circuits.size == 1522
}

test "a large group gets no circuit that it could do without" {
  // 22 circuits of 4 x 25 W and 2 x 5 W, 45 of 2 x 25 W and 4 x 15 W, and 9 of 3 x 25 W and 5 x 7 W
  // are all full, and 3 more take the rest.
  packing = Problem { limit: 110, loads: [25, 15, 7, 5] }.pack([209, 180, 48, 79])
  expect packing.circuits.size == 79 and packing.at_least == 79
}

test "a large group isn't said to have a saving that's out of reach" {
  // If a 7 W bulb is worth 5 and a 3 W bulb 2, no circuit is worth more than 42. These come to
  // 7,381, which is more than 175 circuits could take.
  packing = Problem { limit: 60, loads: [7, 3] }.pack([1267, 523])
  expect packing.circuits.size == 176 and packing.at_least == 176
}

test "it needs as few circuits as the plain version" (seed: u64, effort: u8) {
  var rng = random.new(seed), loads = List<Milliwatts>(), counts = List<Int>(), load = 18
  for _ in 0..1 + rng.below(4) {
    load -= 1 + rng.below(4)
    loads.push(load)
    counts.push(rng.below(5))
  }

  problem = Problem { limit: 20 + rng.below(25), loads }
  fewest = plain_fewest(problem, counts)
  packing = problem.pack(counts)
  expect is_sound(problem, counts, packing)
  expect packing.circuits.size == fewest and packing.at_least == fewest

  hurried = problem.pack(counts, effort)
  expect is_sound(problem, counts, hurried) and hurried.at_least <= fewest
}

// This version is exact too, and reaches larger groups. It puts the bulbs on one at a time, in
// every order. For each set of bulbs, it keeps the fewest circuits and then the least load on the
// last.
fn fewest_by_table(problem: Problem, counts: Counts) -> Int {
  var strides: List<Int> = [1]
  for kind, count in counts { strides.push(strides[kind] * (count + 1)) }
  var best: List<(Int, Int)> = [(0, problem.limit)]
  for set in 1..strides[counts.size] {
    var least = (Int.max_value(), 0)
    for kind, load in problem.loads {
      if set % strides[kind + 1] < strides[kind] { continue }
      (circuits, last) = best[set - strides[kind]]
      next = if last + load <= problem.limit {
        (circuits, last + load)
      } else {
        (circuits + 1, Int(load))
      }

      if next < least { least = next }
    }

    best.push(least)
  }

  best[best.size - 1].0
}

// The proofs would allow a bound of 0, or a search that always gave up.
test "it finds the fewest circuits, and says so, for groups of up to 200 bulbs" (seed: u64) {
  (kinds, most) = each((2, 100), (3, 20), (4, 9), (6, 3))
  var rng = random.new(seed), loads = List<Milliwatts>(), load = 70
  for _ in 0..kinds {
    load -= 1 + rng.below(66 / kinds)
    loads.push(load)
  }

  problem = Problem { limit: 70 + rng.below(130), loads }
  counts = List.filled_by(kinds, _ => Int(rng.below(most + 1)))
  (packing, fewest) = (problem.pack(counts), fewest_by_table(problem, counts))
  expect packing.circuits.size == fewest and packing.at_least == fewest
}

// Bulbs and limits that a shop would sell, with anything from one bulb of a kind to thousands.
fn ordinary_group(seed: u64) -> (Problem, Counts) {
  var rng = random.new(seed), loads: List<Milliwatts> = [5, 7, 9, 11, 15, 18, 25, 40, 60, 75, 100]
  rng.shuffle(edit loads)
  loads.truncate(2 + rng.below(5))
  counts = List.filled_by(loads.size, _ => 1 + rng.below([10, 300, 3000][rng.below(3)]))
  (Problem { limit: 100 + 10 * rng.below(41), loads: loads.sorted().reversed() }, counts)
}

// No model reaches groups of this size, but the bound is proved, so a split that meets it is best.
test "an ordinary group of any size gets the fewest circuits, and says so" {
  (problem, counts) = ordinary_group(u64(each(0..60)))
  packing = problem.pack(counts)
  expect is_sound(problem, counts, packing) and packing.circuits.size == packing.at_least
}

// A rare group can't meet the bound at all, but none is known that needs two more circuits.
test "no ordinary group is more than one circuit above its bound" (seed: u64) {
  (problem, counts) = ordinary_group(seed)
  packing = problem.pack(counts)
  expect packing.circuits.size - packing.at_least <= 1
}
