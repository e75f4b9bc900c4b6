// Why no split has fewer circuits than a round of pricing says.
//
// The prices are weights in the sense of bound_proof.stet, and the table of worths gives a
// capacity.
part of packing

// Adding a bulb to what fits in a smaller space never beats a space's worth.
spec fn are_worths(worths: [Int], sizes: [Int], prices: [Int]) -> Bool {
  every space, worth in worths {
    worth >= 0 and every kind, size in sizes {
      if size <= space {
        worth >= count_at(worths, space - size) + count_at(prices, kind)
      }
    }
  }
}

proof fn price_bound_holds(
  problem: Problem,
  bulbs: [Int],
  unit: Int,
  sizes: [Int],
  prices: [Int],
  worths: [Int],
  bound: Int,
) {
  require problem.is_counts(bulbs), unit > 0, sizes.size == bulbs.size, prices.size == bulbs.size
  require every kind, size in sizes { size > 0 and size * unit <= problem.loads[kind] }
  require every price in prices { price >= 0 }
  require worths.size == problem.limit / unit + 1, are_worths(worths, sizes, prices)

  spec capacity = max(worths[worths.size - 1], 1)

  require (bound - 1) * capacity < weigh(prices, bulbs, bulbs.size)

  claim problem.needs(bulbs, bound)

  prove every circuit: Counts {
    if problem.fits(circuit) { is_within([], prices, capacity, circuit, bulbs.size) }
  } by {
    takes_its_space(problem.loads, sizes, unit, circuit, bulbs.size)
    is_worth_no_more(worths, sizes, prices, circuit, bulbs.size, worths.size - 1)
    weighs_nothing(circuit, bulbs.size)
  }

  by_weight(problem, bulbs, [], prices, capacity, bulbs.size, bound)
}

proof fn weighs_nothing(counts: [Int], kinds: Int) {
  claim weigh([], counts, kinds) == 0

  if kinds > 0 { weighs_nothing(counts, kinds - 1) }
}

proof fn takes_its_space(loads: [Int], sizes: [Int], unit: Int, circuit: [Int], kinds: Int) {
  require kinds <= sizes.size, sizes.size == loads.size, every count in circuit { count >= 0 }
  require every kind, size in sizes { size * unit <= loads[kind] }
  claim weigh(sizes, circuit, kinds) * unit <= weigh(loads, circuit, kinds)

  if kinds > 0 { takes_its_space(loads, sizes, unit, circuit, kinds - 1) }
}

// Takes the bulbs off the circuit one at a time, the last kind first.
proof fn is_worth_no_more(
  worths: [Int],
  sizes: [Int],
  prices: [Int],
  circuit: [Int],
  kinds: Int,
  space: Int,
) {
  require are_worths(worths, sizes, prices), every size in sizes { size > 0 }
  require 0 <= kinds <= sizes.size,
    circuit.size == sizes.size,
    every count in circuit { count >= 0 }
  require weigh(sizes, circuit, kinds) <= space < worths.size
  decreases (kinds, count_at(circuit, kinds - 1))
  claim weigh(prices, circuit, kinds) <= count_at(worths, space)

  if kinds == 0 { return }
  spec kind = kinds - 1
  if circuit[kind] == 0 {
    is_worth_no_more(worths, sizes, prices, circuit, kind, space)
  } else {
    spec fewer = circuit.with_item_at(kind, circuit[kind] - 1)
    weight_grows(sizes, fewer, 0, kinds)
    is_worth_no_more(worths, sizes, prices, fewer, kinds, space - sizes[kind])
  }
}
