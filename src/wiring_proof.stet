// Why what's proved of a packing, which only counts bulbs, holds of the circuits themselves.
part of wiring

spec fn times_wired(circuits: [Circuit], bulb: Size) -> Int {
  circuits.sum(circuit => circuit.bulbs.count_of(bulb))
}

spec fn wires_just(circuits: [Circuit], bulbs: [Size]) -> Bool {
  every bulb: Size { times_wired(circuits, bulb) == bulbs.count_of(bulb) }
}

spec fn is_wired(circuits: [Circuit], bulb: Size) -> Bool {
  any circuit in circuits { circuit.bulbs.has(bulb) }
}

spec fn has_no_repeat(bulbs: [Size]) -> Bool {
  every bulb: Size { bulbs.count_of(bulb) <= 1 }
}

spec fn can_carry(show: Design, drum: Drum, rival: [Circuit], bulbs: [Size]) -> Bool {
  (every circuit in rival { audit.is_within_limit(show, drum, circuit) })
    and every bulb in bulbs { is_wired(rival, bulb) }
}

// Whatever their timing, it takes this many circuits to carry these bulbs.
spec fn group_needs(show: Design, drum: Drum, bulbs: [Size], fewest: Int) -> Bool {
  every rival: List<Circuit> {
    if has_no_repeat(bulbs) and can_carry(show, drum, rival, bulbs) { rival.size >= fewest }
  }
}

spec fn are_kinds(show: Design, drum: Drum, bulbs: [Size], kinds: [Kind]) -> Bool {
  (every kind in kinds {
    every bulb in kind.value { audit.rating(show, drum, bulb) == kind.key }
  })
    and every bulb: Size {
      kinds.sum(kind => kind.value.count_of(bulb)) == bulbs.count_of(bulb)
    }
}

// How often the bulb is among the first few of each kind.
spec fn times_dealt(kinds: [Kind], dealt: [Int], bulb: Size) -> Int {
  claim if every count in dealt { count == 0 } { result == 0 }
  claim if every at, kind in kinds { packing.count_at(dealt, at) == kind.value.size } {
    result == kinds.sum(kind => kind.value.count_of(bulb))
  }

  kind = kinds.last() else return 0
  taken = min(max(packing.count_at(dealt, kinds.size - 1), 0), kind.value.size)
  times_dealt(kinds[..kinds.size - 1], dealt, bulb) + kind.value[..taken].count_of(bulb)
}

proof fn deals_more(kinds: [Kind], dealt: [Int], kind: Int, count: Int) {
  require 0 <= kind < kinds.size <= dealt.size
  require 0 <= dealt[kind] <= dealt[kind] + count <= kinds[kind].value.size
  claim every bulb: Size {
    times_dealt(kinds, dealt.with_item_at(kind, dealt[kind] + count), bulb)
      == times_dealt(kinds, dealt, bulb)
        + kinds[kind].value[dealt[kind]..dealt[kind] + count].count_of(bulb)
  } by {
    spec earlier = kinds[..kinds.size - 1]
    if kind < earlier.size { deals_more(earlier, dealt, kind, count) }
  }
}

// How many of each kind are among these bulbs.
spec fn counts_of(kinds: [Kind], bulbs: [Size]) -> List<Int> {
  claim result.size == kinds.size
  claim every at, kind in kinds { result[at] == bulbs.count(bulb => kind.value.has(bulb)) }

  kinds.map(kind => bulbs.count(bulb => kind.value.has(bulb)))
}

// Counting the kinds on each of a rival's circuits gives a split of the packing's problem.
proof fn packing_applies(
  show: Design,
  drum: Drum,
  bulbs: [Size],
  kinds: [Kind],
  problem: Problem,
  counts: [Int],
  fewest: Int,
) {
  require are_kinds(show, drum, bulbs, kinds), problem.limit == show.limit
  require problem.loads.size == kinds.size, counts.size == kinds.size
  require every at, kind in kinds {
    problem.loads[at] == kind.key and counts[at] == kind.value.size
  }

  require problem.needs(counts, fewest)
  claim group_needs(show, drum, bulbs, fewest)

  prove every rival: List<Circuit> {
    if has_no_repeat(bulbs) and can_carry(show, drum, rival, bulbs) { rival.size >= fewest }
  } by {
    spec split = rival.map(circuit => counts_of(kinds, circuit.bulbs))
    prove every circuit in rival { problem.fits(counts_of(kinds, circuit.bulbs)) } by {
      weighs_no_more(show, drum, bulbs, kinds, problem.loads, circuit.bulbs)
    }

    prove every at, count in counts { split.sum(each => packing.count_at(each, at)) >= count } by {
      all_counted(rival, kinds[at].value)
    }
  }
}

proof fn all_counted(rival: [Circuit], bulbs: [Size]) {
  require has_no_repeat(bulbs), every bulb in bulbs { is_wired(rival, bulb) }
  claim rival.sum(circuit => circuit.bulbs.count(bulb => bulbs.has(bulb))) >= bulbs.size

  spec counted = rival.flat_map(circuit => circuit.bulbs).filter(bulb => bulbs.has(bulb))
  count_by_circuits(rival, bulbs)
  pigeonhole(bulbs, bulb => bulb, counted)
}

proof fn count_by_circuits(rival: [Circuit], bulbs: [Size]) {
  claim rival.flat_map(circuit => circuit.bulbs).count(bulb => bulbs.has(bulb))
    == rival.sum(circuit => circuit.bulbs.count(bulb => bulbs.has(bulb)))
}

proof fn weighs_no_more(
  show: Design,
  drum: Drum,
  bulbs: [Size],
  kinds: [Kind],
  loads: [Int],
  carried: [Size],
) {
  require are_kinds(show, drum, bulbs, kinds), has_no_repeat(bulbs)
  require loads.size == kinds.size, every at, kind in kinds { loads[at] == kind.key }
  claim packing.weigh(loads, counts_of(kinds, carried), kinds.size)
    <= carried.sum(bulb => audit.rating(show, drum, bulb))

  if carried.last() is some(bulb) {
    spec earlier = carried[..carried.size - 1]
    weighs_no_more(show, drum, bulbs, kinds, loads, earlier)
    one_more_bulb(kinds, loads, earlier, bulb, audit.rating(show, drum, bulb), kinds.size)
  }
}

proof fn one_more_bulb(
  kinds: [Kind],
  loads: [Int],
  carried: [Size],
  bulb: Size,
  load: Int,
  some_kinds: Int,
) {
  require 0 <= some_kinds <= kinds.size, loads.size == kinds.size, load >= 0
  require every at, kind in kinds {
    if kind.value.has(bulb) { loads[at] == load }
  }

  claim packing.weigh(loads, counts_of(kinds, carried + [bulb]), some_kinds)
    <= packing.weigh(loads, counts_of(kinds, carried), some_kinds)
      + load * kinds[..some_kinds].sum(kind => kind.value.count_of(bulb))

  if some_kinds > 0 {
    one_more_bulb(kinds, loads, carried, bulb, load, some_kinds - 1)
  }
}
