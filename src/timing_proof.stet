// Why the groups' lower bounds add up to one for the whole drum.
//
// The audit shows that each group's bulbs are drawn with the group's timing. No two groups have the
// same timing, so no circuit of a wiring that keeps the rules can serve two of them.
part of wiring

spec fn as_binary(timing: BitSet, from: Int, to: Int) -> Int {
  decreases to - from

  if to <= from {
    0
  } else {
    2 * as_binary(timing, from, to - 1) + Int(timing.has(to - 1))
  }
}

spec fn is_key(key: [u64], timing: BitSet, steps: Int) -> Bool {
  key.size == steps.ceil_div(64)
    and every at, word in key { word == as_binary(timing, 64 * at, min(64 * at + 64, steps)) }
}

spec fn is_index(by_timing: Map<List<u64>, Size>, found: [Group], steps: Int) -> Bool {
  by_timing.size == found.size and every at, entry in by_timing.entry_list() {
    entry.value == at and is_key(entry.key, found[at].timing, steps)
  }
}

spec fn agree(a: BitSet, b: BitSet, steps: Int) -> Bool {
  every step in 0..steps { a.has(step) == b.has(step) }
}

spec fn all_differ(found: [Group], steps: Int) -> Bool {
  every at, group in found {
    every earlier in 0..at { not agree(found[earlier].timing, group.timing, steps) }
  }
}

spec fn follows(circuit: Circuit, timing: BitSet, steps: Int) -> Bool {
  every step in 0..steps { audit.covers(circuit.strips, step) == timing.has(step) }
}

spec fn is_split(show: Design, drum: Drum, steps: Int, group: Group, part: Wiring) -> Bool {
  wires_just(part.circuits, group.bulbs)
    and group_needs(show, drum, group.bulbs, part.at_least)
    and every circuit in part.circuits {
      follows(circuit, group.timing, steps) and strips.are_spaced(circuit.strips, steps)
    }
}

spec fn is_as_drawn(drum: Drum, steps: Int, group: Group) -> Bool {
  has_no_repeat(group.bulbs) and every bulb in group.bulbs {
    bulb < drum.bulbs.size
      and every step in 0..steps { audit.drawing(drum, bulb, step) == group.timing.has(step) }
  }
}

proof fn keys_differ(by_timing: Map<List<u64>, Size>, found: [Group], steps: Int) {
  require is_index(by_timing, found, steps)
  claim all_differ(found, steps)

  spec entries = by_timing.entry_list()
  prove every at, group in found {
    every earlier in 0..at { not agree(found[earlier].timing, group.timing, steps) }
  } by {
    same_key(entries[earlier].key, entries[at].key, found[earlier].timing, group.timing, steps)
  }
}

proof fn same_key(key: [u64], other_key: [u64], a: BitSet, b: BitSet, steps: Int) {
  require is_key(key, a, steps), is_key(other_key, b, steps)
  claim if agree(a, b, steps) { key == other_key }

  // Without this, the proof takes seconds to find.
  if not agree(a, b, steps) { return }
}

proof fn bounds_add_up(
  show: Design,
  drum: Drum,
  steps: Int,
  found: [Group],
  parts: [Wiring],
  whole: Wiring,
) {
  require all_differ(found, steps), parts.size == found.size
  require every at, group in found { is_split(show, drum, steps, group, parts[at]) }
  require identical(whole.circuits, parts.flat_map(part => part.circuits))
  require whole.at_least == parts.sum(part => part.at_least)
  claim if steps > 0 and audit.keeps_the_rules(show, drum, steps, whole.circuits) {
    audit.needs(show, drum, steps, whole.at_least)
  }

  if steps <= 0 or not audit.keeps_the_rules(show, drum, steps, whole.circuits) { return }
  prove every at, group in found { is_as_drawn(drum, steps, group) } by {
    is_part_of(parts, at)
    audited(show, drum, steps, group, parts[at], whole.circuits)
  }

  prove every rival: List<Circuit> {
    if audit.keeps_the_rules(show, drum, steps, rival) { rival.size >= whole.at_least }
  } by {
    prove every bulb in 0..drum.bulbs.size { is_wired(rival, bulb) }
    group_by_group(show, drum, steps, found, parts, rival)
  }
}

proof fn is_part_of(parts: [Wiring], at: Int) {
  require 0 <= at < parts.size

  spec circuits = parts.flat_map(part => part.circuits)
  claim every circuit in parts[at].circuits { circuits.has(circuit) }
  claim every bulb: Size {
    times_wired(parts[at].circuits, bulb) <= times_wired(circuits, bulb)
  }

  spec earlier = parts[..parts.size - 1]
  if at < earlier.size { is_part_of(earlier, at) }
}

proof fn audited(
  show: Design,
  drum: Drum,
  steps: Int,
  group: Group,
  part: Wiring,
  circuits: [Circuit],
) {
  require steps > 0, is_split(show, drum, steps, group, part)
  require audit.keeps_the_rules(show, drum, steps, circuits)
  require every circuit in part.circuits { circuits.has(circuit) }
  require every bulb: Size {
    times_wired(part.circuits, bulb) <= times_wired(circuits, bulb)
  }

  claim is_as_drawn(drum, steps, group)

  prove every bulb in group.bulbs {
    bulb < drum.bulbs.size
      and every step in 0..steps { audit.drawing(drum, bulb, step) == group.timing.has(step) }
  } by {
    prove audit.drawing(drum, bulb, 0) is not none
  }
}

// The rival's circuits that have the last group's timing carry that group, and the rest carry the
// others.
proof fn group_by_group(
  show: Design,
  drum: Drum,
  steps: Int,
  found: [Group],
  parts: [Wiring],
  rival: List<Circuit>,
) {
  require all_differ(found, steps), parts.size == found.size, rival.size <= 1 << 48
  require every at, group in found {
    is_as_drawn(drum, steps, group)
      and group_needs(show, drum, group.bulbs, parts[at].at_least)
      and can_carry(show, drum, rival, group.bulbs)
  }

  require every circuit in rival { audit.is_powered_as_drawn(drum, steps, circuit) }
  decreases found.size
  claim rival.size >= parts.sum(part => part.at_least)

  last = found.last() else return
  spec at = found.size - 1
  spec others = rival.filter(circuit => not follows(circuit, last.timing, steps))
  sorted_out(show, drum, steps, last, last.timing, rival)

  // The last group takes its own bound's worth of the rival's circuits.
  prove rival.filter(circuit => follows(circuit, last.timing, steps)).size >= parts[at].at_least
  prove every group in found[..at] { can_carry(show, drum, others, group.bulbs) } by {
    sorted_out(show, drum, steps, group, last.timing, rival)
  }

  group_by_group(show, drum, steps, found[..at], parts[..at], others)
}

proof fn sorted_out(
  show: Design,
  drum: Drum,
  steps: Int,
  group: Group,
  timing: BitSet,
  rival: [Circuit],
) {
  require is_as_drawn(drum, steps, group), can_carry(show, drum, rival, group.bulbs)
  require every circuit in rival { audit.is_powered_as_drawn(drum, steps, circuit) }
  claim if agree(group.timing, timing, steps) {
    can_carry(show, drum, rival.filter(circuit => follows(circuit, timing, steps)), group.bulbs)
  } else {
    can_carry(show, drum, rival.filter(circuit => not follows(circuit, timing, steps)), group.bulbs)
  }

  prove every bulb in group.bulbs {
    every circuit in rival {
      if circuit.bulbs.has(bulb) {
        follows(circuit, timing, steps) == agree(group.timing, timing, steps)
      }
    }
  }
}
