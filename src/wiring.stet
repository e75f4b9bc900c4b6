// Puts one drum's bulbs on circuits: first by their timing, and then by their load.
part wiring_proof, timing_proof

import bitset { BitSet }
import parallel
import ./audit
import ./design { Design, Drum, Milliwatts, Panel }
import ./packing { Counts, Problem }
import ./refine
import ./strips { Strip }

// A circuit has power in the steps that its strips cover. They lie on one track of the drum, under
// one brush, unless the circuit is direct.
pub data Circuit { bulbs: List<Size>, strips: List<Strip> }

// No wiring of this drum has fewer than `at_least` circuits.
pub data Wiring { circuits: List<Circuit>, timing_count: Size, at_least: Int }

// The timing is the set of the drum's steps in which these bulbs are lit.
type Group { timing: BitSet, bulbs: List<Size> }

// A load, and the bulbs of a group that have it.
type Kind = MapEntry<Milliwatts, List<Size>>

// None of the drum's bulbs may be over the limit by itself.
pub fn wire(show: Design, drum: Drum, steps: Size) -> Wiring {
  claim every circuit in result.circuits { strips.are_spaced(circuit.strips, steps) }
  claim if steps > 0 and audit.keeps_the_rules(show, drum, steps, result.circuits) {
    audit.needs(show, drum, steps, result.at_least)
  }

  var whole = Wiring { circuits: [], timing_count: 0, at_least: 0 }
  found = groups(drum, steps)
  parts = parallel.map(found, group => split(show, drum, steps, group))
  spec all_parts = parts
  prove every at, group in found { is_split(show, drum, steps, group, parts[at]) }
  for part in take parts {
    whole.timing_count += part.timing_count
    whole.at_least += part.at_least
    whole.circuits.append(part.circuits)
  }

  proof bounds_add_up(show, drum, steps, found, all_parts, whole)
  whole
}

// Each panel is refined by its own frames, which may be far fewer than the drum's steps. Groups
// from different panels then merge if they agree all the way round.
fn groups(drum: Drum, steps: Size) -> List<Group> {
  claim all_differ(result, steps)

  var found = List<Group>(), by_timing = Map<List<u64>, Size>()
  for panel in drum.panels {
    for bulbs in refine.same_timing(panel.bulb_count, panel.frames) {
      timing = timing_of(panel, bulbs[0], steps)
      at = by_timing.get_or_insert(key_of(timing, steps), found.size)
      if at == found.size { found.push(Group { timing, bulbs: [] }) }
      for bulb in bulbs { found[at].bulbs.push(panel.first_bulb + bulb) }
    }
  }

  proof keys_differ(by_timing, found, steps)
  found
}

// BitSet.key would do, but it has no claim that equal sets have equal keys.
fn key_of(timing: BitSet, steps: Size) -> List<u64> {
  claim is_key(result, timing, steps)

  List.filled_by(steps.ceil_div(64), word => word_of(timing, 64 * word, min(64 * word + 64, steps)))
}

fn word_of(timing: BitSet, from: Int, to: Int) -> u64 {
  claim result == as_binary(timing, from, to)

  var word: u64 = 0
  for step in from..to { word = 2 * word + u64(timing.has(step)) }
  word
}

fn timing_of(panel: Panel, bulb: Size, steps: Size) -> BitSet {
  var timing = BitSet.new()
  for index, frame in panel.frames {
    if not frame.has(bulb) { continue }
    for step in index..steps by panel.frames.size { timing.add(step) }
  }

  timing
}

fn split(show: Design, drum: Drum, steps: Size, group: Group) -> Wiring {
  claim is_split(show, drum, steps, group, result)

  kinds = kinds_of(show, drum, group.bulbs)
  problem = Problem { limit: show.limit, loads: kinds.map(kind => kind.key) }
  counts = kinds.map(kind => Int(kind.value.size))
  packed = problem.pack(counts)
  proof packing_applies(show, drum, group.bulbs, kinds, problem, counts, packed.at_least)

  circuits = deal(kinds, packed.circuits, strips.lay_out(group.timing, steps))
  Wiring { circuits, timing_count: 1, at_least: packed.at_least }
}

// The heaviest kind comes first.
fn kinds_of(show: Design, drum: Drum, bulbs: [Size]) -> List<Kind> {
  claim are_kinds(show, drum, bulbs, result)

  var by_load = Map<Milliwatts, List<Size>>()
  for at, bulb in bulbs {
    invariant are_kinds(show, drum, bulbs[..at], by_load.entry_list())

    by_load.get_or_insert(show.lamps[drum.bulbs[bulb].lamp].load, []).push(bulb)
  }

  by_load.entry_list().sorted_by(kind => -kind.key)
}

// Bulbs of one load are dealt out in the order that they were drawn, which keeps neighbors
// together.
fn deal(kinds: [Kind], hands: [Counts], track: [Strip]) -> List<Circuit> {
  proved require every hand in hands {
    hand.size == kinds.size and every count in hand { count >= 0 }
  }

  proved require every at, kind in kinds {
    hands.sum(hand => packing.count_at(hand, at)) == kind.value.size
  }

  claim every bulb: Size {
    times_wired(result, bulb) == kinds.sum(kind => kind.value.count_of(bulb))
  }

  claim every circuit in result { circuit.strips == track }

  var circuits = List<Circuit>(), dealt = List.filled(kinds.size, 0)
  for at, hand in hands {
    invariant every kind in 0..kinds.size {
      dealt[kind] == hands[..at].sum(each => packing.count_at(each, kind))
    }

    invariant every bulb: Size {
      times_wired(circuits, bulb) == times_dealt(kinds, dealt, bulb)
    }

    circuits.push(Circuit { bulbs: deal_one(kinds, hand, edit dealt), strips: copy track })
  }

  circuits
}

fn deal_one(kinds: [Kind], hand: [Int], edit dealt: [Int]) -> List<Size> {
  proved require hand.size == kinds.size and dealt.size == kinds.size
  claim every kind in 0..kinds.size { dealt[kind] == (old dealt)[kind] + hand[kind] }
  claim every bulb: Size {
    result.count_of(bulb) == times_dealt(kinds, dealt, bulb) - times_dealt(kinds, old dealt, bulb)
  }

  var bulbs = List<Size>()
  for kind, count in hand {
    bulbs.extend(kinds[kind].value[dealt[kind]..dealt[kind] + count])
    proof deals_more(kinds, dealt, kind, count)
    dealt[kind] += count
  }

  bulbs.sort()
  bulbs
}
