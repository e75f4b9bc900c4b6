// Puts one drum's bulbs on circuits: first by their timing, and then by their load.
import bitset { BitSet }
import parallel
import ./design { Design, Drum, Milliwatts, Panel }
import ./packing { Problem }
import ./refine
import ./strips { Strip }

// A circuit has one track of the drum, and one brush.
pub data Circuit { bulbs: List<Size>, strips: List<Strip> }

// No wiring of this drum has fewer than `at_least` circuits.
pub data Wiring { circuits: List<Circuit>, timing_count: Size, at_least: Int }

// The timing is the set of the drum's steps in which these bulbs are lit.
type Group { timing: BitSet, bulbs: List<Size> }

// None of the drum's bulbs may be over the limit by itself.
pub fn wire(show: Design, drum: Drum, steps: Size) -> Wiring {
  var whole = Wiring { circuits: [], timing_count: 0, at_least: 0 }
  parts = parallel.map(groups(drum, steps), group => split(show, drum, steps, group))
  for part in take parts {
    whole.timing_count += part.timing_count
    whole.at_least += part.at_least
    whole.circuits.append(part.circuits)
  }

  whole
}

// Each panel is refined by its own frames, which may be far fewer than the drum's steps. Groups
// from different panels then merge if they agree all the way round.
fn groups(drum: Drum, steps: Size) -> List<Group> {
  var found = List<Group>(), by_timing = Map<List<u64>, Size>()
  for panel in drum.panels {
    for bulbs in refine.same_timing(panel.bulb_count, panel.frames) {
      timing = timing_of(panel, bulbs[0], steps)
      at = by_timing.get_or_insert(timing.key(), found.size)
      if at == found.size { found.push(Group { timing, bulbs: [] }) }
      for bulb in bulbs { found[at].bulbs.push(panel.first_bulb + bulb) }
    }
  }

  found
}

fn timing_of(panel: Panel, bulb: Size, steps: Size) -> BitSet {
  var timing = BitSet.new()
  for index, frame in panel.frames {
    if not frame.has(bulb) { continue }
    for step in index..steps by panel.frames.size { timing.add(step) }
  }

  timing
}

// Bulbs of one load are dealt out in the order that they were drawn, which keeps neighbors
// together.
fn split(show: Design, drum: Drum, steps: Size, group: Group) -> Wiring {
  var by_load = Map<Milliwatts, List<Size>>()
  for bulb in group.bulbs {
    by_load.get_or_insert(show.lamps[drum.bulbs[bulb].lamp].load, []).push(bulb)
  }

  kinds = by_load.entry_list().sorted_by(kind => -kind.key)
  problem = Problem { limit: show.limit, loads: kinds.map(kind => kind.key) }
  packed = problem.pack(kinds.map(kind => Int(kind.value.size)))

  track = strips.lay_out(group.timing, steps)
  var circuits = List<Circuit>(), dealt = List.filled(kinds.size, 0)
  for counts in packed.circuits {
    var bulbs = List<Size>()
    for kind, count in counts {
      bulbs.extend(kinds[kind].value[dealt[kind]..dealt[kind] + count])
      dealt[kind] += count
    }

    bulbs.sort()
    circuits.push(Circuit { bulbs, strips: copy track })
  }

  Wiring { circuits, timing_count: 1, at_least: packed.at_least }
}
