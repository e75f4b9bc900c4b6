// Checks a drum's circuits against the design, knowing nothing of how they were found.
//
// The refinement and the packing only propose. These checks are proved to pass exactly the circuits
// that keep the rules, and no Plan is made without them.
import ./design { Design, Drum }
import ./strips { Strip }
import ./wiring { Circuit }

pub spec fn wires_each_bulb_once(drum: Drum, circuits: [Circuit]) -> Bool {
  every bulb in 0..drum.bulbs.size { circuits.sum(circuit => circuit.bulbs.count_of(bulb)) == 1 }
}

pub spec fn is_within_limit(show: Design, drum: Drum, circuit: Circuit) -> Bool {
  circuit.bulbs.sum(bulb => rating(show, drum, bulb)) <= show.limit
}

pub spec fn is_powered_as_drawn(drum: Drum, steps: Int, circuit: Circuit) -> Bool {
  every bulb in circuit.bulbs {
    every step in 0..steps { drawing(drum, bulb, step) == covers(circuit.strips, step) }
  }
}

// A bulb that the design doesn't have counts as an overload.
pub spec fn rating(show: Design, drum: Drum, bulb: Int) -> Int {
  placed = drum.bulbs.get(bulb) else return show.limit + 1
  lamp = show.lamps.get(placed.lamp) else return show.limit + 1
  lamp.load
}

// Whether the artist drew the bulb lit, with its panel's frames repeating from step 0.
pub spec fn drawing(drum: Drum, bulb: Int, step: Int) -> Bool? {
  panel = try drum.panels.get((try drum.bulbs.get(bulb)).panel)
  (try panel.frames.get(step % panel.frames.size)).has(bulb - panel.first_bulb)
}

pub spec fn covers(track: [Strip], step: Int) -> Bool {
  any strip in track { strip.start <= step < strip.end }
}

pub spec fn keeps_the_rules(show: Design, drum: Drum, steps: Int, circuits: [Circuit]) -> Bool {
  wires_each_bulb_once(drum, circuits) and every circuit in circuits {
    is_within_limit(show, drum, circuit) and is_powered_as_drawn(drum, steps, circuit)
  }
}

// No wiring that keeps the rules has fewer circuits than `fewest`.
pub spec fn needs(show: Design, drum: Drum, steps: Int, fewest: Int) -> Bool {
  every rival: List<Circuit> {
    if keeps_the_rules(show, drum, steps, rival) { rival.size >= fewest }
  }
}

pub fn passes(show: Design, drum: Drum, steps: Size, circuits: [Circuit]) -> Bool {
  claim result == keeps_the_rules(show, drum, steps, circuits)

  for circuit in circuits {
    if load_of(show, drum, circuit) > show.limit { return false }
    if not matches_drawing(drum, steps, circuit) { return false }
  }

  circuits_per_bulb(drum.bulbs.size, circuits).all(count => count == 1)
}

// In milliwatts.
pub fn load_of(show: Design, drum: Drum, circuit: Circuit) -> Int {
  claim result == circuit.bulbs.sum(bulb => rating(show, drum, bulb))

  var total = 0
  for bulb in circuit.bulbs { total += show.lamps[drum.bulbs[bulb].lamp].load }
  total
}

fn circuits_per_bulb(bulb_count: Size, circuits: [Circuit]) -> List<Int> {
  claim result.size == bulb_count
  claim every bulb in 0..bulb_count {
    result[bulb] == circuits.sum(circuit => circuit.bulbs.count_of(bulb))
  }

  var counts = List.filled(bulb_count, 0)
  for circuit in circuits { tally(edit counts, circuit.bulbs) }
  counts
}

fn tally(edit counts: [Int], bulbs: [Size]) {
  claim every bulb in 0..counts.size { counts[bulb] == (old counts)[bulb] + bulbs.count_of(bulb) }

  for bulb in bulbs { counts[bulb] += 1 }
}

fn matches_drawing(drum: Drum, steps: Size, circuit: Circuit) -> Bool {
  claim result == is_powered_as_drawn(drum, steps, circuit)

  power = power_by_step(circuit.strips, steps)
  for bulb in circuit.bulbs {
    if not is_drawn_as(drum, bulb, power) { return false }
  }

  true
}

fn is_drawn_as(drum: Drum, bulb: Size, power: [Bool]) -> Bool {
  claim result == every step in 0..power.size { drawing(drum, bulb, step) == power[step] }

  panel = drum.panels[drum.bulbs[bulb].panel]
  for step, is_on in power {
    if panel.frames[step % panel.frames.size].has(bulb - panel.first_bulb) != is_on { return false }
  }

  true
}

pub fn power_by_step(track: [Strip], steps: Size) -> List<Bool> {
  claim result.size == steps and every step in 0..steps { result[step] == covers(track, step) }

  var power = List.filled(steps, false)
  for strip in track { power[strip.start..strip.end].fill(true) }
  power
}
