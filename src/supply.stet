// Connects a show's circuits to its feeds, and refuses a sharing that would overload one.
import bitset { BitSet }
import ./audit
import ./design { Design, Drum, Unbuildable, watts_text }
import ./mechanism { Mechanism, circuit_name }
import ./meter { Fullness, Load }
import ./power
import ./sharing { Problem, Sharing }
import ./wiring { Circuit }

// `by` is the drum or the panel that names the feed, as a message would put it.
type Tie { feed: Size, by: Text }

// Each circuit is on one of the design's feeds, and on the one that it's tied to if there is one.
// Here and below, `feeds` is this drum's part of a sharing.
pub spec fn is_fed(show: Design, drum: Drum, mechanism: Mechanism, feeds: [Size]) -> Bool {
  feeds.size == mechanism.wiring.circuits.size and every at, feed in feeds {
    feed < show.feeds.size and keeps_ties(drum, mechanism.wiring.circuits[at], feed)
  }
}

// Neither the drum nor the panel of any of the circuit's bulbs names another feed.
spec fn keeps_ties(drum: Drum, circuit: Circuit, feed: Size) -> Bool {
  (drum.feed is none or drum.feed == feed) and every bulb in circuit.bulbs {
    panel_feed(drum, bulb) is none or panel_feed(drum, bulb) == feed
  }
}

spec fn panel_feed(drum: Drum, bulb: Int) -> Size? {
  (try drum.panels.get((try drum.bulbs.get(bulb)).panel)).feed
}

// If only one feed is live, no bulb of a panel that names it is left without power.
pub spec fn panels_stay_lit(show: Design, drum: Drum, mechanism: Mechanism, feeds: [Size]) -> Bool {
  every number, bulb in drum.bulbs {
    if drum.panels.get(bulb.panel)?.feed is some(live) and live < show.feeds.size {
      any at, circuit in mechanism.wiring.circuits {
        circuit.bulbs.has(number) and feeds.get(at) == live
      }
    }
  }
}

pub spec fn is_within_ratings(show: Design, mechanisms: [Mechanism], sharing: Sharing) -> Bool {
  every at, feed in show.feeds {
    power.never_exceeds(show, mechanisms, :feed(at, sharing), feed.rating)
  }
}

pub fn share(show: Design, mechanisms: [Mechanism]) -> Sharing {
  require show.feeds.size > 0

  problem = Problem {
    ratings: show.feeds.map(feed => feed.rating),
    ties: ties_of(show, mechanisms),
    loads: loads_of(show, mechanisms),
  }

  drums = problem.loads.map(load => load.drum)
  var by_drum = List.filled(mechanisms.size, List<Size>())
  for circuit, feed in problem.share() { by_drum[drums[circuit]].push(feed) }
  by_drum
}

fn ties_of(show: Design, mechanisms: [Mechanism]) -> List<Size?> {
  var ties = List<Size?>()
  for at, drum in show.drums {
    for index, circuit in mechanisms[at].wiring.circuits {
      ties.push(tie_of(show, drum, index, circuit))
    }
  }

  ties
}

// The feed that a circuit has to be on, or none if it's free. One that's tied to two is refused.
fn tie_of(show: Design, drum: Drum, index: Size, circuit: Circuit) -> Size? {
  claim fails == every feed: Size { not keeps_ties(drum, circuit, feed) }
  claim if succeeds {
    every feed: Size {
      keeps_ties(drum, circuit, feed) == (result is none or result == feed)
    }
  }

  var tie = drum.feed.map(feed => Tie { feed, by: "drum {drum.name}" })
  for bulb in circuit.bulbs {
    panel = drum.panels[drum.bulbs[bulb].panel]
    feed = panel.feed else continue
    if tie is none { tie = Tie { feed, by: "panel {panel.name}" } }
    if tie is some(first) and first.feed != feed {
      fail Unbuildable {
        message: "circuit {circuit_name(drum, index)} is tied to feed "
          + "{show.feeds[first.feed].name} by {first.by}, "
          + "and to feed {show.feeds[feed].name} by panel {panel.name}",
      }
    }
  }

  tie?.feed
}

fn loads_of(show: Design, mechanisms: [Mechanism]) -> List<Load> {
  var loads = List<Load>()
  for at, drum in show.drums {
    for circuit in mechanisms[at].wiring.circuits {
      var timing = BitSet.new()
      for strip in circuit.strips { _ = timing.add_range(strip.start, strip.end) }
      loads.push(Load { drum: at, milliwatts: audit.load_of(show, drum, circuit), timing })
    }
  }

  loads
}

// This knows nothing of how the sharing was found.
pub fn check(show: Design, mechanisms: [Mechanism], sharing: Sharing) {
  require mechanisms.size == show.drums.size, sharing.size == show.drums.size
  claim if succeeds {
    every at, drum in show.drums { is_fed(show, drum, mechanisms[at], sharing[at]) }
  }

  claim succeeds == is_within_ratings(show, mechanisms, sharing)

  for at, drum in show.drums {
    if not is_allowed(show, drum, mechanisms[at], sharing[at]) { panic("the sharing broke a rule") }
  }

  var found = List<Fullness>()
  for at, feed in show.feeds {
    peak = power.peak(show, mechanisms, :feed(at, sharing))
    found.push(Fullness { peak, rating: feed.rating })
  }

  if found.all(feed => feed.peak <= feed.rating) { return }
  at = meter.fullest(found)
  fail Unbuildable {
    message: "feed {show.feeds[at].name} would peak at {watts_text(found[at].peak)} W, "
      + "over its {watts_text(found[at].rating)} W, in the best sharing found",
  }
}

fn is_allowed(show: Design, drum: Drum, mechanism: Mechanism, feeds: [Size]) -> Bool {
  claim result == is_fed(show, drum, mechanism, feeds)

  if feeds.size != mechanism.wiring.circuits.size { return false }
  for at, feed in feeds {
    if feed >= show.feeds.size or feed != (drum.feed else feed) { return false }
    for bulb in mechanism.wiring.circuits[at].bulbs {
      if feed != (drum.panels[drum.bulbs[bulb].panel].feed else feed) { return false }
    }
  }

  true
}
