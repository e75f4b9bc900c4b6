// Connects a show's circuits to its feeds, and refuses a sharing that would overload one.
import bitset { BitSet }
import ./audit
import ./design { Design, Drum, watts_text }
import ./meter { Fullness, Load }
import ./plan { Mechanism, Unbuildable }
import ./power
import ./sharing { Problem }
import ./wiring { Circuit }

// `by` is the drum or the panel that names the feed, as a message would put it.
type Tie { feed: Size, by: Text }

// Each circuit is on one of the design's feeds, which is its drum's if that names one.
pub spec fn is_fed(show: Design, drum: Drum, mechanism: Mechanism) -> Bool {
  if show.feeds.size > 0 {
    mechanism.feeds.size == mechanism.wiring.circuits.size and every feed in mechanism.feeds {
      feed < show.feeds.size and (drum.feed is none or drum.feed == feed)
    }
  }
}

pub spec fn is_within_ratings(show: Design, mechanisms: [Mechanism]) -> Bool {
  every at, feed in show.feeds { power.never_exceeds(show, mechanisms, at, feed.rating) }
}

// Returns the feed of each circuit of each drum, or empty lists if the design has no feeds.
pub fn share(show: Design, mechanisms: [Mechanism]) -> List<List<Size>> {
  var by_drum = List.filled(mechanisms.size, List<Size>())
  if show.feeds.is_empty() { return by_drum }
  problem = Problem {
    ratings: show.feeds.map(feed => feed.rating),
    ties: ties_of(show, mechanisms),
    loads: loads_of(show, mechanisms),
  }

  for circuit, feed in problem.share() { by_drum[problem.loads[circuit].drum].push(feed) }
  by_drum
}

fn ties_of(show: Design, mechanisms: [Mechanism]) -> List<Size?> {
  var ties = List<Size?>()
  for at, drum in show.drums {
    for index, circuit in mechanisms[at].wiring.circuits {
      ties.push(tie_of(show, drum, index, circuit))
    }
  }

  ties
}

// The feed that a circuit has to be on, or none if it's free. One that's tied to two is refused.
fn tie_of(show: Design, drum: Drum, index: Size, circuit: Circuit) -> Size? {
  var tie = drum.feed.map(feed => Tie { feed, by: "drum {drum.name}" })
  for bulb in circuit.bulbs {
    panel = drum.panels[drum.bulbs[bulb].panel]
    feed = panel.feed else continue
    if tie is none { tie = Tie { feed, by: "panel {panel.name}" } }
    if tie is some(first) and first.feed != feed {
      fail Unbuildable {
        message: "circuit {plan.circuit_name(drum, index)} is tied to feed "
          + "{show.feeds[first.feed].name} by {first.by}, "
          + "and to feed {show.feeds[feed].name} by panel {panel.name}",
      }
    }
  }

  tie?.feed
}

fn loads_of(show: Design, mechanisms: [Mechanism]) -> List<Load> {
  var loads = List<Load>()
  for at, drum in show.drums {
    for circuit in mechanisms[at].wiring.circuits {
      var timing = BitSet.new()
      for strip in circuit.strips { _ = timing.add_range(strip.start, strip.end) }
      loads.push(Load { drum: at, milliwatts: audit.load_of(show, drum, circuit), timing })
    }
  }

  loads
}

// This knows nothing of how the sharing was found.
pub fn check(show: Design, mechanisms: [Mechanism]) {
  require mechanisms.size == show.drums.size
  claim if succeeds {
    every at, drum in show.drums { is_fed(show, drum, mechanisms[at]) }
  }

  claim succeeds == is_within_ratings(show, mechanisms)

  if show.feeds.is_empty() { return }
  for at, drum in show.drums {
    feeds = mechanisms[at].feeds
    are_allowed = feeds.all(feed => feed < show.feeds.size and feed == (drum.feed else feed))
    if feeds.size != mechanisms[at].wiring.circuits.size or not are_allowed {
      panic("the sharing broke a rule")
    }
  }

  var found = List<Fullness>()
  for at, feed in show.feeds {
    found.push(Fullness { peak: power.peak(show, mechanisms, at), rating: feed.rating })
  }

  if found.all(feed => feed.peak <= feed.rating) { return }
  at = meter.fullest(found)
  fail Unbuildable {
    message: "feed {show.feeds[at].name} would peak at {watts_text(found[at].peak)} W, "
      + "over its {watts_text(found[at].rating)} W, in the best sharing found",
  }
}
