// Describes a plan for a person to read.
import unicode
import ./design { Design, Drum, watts_text }
import ./mechanism { Mechanism, circuit_name, is_direct }
import ./plan { Label, Plan }
import ./power
import ./sharing { Sharing }
import ./strips { Strip }

pub fn describe(made: Plan) -> Text {
  var text = "Motor at {made.show.motor} rpm, at most {watts_text(made.show.limit)} W a circuit\n"
  for at, drum in made.show.drums {
    text += "\n{drum_facts(made.show, drum, made.mechanisms[at])}"
    text += "\n{circuit_table(made, at)}"
  }

  text
}

fn drum_facts(show: Design, drum: Drum, mechanism: Mechanism) -> Text {
  wired = mechanism.wiring
  step_ms = (1000.0 * mechanism.step_seconds(show)).to_fixed(3).without_trailing_zeros()
  pairs = mechanism.train.pairs.map(pair => "{pair.driver} teeth drive {pair.driven}")
  var rows: List<List<Text>> = [
    ["Drum", drum.name],
    ["Size", "{drum.diameter} mm across, {mechanism.tracks(drum).size * drum.pitch} mm of tracks"],
    ["Turn", "{mechanism.steps.with_noun("step", "steps")} of {step_ms} ms"],
    ["Gears", if pairs.is_empty() { "none, on the motor's shaft" } else { pairs.join(", then ") }],
  ]
  for panel in drum.panels {
    frames = panel.frames.size.with_noun("frame", "frames")
    plays = (mechanism.steps / panel.frames.size).with_noun("time", "times")
    rows.push(["Panel", "{panel.name}: {frames}, {plays} a turn"])
  }

  timings = wired.timing_count.with_noun("timing", "timings")
  rows.push(["Bulbs", "{drum.bulbs.size.with_commas()}, with {timings}"])
  rows.push(["Circuits", circuit_count(wired.circuits.size, wired.at_least)])
  unicode.format_table(rows, [])
}

fn circuit_count(count: Int, at_least: Int) -> Text {
  if count == at_least { return "{count.with_commas()}, the fewest possible" }
  "{count.with_commas()}, the fewest found; at most {count - at_least} could be saved"
}

expect circuit_count(12, 10) == "12, the fewest found; at most 2 could be saved"

fn circuit_table(made: Plan, at: Size) -> Text {
  drum = made.show.drums[at]
  mechanism = made.mechanisms[at]
  var rows: List<List<Text>> = [["Circuit", "Bulbs", "Watts"]]
  if not made.show.feeds.is_empty() { rows[0].push("Feed") }
  rows[0].push("Steps with power")
  for index, circuit in mechanism.wiring.circuits {
    Label { name, watts, feed } = made.label(at, index)
    var row: List<Text> = [name, "{circuit.bulbs.size}", watts]
    if feed is some(cell) { row.push(cell) }
    has_track = not is_direct(drum, mechanism.steps, circuit)
    row.push(if has_track { timing_chart(circuit.strips, mechanism.steps) } else { "direct" })
    rows.push(row)
  }

  unicode.format_table(rows, [:left, :right, :right])
}

fn timing_chart(track: [Strip], steps: Size) -> Text {
  var chart = List.filled(steps, u8('.'))
  for strip in track { chart[strip.start..strip.end].fill('#') }
  chart.utf8_lossy()
}

pub fn describe_power(made: Plan) -> Text {
  var text = "Connected {watts_text(power.connected(made.show))} W\n"
  text += "Peak {watts_text(power.peak(made.show, made.mechanisms, :whole_show))} W\n"
  text += "Average {watts_text(power.average(made.show, made.mechanisms))} W\n"
  sharing = made.sharing else return text
  for at, names in circuits_by_feed(made.show, sharing) {
    feed = made.show.feeds[at]
    peak = watts_text(power.peak(made.show, made.mechanisms, :feed(at, sharing)))
    carried = if names.is_empty() { "none" } else { names.join(" ") }
    text += "Feed {feed.name}: {peak} of {watts_text(feed.rating)} W: {carried}\n"
  }

  text
}

fn circuits_by_feed(show: Design, sharing: Sharing) -> List<List<Text>> {
  var names = List.filled(show.feeds.size, List<Text>())
  for at, drum in show.drums {
    for index, feed in sharing[at] { names[feed].push(circuit_name(drum, index)) }
  }

  names
}
