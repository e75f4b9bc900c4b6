// The electrician's list, as CSV: a row for each bulb, a circuit at a time.
import csv
import ./design { watts_text }
import ./plan { Label, Plan }

const header: List<Text> = [
  "circuit", "circuit_watts", "panel", "part", "bulb", "x_mm", "y_mm", "lamp", "watts",
]

pub fn write<E>(made: Plan, add: fn([u8]) fails E) {
  var sheet = csv.Writer.for_people(',')
  ratings = made.show.lamps.map(lamp => watts_text(lamp.load))
  add("\u{feff}")  // Without this mark, Excel garbles names in Bengali.
  for heading in header { sheet.write_cell(heading) }
  if not made.show.feeds.is_empty() { sheet.write_cell("feed") }
  sheet.end_row()
  for at, drum in made.show.drums {
    for number, circuit in made.mechanisms[at].wiring.circuits {
      Label { name, watts, feed } = made.label(at, number)
      for index in circuit.bulbs {
        bulb = drum.bulbs[index]
        part = drum.parts[bulb.part]
        sheet.write_cell(name)
        sheet.write_cell(watts)
        sheet.write_cell(drum.panels[bulb.panel].name)
        sheet.write_cell(part.name)
        sheet.write_cell("{index - part.first_bulb + 1}")
        sheet.write_cell(coordinate(bulb.position.x))
        sheet.write_cell(coordinate(bulb.position.y))
        sheet.write_cell(made.show.lamps[bulb.lamp].name)
        sheet.write_cell(ratings[bulb.lamp])
        if feed is some(cell) { sheet.write_cell(cell) }
        sheet.end_row()
      }

      add(sheet.take_text())
    }
  }
}

fn coordinate(millimeters: F64) -> Text {
  text = millimeters.to_fixed(1)
  if text == "-0.0" { "0.0" } else { text }
}

expect coordinate(-1e-14) == "0.0" and coordinate(-12.34) == "-12.3"
