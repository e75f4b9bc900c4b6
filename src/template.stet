// Draws each drum's surface unrolled, at full size, as SVG. One unit is a millimeter.
import markup
import unicode
import ./design { Drum }
import ./mechanism { Mechanism }
import ./plan { Label, Plan }
import ./strips { Span }
import ./turn

const margin = 10.0
const legend_height = 32.0
const heading_height = 18.0
const least_width = 210.0  // that of A4 paper

// The legend has a bar, which the workshop measures to see that the sheet was printed at full size.
const bar_length = 100.0
const bar_height = 3.0

// From a drum's outline, or from the bar, to its label.
const label_gap = 3.0

// Labels are set 3.5 mm high. The first width is generous for everyday text, and the second is
// enough even if every letter is a W.
const usual_letter = 3.0
const widest_letter = 4.0

// The characters that are allowed for what follows a drum's name, as in ":123 (1234.5 W)", and one
// more for the gap.
const letters_after_name = 16

const style: Html = """
  <style>
    text \{ font-family: sans-serif; font-size: 3.5px }
    .heading \{ font-size: 5px; font-weight: bold }
    .step, .length \{ font-size: 2.5px; text-anchor: middle }
    .copper \{ fill: #f0b080; stroke: #803808; stroke-width: 0.15 }
    .edge \{ fill: none; stroke: black; stroke-width: 0.3 }
    .guide \{ stroke: #a0a0a0; stroke-width: 0.15 }
  </style>
  """

const instructions: List<Text> = [
  "Wrap each outline round its drum, so that its left and right edges meet.",
  "The brushes must meet the steps in order. Copper that reaches both edges is one strip.",
]

pub fn write<E>(made: Plan, add: fn([u8]) fails E) {
  drawn = made.drums_with_tracks()
  var width = least_width, tops: List<F64> = [legend_height]
  for place, at in drawn {
    drum = made.show.drums[at]
    labels = room_for_labels(made, at)
    width = max(width, 2.0 * margin + max(turn.circumference(drum), bar_length) + labels)
    tops.push(tops[place] + heading_height + length_of(drum, made.mechanisms[at]) + margin)
  }

  (across, down) = (mm(width), mm(tops[tops.size - 1]))
  add(`<svg xmlns="http://www.w3.org/2000/svg" `)
  add("width=\"{across}mm\" height=\"{down}mm\" viewBox=\"0 0 {across} {down}\">\n")
  add(lines(legend()))
  for place, at in drawn {
    drum = made.show.drums[at]
    mechanism = made.mechanisms[at]
    top = tops[place] + heading_height
    add(lines(grid(drum, mechanism, top)))
    for track, index in mechanism.tracks(drum) {
      middle = top + (F64(track) + 0.5) * F64(drum.pitch)
      add(lines(track_drawing(made, at, index, middle)))
    }
  }

  add("</svg>\n")
}

fn length_of(drum: Drum, mechanism: Mechanism) -> F64 {
  F64(mechanism.tracks(drum).size * drum.pitch)
}

// Without feeds, a label is its drum's name and two short numbers, so an estimate will do. A feed's
// name may be of any length, and its label has to fit, so then each is measured. Measuring always
// asks for at least as much room, so using it for both would widen the sheets that have no feeds.
fn room_for_labels(made: Plan, at: Size) -> F64 {
  drum = made.show.drums[at]
  if made.show.feeds.is_empty() { return estimated_room(drum) }
  var room = 0.0
  for index in made.mechanisms[at].tracks(drum) {
    room = max(room, measured_room(track_label(made.label(at, index))))
  }

  room
}

fn estimated_room(drum: Drum) -> F64 {
  usual_letter * F64(drum.name.char_count() + letters_after_name)
}

// A wide character, such as a Chinese one, counts as two letters.
fn measured_room(text: Str) -> F64 {
  label_gap + widest_letter * F64(max(text.char_count(), unicode.display_width(text)))
}

fn track_label(circuit: Label) -> Text {
  feed = circuit.feed else return "{circuit.name} ({circuit.watts} W)"
  "{circuit.name} ({circuit.watts} W, {feed})"
}

fn legend() -> List<Html> {
  bar_note = "Print at full size: this bar is {bar_length} mm."
  [
    style,
    "<rect width='100%' height='100%' fill='white'/>",
    box("edge", margin, margin, bar_length, bar_height),
    label("note", margin + bar_length + label_gap, margin + bar_height, bar_note),
    label("note", margin, margin + 10.0, instructions[0]),
    label("note", margin, margin + 15.0, instructions[1]),
  ]
}

// The outline of a drum's surface, with its steps ruled and numbered.
fn grid(drum: Drum, mechanism: Mechanism, top: F64) -> List<Html> {
  (around, length) = (turn.circumference(drum), length_of(drum, mechanism))
  title = "{drum.name}: {drum.diameter} mm drum, {drum.brush} mm brushes"
  var shapes: List<Html> = [label("heading", margin, top - 8.0, title)]
  step_length = around / F64(mechanism.steps)
  for step in 0..mechanism.steps {
    x = margin + F64(step) * step_length
    shapes.push(upright("guide", x, top, top + length))
    if step_length >= 6.0 or step % 5 == 0 {
      shapes.push(label("step", x + step_length / 2.0, top - 1.5, "{step + 1}"))
    }
  }

  shapes.push(box("edge", margin, top, around, length))
  shapes
}

fn track_drawing(made: Plan, at: Size, index: Size, middle: F64) -> List<Html> {
  drum = made.show.drums[at]
  mechanism = made.mechanisms[at]
  circuit = mechanism.wiring.circuits[index]
  name = track_label(made.label(at, index))
  var shapes: List<Html> = [
    label("track", margin + turn.circumference(drum) + label_gap, middle + 1.2, name),
  ]
  for span in strips.copper(circuit.strips, drum, mechanism.steps) {
    shapes.append(piece(span, middle, strips.copper_share * F64(drum.pitch)))
  }

  shapes
}

// A piece of copper, marked with its length if there's room.
fn piece(span: Span, middle: F64, breadth: F64) -> List<Html> {
  length = span.to - span.from
  outline = box("copper", margin + span.from, middle - breadth / 2.0, length, breadth)
  if length < 8.0 or breadth < 3.0 { return [outline] }
  [outline, label("length", margin + span.from + length / 2.0, middle + 0.9, length.to_fixed(1))]
}

fn mm(length: F64) -> Text { length.to_fixed(2) }

fn box(kind: Str, x: F64, y: F64, width: F64, height: F64) -> Html {
  "<rect class='{kind}' x='{mm(x)}' y='{mm(y)}' width='{mm(width)}' height='{mm(height)}'/>"
}

fn upright(kind: Str, x: F64, top: F64, bottom: F64) -> Html {
  "<line class='{kind}' x1='{mm(x)}' y1='{mm(top)}' x2='{mm(x)}' y2='{mm(bottom)}'/>"
}

fn label(kind: Str, x: F64, y: F64, text: Str) -> Html {
  "<text class='{kind}' x='{mm(x)}' y='{mm(y)}'>{text}</text>"
}

fn lines(shapes: [Html]) -> Text { shapes.map(shape => "{shape.xml()}\n").join("") }
