// Reads a design file, which has one statement on each line. README.md describes them.
import bitset { BitSet }
import unicode
import ./design { Bulb, Design, Drum, Feed, Lamp, Milliwatts, Panel, Part, Point, Rpm }
import ./shapes { Shape }
import ./values { Mistake, usage }

// There's no line if something is missing from the file as a whole.
pub data Error { line: Int?, message: Text }

type Statement { line: Int, keyword: Str, words: List<Str> }

type Parser {
  limit: Milliwatts? = none,
  motor: Rpm? = none,
  feeds: List<Feed> = [],
  lamps: List<Lamp> = [],
  drums: List<Drum> = [],
  feed_names: Names = Names { kind: "feed" },
  lamp_names: Names = Names { kind: "lamp" },
  drum_names: Names = Names { kind: "drum" },
  panel_names: Names = Names { kind: "panel" },
  draft: Draft? = none,
}

// The keys are in NFC, since a letter such as য় can be typed as one character or as two.
type Names { kind: Text, indexes: Map<Text, Size> = Map() }

fn Names.get(self, word: Str) -> Size? { @indexes.get(unicode.nfc(word)) }

fn Names.define(edit self, word: Str, index: Size) {
  if @get(word) is not none {
    fail Mistake { message: "there's already a {@kind} named {word}" }
  }

  @indexes[unicode.nfc(values.name(word))] = index
}

fn Names.find(self, word: Str) -> Size {
  @get(word) else fail Mistake { message: "no {@kind} named {word} comes before this" }
}

pub fn parse(text: Str) -> Design {
  var parser = Parser {}
  unified = with_line_feeds(text)
  for index, line in unified.lines() {
    words = words_before_comment(line)
    keyword = words.first() else continue

    // A Mistake is in this line. An Error, about a panel that ends here, has a line of its own.
    parser.read(Statement { line: index + 1, keyword, words: words[1..] }) catch Mistake(e) {
      fail Error { line: index + 1, message: e.message }
    }
  }

  if parser.draft is none { fail Error { line: none, message: "there's no panel" } }
  parser.finish_panel()
  limit = parser.limit else fail Error { line: none, message: "there's no load limit" }
  if parser.drums.first_where(drum => drum.panels.is_empty()) is some(idle) {
    fail Error { line: none, message: "drum {idle.name} has no panel" }
  }

  Design {
    limit,
    motor: parser.motor else 1440,
    feeds: take parser.feeds,
    lamps: take parser.lamps,
    drums: take parser.drums,
  }
}

// `lines` doesn't end a line at a lone carriage return.
fn with_line_feeds(text: Str) -> Text { text.replace("\r\n", "\n").replace("\r", "\n") }

fn words_before_comment(line: Str) -> List<Str> {
  var words = line.words().list()
  if words.find_where(word => word.starts_with("#")) is some(comment) { words.truncate(comment) }
  words
}

fn Parser.read(edit self, statement: Statement) {
  words = statement.words
  match statement.keyword {
    "limit" => {
      [watts] = words else fail usage("limit WATTS")
      if @limit is not none { fail Mistake { message: "the limit is given twice" } }
      @limit = values.load(watts)
    }
    "motor" => {
      [speed] = words else fail usage("motor RPM")
      if @motor is not none { fail Mistake { message: "the motor is given twice" } }
      @motor = values.rpm(speed)
    }
    "feed" => {
      [name, watts] = words else fail usage("feed NAME WATTS")
      @feed_names.define(name, @feeds.size)
      @feeds.push(Feed { name, rating: values.load(watts) })
    }
    "lamp" => @add_lamp(words)
    "drum" => @add_drum(words)
    "panel" => {
      @finish_panel()
      @start_panel(statement)
    }
    "frame" => @add_frame(words)
    else => @add_bulbs(statement)
  }
}

fn Parser.add_lamp(edit self, words: [Str]) {
  form = "lamp NAME watts=W [color=RRGGBB] [warm=MS] [cool=MS]"
  [name, ..] = words else fail usage(form)
  @lamp_names.define(name, @lamps.size)
  given = values.settings(words[1..], ["watts", "color", "warm", "cool"])
  @lamps.push(Lamp {
    name,
    load: values.load(given.get("watts") else fail usage(form)),
    color: values.color(given.get("color") else "ffd9a0"),
    warm: values.milliseconds(given.get("warm") else "40"),
    cool: values.milliseconds(given.get("cool") else "120"),
  })
}

fn Parser.add_drum(edit self, words: [Str]) {
  form = "drum NAME [frame=MS] [diameter=MM] [brush=MM] [pitch=MM] [feed=NAME] [steady=direct]"
  [name, ..] = words else fail usage(form)
  @drum_names.define(name, @drums.size)
  given = values.settings(words[1..], ["frame", "diameter", "brush", "pitch", "feed", "steady"])
  @drums.push(Drum {
    name,
    frame_time: values.milliseconds(given.get("frame") else "250"),
    diameter: values.millimeters(given.get("diameter") else "150"),
    brush: values.millimeters(given.get("brush") else "3"),
    pitch: values.millimeters(given.get("pitch") else "15"),
    feed: given.get("feed").map(word => @feed_names.find(word)),
    steady: values.steady(given.get("steady") else "track"),
  })
}

// A panel lasts from its `panel` statement until the next one, or the end of the file.
fn Parser.start_panel(edit self, statement: Statement) {
  form = "panel NAME drum=DRUM [at=X,Y] [feed=NAME]"
  [name, ..] = statement.words else fail usage(form)
  given = values.settings(statement.words[1..], ["drum", "at", "feed"])
  drum = @drum_names.find(given.get("drum") else fail usage(form))
  @panel_names.define(name, @drums[drum].panels.size)
  @draft = Draft {
    line: statement.line,
    name,
    drum,
    origin: values.point(given.get("at") else "0,0"),
    feed: given.get("feed").map(word => @feed_names.find(word)),
    first_bulb: @drums[drum].bulbs.size,
  }
}

fn Parser.add_bulbs(edit self, statement: Statement) {
  shape = Shape.from_name(statement.keyword)
    else fail values.expected("a statement such as lamp, panel or frame", statement.keyword)
  edit panel = @draft else fail Mistake { message: "bulbs need a panel before them" }
  [part, lamp, ..] = statement.words else fail shape.usage()
  points = shape.place(statement.words[2..])
  panel.add_bulbs(edit @drums[panel.drum], statement.line, part, @lamp_names.find(lamp), points)
}

fn Parser.add_frame(edit self, words: [Str]) {
  edit panel = @draft else fail Mistake { message: "a frame needs a panel before it" }
  panel.add_frame(@drums[panel.drum].parts, words)
}

fn Parser.finish_panel(edit self) {
  panel = @draft.take() else return
  edit drum = @drums[panel.drum]
  panel.finish(edit drum)
}

// The panel that's being read. Its bulbs and parts go straight onto its drum.
type Draft {
  line: Int,
  name: Text,
  drum: Size,
  origin: Point,
  feed: Size?,
  first_bulb: Size,
  part_names: Names = Names { kind: "part" },
  frames: List<BitSet> = [],
  unframed_line: Int? = none,  // the first line of bulbs that has no frame below it yet
}

// Statements that follow one another with the same name make one part.
fn Draft.add_bulbs(edit self, edit drum: Drum, line: Int, name: Str, lamp: Size, points: [Point]) {
  if @part_names.get(name) != drum.parts.size - 1 {
    @part_names.define(name, drum.parts.size)
    drum.parts.push(Part { name, first_bulb: drum.bulbs.size, bulb_count: 0 })
  }

  part = drum.parts.size - 1
  drum.parts[part].bulb_count += points.size
  for point in points {
    position = Point { x: @origin.x + point.x, y: @origin.y + point.y }
    drum.bulbs.push(Bulb { position, lamp, panel: drum.panels.size, part })
  }

  if @unframed_line is none { @unframed_line = line }
}

fn Draft.add_frame(edit self, parts: [Part], words: [Str]) {
  var lit = BitSet.new()
  for word in words { @select(parts, word, edit lit) }
  @frames.push(lit)
  @unframed_line = none
}

// Checks what can only be known once the whole panel has been read, and adds it to its drum.
fn Draft.finish(take self, edit drum: Drum) {
  Draft { line, name, feed, first_bulb, frames, unframed_line, .. } = take self
  bulb_count = drum.bulbs.size - first_bulb
  if bulb_count == 0 { fail Error { line, message: "panel {name} has no bulbs" } }
  if frames.is_empty() { fail Error { line, message: "panel {name} has no frames" } }
  if unframed_line is not none {
    fail Error { line: unframed_line, message: "no frame comes after these bulbs" }
  }

  drum.panels.push(Panel { name, first_bulb, bulb_count, frames, feed })
}

// Lights the bulbs that a word names: petal, petal:3, petal:3-9, petal:3-9/2 or petal:3/2.
fn Draft.select(self, parts: [Part], word: Str, edit lit: BitSet) {
  (name, numbers) = word.cut(':')
  part = parts[@part_names.find(name)]
  (first, last, stride) = selection(numbers else "1/1", part.bulb_count)
    else fail values.expected("bulbs from 1 to {part.bulb_count}, as N, N-M, N-M/K or N/K", word)

  start = part.first_bulb - @first_bulb
  if stride == 1 {
    _ = lit.add_range(start + first - 1, start + last)
  } else {
    for taken in 0..=(last - first) / stride { lit.add(start + first - 1 + taken * stride) }
  }
}

// Returns the first bulb, the last and the stride. Bulbs are counted from 1.
fn selection(text: Str, bulb_count: Int) -> (Int, Int, Int)? {
  (range, stride_text) = text.cut('/')
  (first_text, last_text) = range.cut('-')
  first = try first_text.to_int()
  stride = try (stride_text else "1").to_int()
  last = if last_text is some(digits) {
    try digits.to_int()
  } else if stride_text is none {
    first
  } else {
    bulb_count
  }

  if 1 <= first <= last <= bulb_count and stride >= 1 { (first, last, stride) } else { none }
}
