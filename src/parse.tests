import random

const head = "limit 100\nlamp red watts=2.5\ndrum d\npanel p drum=d\n"
const row = head + "bulbs row red 0,0 1,0 2,0 3,0 4,0 5,0\n"

fn complaint(text: Str) -> Text {
  _ = parse(text) catch e { return "{e.line else 0}: {e.message}" }
  "accepted"
}

test "a design's settings and bulbs are read" {
  read = parse("""
    \u{feff}limit 60.5  # watts
    motor 960\r

    lamp লাল watts=2.5 color=ff2010 warm=30 cool=90
    drum gate frame=200 diameter=120 brush=2 pitch=10
    panel পদ্ম drum=gate at=100,-50
      bulbs petal লাল 1.5,2
      frame petal
      frame
    """)
  expect read.limit == 60_500 and read.motor == 960
  expect read.lamps == [Lamp { name: "লাল", load: 2500, color: [255, 32, 16], warm: 30, cool: 90 }]
  drum = read.drums[0]
  expect (drum.frame_time, drum.diameter, drum.brush, drum.pitch) == (200, 120, 2, 10)
  expect drum.bulbs.map(bulb => bulb.position) == [Point { x: 101.5, y: -48.0 }]
  expect drum.panels[0].frames.map(frame => frame.list()) == [[0], []]
}

test "a frame isn't lost after a comment that a carriage return ends" {
  frames = parse("{row}frame row:1 # one\rframe row:2").drums[0].panels[0].frames
  expect frames.map(frame => frame.list()) == [[0], [1]]
}

test "a setting that's left out has the value that README.md gives" {
  read = parse("{row}frame")
  (lamp, drum) = (read.lamps[0], read.drums[0])
  expect read.motor == 1440
  expect lamp.color == [0xff, 0xd9, 0xa0] and (lamp.warm, lamp.cool) == (40, 120)
  expect (drum.frame_time, drum.diameter, drum.brush, drum.pitch) == (250, 150, 3, 15)
  expect drum.steady == :track
}

test "a drum says how its always-lit circuits are wired" {
  word = each("track", "direct")
  text = "{row}frame".replace("drum d\n", "drum d steady={word}\n")
  expect parse(text).drums[0].steady.name == word
}

fn lit_by(words: Str) -> List<Size> {
  parse("{row}frame {words}").drums[0].panels[0].frames[0].list()
}

test "a frame names whole parts, single bulbs, ranges and strides" {
  expect lit_by("row") == [0, 1, 2, 3, 4, 5]
  expect lit_by("row:6 row:2 row:2") == [1, 5]
  expect lit_by("row:2-4") == [1, 2, 3]
  expect lit_by("row:2/2") == [1, 3, 5]
  expect lit_by("row:1-4/2") == [0, 2]
  expect lit_by("row:3/9223372036854775807") == [2]
}

test "a selection outside its part is refused" {
  word = each("row:0", "row:7", "row:3-2", "row:1-7", "row:1/0", "row:", "row:-1", "row:x")
  expect complaint("{row}frame {word}").starts_with("6: expected bulbs from 1 to 6")
}

test "each panel counts its own bulbs, and a part may take several statements" {
  second = "panel q drum=d\nbulbs dot red 0,0\nbulbs row red 1,0\nbulbs row red 2,0\nframe row:2"
  drum = parse("{row}frame\n{second}").drums[0]
  expect (drum.panels[1].first_bulb, drum.panels[1].bulb_count) == (6, 3)
  expect drum.panels[1].frames[0].list() == [2]
  expect drum.parts[2] == Part { name: "row", first_bulb: 7, bulb_count: 2 }
}

test "a panel may go back to an earlier drum" {
  between = "drum e\npanel q drum=e\nbulbs dot red 0,0\nframe dot"
  drums = parse("{row}frame\n{between}\npanel r drum=d\nbulbs dot red 0,0 1,0\nframe dot:2").drums
  expect drums[0].bulbs.map(bulb => bulb.panel) == [0, 0, 0, 0, 0, 0, 1, 1]
  expect drums[0].panels[1].first_bulb == 6 and drums[0].panels[1].frames[0].list() == [1]
  expect drums[1].bulbs.size == 1 and drums[1].panels.map(panel => panel.name) == ["q"]
}

// A `frame` here lights every part that's above it in its panel.
type Line = new_part | same_part | frame | blank
type Lines = List<Line> where it.size <= 8

// What's wrong with a panel whose own line has this number, if anything is.
fn plain_complaint(number: Int, lines: [Line]) -> Text? {
  if lines.all(line => line is :frame | :blank) { return "{number}: panel p{number} has no bulbs" }
  if not lines.has(:frame) { return "{number}: panel p{number} has no frames" }
  for at, line in lines {
    if line is :new_part | :same_part and not lines[at..].has(:frame) {
      return "{number + 1 + at}: no frame comes after these bulbs"
    }
  }

  none
}

test "a design is accepted just if a frame of its own panel can light each bulb" (
  first: Lines,
  second: Lines?,
) {
  var text = "limit 9\nlamp a watts=1\ndrum d", expected: Text? = none
  for lines in [first, second].filter_map(panel => panel) {
    number = text.count("\n") + 2
    expected = expected else plain_complaint(number, lines)
    text += "\npanel p{number} drum=d"
    var parts = List<Text>()
    for at, line in lines {
      if line is :new_part or (line is :same_part and parts.is_empty()) { parts.push("b{at}") }
      text += match line {
        :new_part => "\nbulbs {parts[parts.size - 1]} a 0,0"
        :same_part => "\nline {parts[parts.size - 1]} a 2 0,0 9,0"
        :frame => "\nframe {parts.join(" ")}"
        :blank => "\n# frame"
      }
    }
  }

  expect complaint(text) == (expected else "accepted")
  if expected is none {
    for panel in parse(text).drums[0].panels {
      expect panel.frames.last()?.list().size == panel.bulb_count
    }
  }
}

test "a mistake within a line is reported before the lack of a frame below it" {
  text = "{row}frame row\nbulbs dot red 0,0"
  expect complaint("{text}\nfrme dot").starts_with("8: expected a statement")
  expect complaint("{text}\nbulbs row red 0,0") == "8: there's already a part named row"
}

test "what a panel lacks is reported before a mistake in the next panel's statement" {
  expect complaint("{row}panel") == "4: panel p has no frames"
}

// Keyboards type the Bengali letter য় as one character or as two, which look just the same.
const spellings: [Str] = ["পা\u{9df}", "পা\u{9af}\u{9bc}"]

test "statements make one part, however their name's letters were typed" {
  (one, other) = (each(spellings), each(spellings))
  drum = parse("{head}bulbs {one} red 0,0\nbulbs {other} red 1,0\nframe {one}").drums[0]
  expect drum.panels[0].frames[0].list() == [0, 1]
  expect drum.parts == [Part { name: one, first_bulb: 0, bulb_count: 2 }]
}

test "any name is found, and can't be defined again, however its letters were typed" {
  (one, other) = (each(spellings), each(spellings))
  text = """
    limit 5
    lamp {one} watts=1
    drum {one}
    panel {one} drum={other}
    bulbs {one} {other} 0,0
    bulbs last {other} 0,0
    frame {other}
    """
  expect complaint(text) == "accepted"
  again = each("lamp _ watts=1", "drum _", "panel _ drum=_", "bulbs _ _ 0,0")
  expect complaint("{text}\n{again.replace("_", other)}").starts_with("8: there's already a")
}

test "a feed is declared once, before any drum that's tied to it" {
  (one, other) = (each(spellings), each(spellings))
  text = "feed d 9\nfeed {one} 0.5\n{row}frame"
  read = parse(text.replace("drum d\n", "drum d feed={other}\n"))
  expect read.feeds == [Feed { name: "d", rating: 9000 }, Feed { name: one, rating: 500 }]
  expect read.drums[0].feed == 1 and parse(text).drums[0].feed is none
  expect complaint("{text}\nfeed {other} 1") == "9: there's already a feed named {other}"
  expect complaint("limit 100\nlamp gold watts=10\ndrum gate feed=red\nfeed red 50")
    == "3: no feed named red comes before this"
  expect complaint(each("feed red", "feed red 5 W")) == "1: write this as: feed NAME WATTS"
}

test "a panel may name a feed that's declared above it" {
  (one, other) = (each(spellings), each(spellings))
  tied = "feed p 9\nfeed {one} 9\npanel q feed={other} drum=d\nbulbs dot red 0,0\nframe dot"
  drum = parse("{row}frame\n{tied}\npanel r drum=d\nbulbs dot red 0,0\nframe dot").drums[0]
  expect drum.panels.map(panel => panel.feed) == [none, 1, none] and drum.feed is none
  expect complaint(each("panel", "panel p at=0,0"))
    == "1: write this as: panel NAME drum=DRUM [at=X,Y] [feed=NAME]"
}

test "a # in the middle of a word doesn't hide the rest of its line" {
  gate = "drum gate#2 frame=100\npanel q drum=gate#2 at=500,0\nbulbs dot red 0,0\nframe dot"
  drum = parse("{row}frame\n{gate}").drums[1]
  expect drum.frame_time == 100 and drum.bulbs[0].position.x == 500.0
  expect complaint("{row}frame row#1 row#2") == "6: no part named row#1 comes before this"
  expect complaint("lamp a watts=1 color=#ff0000")
    == "1: expected a color such as ffb020, but found \"#ff0000\""
}

// Returns the design with its names taken out.
fn read_with_names(lamp: Str, drum: Str, panel: Str, part: Str) -> Design {
  var read = parse("""
    limit 5
    lamp {lamp} watts=2 warm=7  # a comment
    drum {drum} frame=100 #another
    panel {panel} drum={drum} at=5,5
    bulbs {part} {lamp} 0,0 1,0 2,0
    frame {part}:1 {part}:3
    """)
  read.lamps[0].name = ""
  read.drums[0].name = ""
  read.drums[0].panels[0].name = ""
  read.drums[0].parts[0].name = ""
  read
}

test "whatever sign a name has in it, the design means the same or is refused" {
  var names: List<Text> = ["a", "b", "c", "d"]
  plain = read_with_names(names[0], names[1], names[2], names[3])
  sign = Char(u8(each(33..127)))
  names[each(0..4)] += "{sign}1"
  odd = read_with_names(names[0], names[1], names[2], names[3]) catch _ {
    expect not sign.is_digit()
    return
  }

  expect odd == plain
}

test "a mistake is reported with its line" {
  expect complaint("") == "0: there's no panel"
  expect complaint(head) == "4: panel p has no bulbs"
  expect complaint("{row}panel q drum=d") == "4: panel p has no frames"
  expect complaint("{row.trim_prefix("limit 100")}frame") == "0: there's no load limit"
  expect complaint("{row}frame\ndrum spare") == "0: drum spare has no panel"
  expect complaint("{row}frame leaf") == "6: no part named leaf comes before this"
  expect complaint("{row}limit 5") == "6: the limit is given twice"
  expect complaint("{row}bulbs dot red 0,0\nbulbs row red 0,0")
    == "7: there's already a part named row"
  expect complaint("motor 5\nmotor 6") == "2: the motor is given twice"
  expect complaint("bulbs a red 0,0") == "1: bulbs need a panel before them"
  expect complaint("frame") == "1: a frame needs a panel before it"
  expect complaint("drum d frame=1 frame=2") == "1: frame= is given twice"
  expect complaint("panel p size=2") == "1: expected one of drum= at= feed=, but found \"size=2\""
}

test "a design is read the same, or refused the same, whichever line endings it has" (seed: u64) {
  var rng = random.new(seed), lines = "{row}frame row:1\nframe row:2".lines().map(line => "{line}")
  extras = ["", "", " ", "# frame", "frame row:3", "bulbs row red 6,0", "glow"]
  for _ in 0..rng.below(5) {
    lines.insert(rng.below(lines.size + 1), extras[rng.below(extras.size)])
  }

  var plain = if each(false, true) { "\u{feff}" } else { "" }, mixed = copy plain
  for line in lines {
    whole = line + ["", "", " # one"][rng.below(3)]
    var ending = ["\n", "\r", "\r\n"][rng.below(3)]

    // A line feed straight after a carriage return would be a part of the same ending.
    if whole.is_empty() and mixed.ends_with("\r") and ending == "\n" { ending = "\r" }
    plain += "{whole}\n"
    mixed += whole + ending
  }

  expect complaint(mixed) == complaint(plain)
  if complaint(plain) == "accepted" { expect parse(mixed) == parse(plain) }
}

test "a value out of its range is refused" {
  line = each(
    "limit 0",
    "limit -1",
    "limit 1.0005",
    "motor 0",
    "feed a 0",
    "feed a 1000000.001",
    "feed a:b 1",
    "drum e frame=0",
    "drum e steady=yes",
    "drum e diameter=10001",
    "lamp a watts=1 color=fff",
    "lamp a:b watts=1",
    "lamp a\u{1b} watts=1",
    "glow",
  )
  expect complaint(line).starts_with("1: expected")
}

test "a point has to be two finite numbers" {
  expect complaint("{head}bulbs a red {each("1", "1,", "NaN,0", "0,inf", "1e300,0")}")
    .starts_with("5: expected")
}
