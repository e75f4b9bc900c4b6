// Reads the words of one statement in a design file. Each number's range is checked here.
import ./design { Milliseconds, Millimeters, Milliwatts, Point, Rpm, Steady, Watts }

const max_coordinate = 1e9

pub data Mistake { message: Text }

pub fn expected(what: Str, word: Str) -> Mistake {
  Mistake { message: "expected {what}, but found \"{word}\"" }
}

pub fn usage(form: Str) -> Mistake { Mistake { message: "write this as: {form}" } }

pub fn load(word: Str) -> Milliwatts {
  if Watts.read(word) is some(watts) and Milliwatts.of(watts.units) is some(value) { return value }
  fail expected("watts from 0.001 to 1000000", word)
}

pub fn milliseconds(word: Str) -> Milliseconds {
  if word.to_int() is some(n) and Milliseconds.of(n) is some(value) { return value }
  fail expected("whole milliseconds from 1 to 60000", word)
}

pub fn millimeters(word: Str) -> Millimeters {
  if word.to_int() is some(n) and Millimeters.of(n) is some(value) { return value }
  fail expected("whole millimeters from 1 to 10000", word)
}

pub fn rpm(word: Str) -> Rpm {
  if word.to_int() is some(n) and Rpm.of(n) is some(value) { return value }
  fail expected("whole turns a minute from 1 to 10000", word)
}

pub fn bulb_count(word: Str) -> Size {
  if word.to_int() is some(n) and 1 <= n <= 1_000_000 { return n }
  fail expected("a count from 1 to 1000000", word)
}

pub fn number(word: Str) -> F64 {
  if word.to_float() is some(value) and value.abs() <= max_coordinate { return value }
  fail expected("a number within a billion of 0", word)
}

pub fn point(word: Str) -> Point {
  (x, some(y)) = word.cut(',') else fail expected("a point such as 120,-40", word)
  Point { x: number(x), y: number(y) }
}

pub fn color(word: Str) -> [u8; 3] {
  if word.size == 6 and word.parse_digits(16) is some(rgb) {
    return [u8.wrap(rgb >> 16), u8.wrap(rgb >> 8), u8.wrap(rgb)]
  }

  fail expected("a color such as ffb020", word)
}

pub fn steady(word: Str) -> Steady {
  Steady.from_name(word) else fail expected("track or direct", word)
}

pub fn name(word: Str) -> Str {
  if word.has(':') or word.has('=') or word.char_list().any(c => c.is_unsafe_to_print()) {
    fail expected("a name with no colon, equals sign or control character", word)
  }

  word
}

// Reads words of the form key=value.
pub fn settings(words: [Str], known: [Str]) -> Map<Text, Text> {
  var found = Map<Text, Text>()
  for word in words {
    (key, value) = word.cut('=')
    if value is not some(text) or not known.has(key) {
      fail expected("one of {known.map(each => "{each}=").join(" ")}", word)
    }

    if found.has(key) { fail Mistake { message: "{key}= is given twice" } }
    found[key] = text
  }

  found
}
