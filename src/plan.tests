import random
import ./parse

fn refusal(text: Str) -> Text {
  _ = Plan(parse.parse(text)) catch Unbuildable(e) { return e.message }
  "accepted"
}

fn panels_of(frame_counts: [Int]) -> Text {
  frame_counts.map(n => "panel p{n} drum=d\nbulbs b a 0,0\n{"frame b\n".repeat(n)}").join("")
}

test "a bulb may reach the limit, but not pass it" {
  expect refusal("limit 5\nlamp a watts=5\nlamp unused watts=9\ndrum d\n{panels_of([1])}")
    == "accepted"
  expect refusal("limit 5\nlamp a watts=5.001\ndrum d\n{panels_of([1])}")
    == "one a bulb takes 5.001 W, which is over the limit of 5 W"
}

test "a drum that's too small for its panels is refused" {
  head = "limit 5\nlamp a watts=5\ndrum d diameter="
  expect refusal("{head}183\n{panels_of([11, 13])}") == "accepted"
  expect refusal("{head}182\n{panels_of([11, 13])}")
    == "drum d needs 143 steps for its panels to end together, and so a diameter of at least 183 mm"
  expect refusal("{head}900\n{panels_of(List.filled_by(50, n => n + 1))}")
    == "the panels on drum d take too long to end together"
}

test "a refusal names the fullest feed, and the earliest among equals" {
  var text = "limit 100"
  for n, (rating, watts) in [(60, 90), (2, 4), (10, 20)] {
    text += "\nfeed f{n} {rating}\nlamp l{n} watts={watts}\ndrum d{n} feed=f{n}"
    text += "\npanel p{n} drum=d{n}\nbulbs b l{n} 0,0\nframe b"
  }

  expect refusal(text) == "feed f1 would peak at 4 W, over its 2 W, in the best sharing found"
}

// No two bulbs fit on one circuit. Each feed is rated for just the bulbs that were drawn for it.
test "a show that fits four feeds is never refused, with up to twelve free circuits" (seed: u64) {
  set_time_limit(120s)
  var rng = random.new(seed), text = "limit 100\ndrum d0\ndrum d1", draws = [[[0; 3]; 2]; 4]
  for n in 0..each(6, 12) {
    (feed, drum, watts) = (rng.below(4), n % 2, 51 + rng.below(50))
    text += "\nlamp l{n} watts={watts}\npanel p{n} drum=d{drum}\nbulbs b l{n} 0,0"
    for edit draw in draws[feed][drum] {
      is_lit = rng.below(4) > 0
      text += if is_lit { "\nframe b" } else { "\nframe" }
      if is_lit { draw += watts }
    }
  }

  for feed, drums in draws {
    peak = drums.sum(steps => steps.max() else panic("a drum has steps"))
    text += "\nfeed f{feed} {max(peak, 1)}"
  }

  expect refusal(text) == "accepted"
}

// All the bulbs are always lit, so the limit alone decides which of them share a circuit.
fn with_ties(limit: Int, drum: Str, panels: [Str]) -> Text {
  var text = "limit {limit}\nfeed mains 99\nfeed generator 99\nlamp a watts=5\ndrum gate {drum}"
  for n, setting in panels {
    text += "\npanel p{n} drum=gate {setting}\nbulbs b a 0,0\nframe b"
  }

  text
}

test "panels that name different feeds are refused only if they share a circuit" {
  panels = ["feed=generator", "", "feed=mains"]
  expect refusal(with_ties(15, "", panels))
    == "circuit gate:1 is tied to feed generator by panel p0, and to feed mains by panel p2"
  expect Plan(parse.parse(with_ties(10, "", panels))).sharing == [[1, 0]]
}

test "a panel can't take a circuit off its drum's feed" {
  expect refusal(with_ties(5, "feed=mains", ["", "feed=generator", "feed=generator"]))
    == "circuit gate:2 is tied to feed mains by drum gate, and to feed generator by panel p1"
}

test "a drum and its panels may name the same feed" {
  text = with_ties(10, each("", "feed=generator"), List.filled(3, "feed=generator"))
  expect Plan(parse.parse(text)).sharing == [[1, 1]]
}

// What the artist meant for one bulb, kept apart from anything that the program read.
type Intent { watts: Int, lit: List<Bool> }

fn random_panel(edit rng: random.Rng, edit intents: List<Intent>) -> Text {
  var text = "", frames: List<Text> = List.filled(1 + rng.below(5), "frame")
  for number in 1..=1 + rng.below(each(6, 80)) {
    watts = 2 + rng.below(3)
    lit = List.filled_by(frames.size, _ => rng.below(2) == 1)
    text += "bulbs b w{watts} 0,0\n"
    for at, edit frame in frames {
      if lit[at] { frame += " b:{number}" }
    }

    intents.push(Intent { watts, lit })
  }

  text + frames.join("\n")
}

test "a plan does what the artist meant" (seed: u64) {
  var rng = random.new(seed), intents = List<Intent>()
  limit = 4 + rng.below(30)
  var text = "limit {limit}\nlamp w2 watts=2\nlamp w3 watts=3\nlamp w4 watts=4\ndrum d frame=125"
  for n in 0..1 + rng.below(3) {
    text += "\npanel p{n} drum=d\n{random_panel(edit rng, edit intents)}"
  }

  made = Plan(parse.parse(text))
  mechanism = made.mechanisms[0]
  var wired = List<Int>()
  for circuit in mechanism.wiring.circuits {
    expect 0 < circuit.bulbs.sum(bulb => intents[bulb].watts) <= limit
    for bulb in circuit.bulbs { wired.push(bulb) }
    for elapsed in 0..120 {
      is_on = circuit.strips.any(strip => strip.start <= elapsed % mechanism.steps < strip.end)
      expect circuit.bulbs.all(bulb => intents[bulb].lit[elapsed % intents[bulb].lit.size] == is_on)
    }
  }

  timings = intents.map(intent => List.filled_by(60, step => intent.lit[step % intent.lit.size]))
  expect mechanism.wiring.timing_count == Set.of(timings).size
  expect mechanism.wiring.circuits.size == mechanism.wiring.at_least
  expect wired.sorted() == List.filled_by(intents.size, bulb => bulb)
  expect mechanism.step_seconds(made.show).is_near(0.125, 0.000125)
}

const every_statement = """
  limit 9
  motor 60
  feed f 30
  feed g 9
  lamp a watts=2.5 color=ff8000 warm=9 cool=9
  drum d frame=99 diameter=50 brush=2 pitch=9 feed=f steady=direct
  panel p drum=d at=1,2 feed=f
  bulbs b a 0,0
  line c a 4 0,0 9,9
  curve c a 3 0,0 5,9 9,0
  arc e a 5 0,0 9 0 360
  frame b c:2-6/2
  frame e:3
  """

test "a damaged design is planned or refused, and never panics" (position: u16, new_byte: u8?) {
  var input = copy every_statement.bytes
  at = Int(position) % input.size
  if new_byte is some(byte) { input[at] = byte } else { input.truncate(at) }
  _ = refusal(input.utf8_lossy()) catch parse.Error(e) { e.message }
}
