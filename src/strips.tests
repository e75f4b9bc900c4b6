test "neighboring steps share one strip" {
  expect lay_out(BitSet.of([0, 1, 3, 5]), 6).map(strip => (strip.start, strip.end))
    == [(0, 2), (3, 4), (5, 6)]
  expect lay_out(BitSet.new(), 6).is_empty()
  expect lay_out(BitSet.of([0]), 1) == [Strip { start: 0, end: 1 }]
}

fn touches(spans: [Span], middle: F64, brush: F64, around: F64) -> Bool {
  [middle - around, middle, middle + around].any(at => {
    spans.any(span => span.from < at + brush / 2.0 and at - brush / 2.0 < span.to)
  })
}

type Brush = Int where 1 <= it <= 20

test "a real brush conducts from the start of each lit step to its end, and at no other time" (
  first: Bool,
  others: List<Bool>,
  brush: Brush,
  spare: u8,
) {
  lit = [first] + others
  var timing = BitSet.new(), drum = Drum { name: "d", frame_time: 1, diameter: 1, brush, pitch: 9 }
  for step, is_lit in lit {
    if is_lit { timing.add(step) }
  }

  drum.diameter = turn.least_diameter(drum, lit.size).to_int_clamped() + spare
  around = 3.141592653589793 * F64(drum.diameter)
  spans = copper(lay_out(timing, lit.size), drum, lit.size)
  expect spans.all(span => span.to - span.from >= 1.0)
  for step, is_lit in lit {
    for part in [0.001, 0.5, 0.999] {
      expect touches(spans, (F64(step) + part) / F64(lit.size) * around, F64(brush), around)
        == is_lit
    }
  }
}
