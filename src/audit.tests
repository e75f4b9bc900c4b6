import ./parse

const sample = """
  limit 10
  lamp a watts=5
  drum d
  panel p drum=d
    line row a 3 0,0 2,0
    frame row
    frame
  """

// Each circuit is its bulbs, and the steps at which its one strip starts and ends.
fn accepts(circuits: [(List<Size>, Int, Int)]) -> Bool {
  show = parse.parse(sample)
  built = circuits.map(((bulbs, start, end)) => Circuit { bulbs, strips: [Strip { start, end }] })
  passes(show, show.drums[0], 2, built)
}

test "right circuits pass" { expect accepts([([0, 1], 0, 1), ([2], 0, 1)]) }

test "a bulb that's left out or wired twice is caught" {
  expect not accepts([([0, 1], 0, 1)])
  expect not accepts([([0, 1], 0, 1), ([1, 2], 0, 1)])
}

test "an overload is caught" { expect not accepts([([0, 1, 2], 0, 1)]) }

test "a strip that's too long or in the wrong place is caught" {
  expect not accepts([([0, 1], 0, 1), ([2], each(0, 1), 2)])
}
