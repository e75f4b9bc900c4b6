import ./parse

fn wired(steps: Size, panels: Str) -> List<List<Size>> {
  show = parse.parse("limit 10\nlamp four watts=4\nlamp three watts=3\ndrum d\n{panels}")
  wire(show, show.drums[0], steps).circuits.map(circuit => circuit.bulbs)
}

test "panels of different lengths share a circuit where their timing agrees" {
  panels = """
    panel short drum=d
      bulbs a three 0,0 1,0
      frame a:1
      frame a:2
    panel long drum=d
      bulbs b three 0,0 1,0
      frame b
      frame
      frame b:2
      frame
    """
  expect wired(4, panels) == [[0, 3], [1], [2]]
}

test "mixed loads are shared out to fill their circuits" {
  panel = "panel p drum=d\nbulbs a four 0,0 1,0\nline a three 4 0,1 3,1\nframe a"
  expect wired(1, panel) == [[0, 2, 3], [1, 4, 5]]
}

test "a bulb that's never lit still has a circuit" {
  expect wired(1, "panel p drum=d\nbulbs a four 0,0 1,0\nframe a:2") == [[0], [1]]
}

test "timings that differ in any one step of a long turn are told apart" {
  frames = List.filled_by(130, step => "frame a:{step + 1} a:131").join("\n")
  panel = "panel p drum=d\nline a three 132 0,0 9,0\n{frames}"
  expect wired(130, panel).size == 132
}
