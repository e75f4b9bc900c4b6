fn teeth(motor_turns: Int, drum_turns: Int) -> Text {
  train_for(motor_turns, drum_turns).pairs.map(pair => "{pair.driver}:{pair.driven}").join(" ")
}

test "a simple ratio is met exactly" {
  expect teeth(7, 7) == ""
  expect teeth(5, 2) == "12:30"
  expect teeth(2, 5) == "30:12"
  expect teeth(20, 1) == "12:30 12:96"
  expect teeth(576, 5) == "12:96 12:27 15:96"
}

fn is_close(motor_turns: Int) -> Bool {
  (train_for(motor_turns, 60_000).ratio() * 60_000.0 / F64(motor_turns)).is_near(1.0, 0.001)
}

test "the most extreme ratios that a design can ask for are within 0.1%" {
  expect is_close(each(1, 59_999, 60_001, 1_919_999, 9_973 * 59_999 * 15_683))
}

test "any ratio is within 0.1%" (motor_turns: u32) { expect is_close(Int(motor_turns) + 1) }
