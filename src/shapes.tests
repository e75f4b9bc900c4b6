fn placed(shape: Shape, operands: Str) -> Text {
  shape.place(operands.words().list())
    .map(point => "{point.x.round().to_int_clamped()},{point.y.round().to_int_clamped()}")
    .join(" ")
}

test "bulbs are spaced evenly along a line, and around its corners" {
  expect placed(:line, "4 0,0 20,0 20,10") == "0,0 10,0 20,0 20,10"
  expect placed(:line, "1 5,5 9,9") == "5,5"
  expect placed(:line, "3 0,0 0,0 8,0 8,0") == "0,0 4,0 8,0"
  expect placed(:line, "2 7,7 7,7") == "7,7 7,7"
}

test "a closed shape has only one bulb where it meets itself" {
  expect placed(:line, "4 0,0 9,0 9,9 0,9 0,0") == "0,0 9,0 9,9 0,9"
  expect placed(:arc, "4 0,0 10 0 360") == "10,0 0,10 -10,0 0,-10"
  expect placed(:arc, "4 0,0 10 90 -270") == "0,10 10,0 0,-10 -10,0"
}

test "an arc may run either way, and a curve bends toward its control point" {
  expect placed(:arc, "3 100,0 10 180 0") == "90,0 100,10 110,0"
  expect placed(:curve, "3 0,0 50,100 100,0") == "0,0 50,50 100,0"
}

test "a shape with the wrong operands is refused" {
  expect placed(each(Shape.all), "") fails Mistake { .. }
  expect placed(:line, each("0 0,0 1,1", "1000001 0,0 1,1", "2 0,0")) fails Mistake { .. }
  expect placed(:curve, "5 0,0 1,1 2,2 3,3") fails Mistake { .. }
}

expect values.bulb_count("1000000") == 1_000_000
