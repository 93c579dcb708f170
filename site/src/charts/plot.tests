fn line_of(values: [F64]) -> Line {
  var line = Line { label: "", style: :main, strokes: [] }
  for year, value in values {
    line.add_step(Month.of(2020 + year, 4), Month.of(2021 + year, 4), value)
  }

  line
}

test "a line is scaled to round levels" {
  line = line_of([1000, 1150])
  frame = Frame.around([line], 272, 134) else panic("there's a line")
  expect frame.levels() == [1000, 1050, 1100, 1150]
  expect frame.januaries().map(month => month.year()) == [2021, 2022]
  expect frame.path(line) == "M56.0 110.0h0L156.0 110.0L156.0 10.0L256.0 10.0"
}

test "every point is inside the frame" (values: List<u32>) {
  frame = Frame.around([line_of(values.map(value => F64(value)))], 400, 200) else return
  expect values.all(value => top <= frame.y(F64(value)) <= 200 - bottom)
  expect 2 <= frame.levels().size <= 7 and frame.januaries().size <= 8
}
