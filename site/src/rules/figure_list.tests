import ../fixtures/books { month }

test "a month and a figure are read however they're set apart" {
  line = each("Mar 2021 109.4", "\"2021 MAR\",\"109.4\"", "2021-03-01\t109.4\r", "3/2021; 109.40")
  expect read_line(line) == (month("Mar 2021"), 109.4)
}

test "a line that could be misread is skipped" {
  line = each(
    "2021,109.4",
    "2021 Q1,109.4",
    "Mar 2021",
    "Mar 2021 109,4",
    "2021-03 1,094.5",
    "Mar 2021 0",
  )
  expect read_list(line) == FigureList { skipped: [line] }
}

test "a month that comes twice keeps its first figure" {
  found = read_list("Date,Value\n\nMar 2021,109.4\nApr 2021,110\nMar 2021,99")
  expect found.figures.values() == [109.4, 110]
  expect found.skipped == ["Date,Value", "Mar 2021,99"]
}

test "a comma inside a year's average doesn't make it a month's figure" {
  line = each("2021\t1,194.5", "\"2021\",\"1,194.5\"", "2021;9,4")
  expect read_list(line) == FigureList { skipped: [line] }
}

test "nor does one in a line that's spaced or ended in another way" {
  line = each("2021 1,194.5", "2021, 1,194.5", "2021\t1 194.5", "2021;1,194.5;")
  expect read_list(line) == FigureList { skipped: [line] }
}

// Each way of setting out a line, as what comes before, between and after its cells.
const layouts: List<(Text, Text, Text)> = [
  ("", " ", ""),
  ("", "   ", ""),
  ("", "\t", ""),
  ("", ",", ""),
  ("", ", ", ""),
  ("", ",", ","),
  ("", ";", ";"),
  ("\"", "\",\"", "\""),
  ("\"", "\",\"", "\","),
]

test "no number is cut in two to make a month and a figure" {
  (before, between, after) = layouts[each(0..layouts.size)]
  label = each("2021", "Mar", "Mar 2021", "2021-03")
  (left, mark, right) = each(("1", ",", "194.5"), ("12", " ", "194.5"), ("9", ",", "4"))

  // These would be three cells, and are a month and its figure.
  if between == mark { return }
  expect read_line("{before}{label}{between}{left}{mark}{right}{after}") is none
}

test "a month and its figure are read in every layout" {
  (before, between, after) = layouts[each(0..layouts.size)]
  written = each("Mar 2021", "2021-03", "3/2021", "2021{between}3", "Mar{between}2021")
  expect read_line("{before}{written}{between}109.4{after}") == (month("Mar 2021"), 109.4)
}
