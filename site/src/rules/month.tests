test "a month is read as people and statistics offices write it" {
  text = each("Mar 2021", "march 2021", "2021 MAR", "2021-03", "3/2021", " 2021-03-01 ")
  expect Month.read(text) == Month.of(2021, 3)
}

test "text that isn't just one month is refused" {
  text = each("", "2021", "Ma 2021", "2021 Q1", "13/2021", "Mar 21", "2021-03-15", "3/1899")
  expect Month.read(text) is none
}

test "every month reads back as it's shown" {
  month = Month.of(each(1900, 2024, 2199), each(1..=12))
  expect Month.read("{month}") == month
  expect Month.read(month.in_full()) == month
}

expect "{Month.of(2021, 2).plus(-3)}" == "Nov 2020"
expect Month.of(2020, 12).plus(1).in_full() == "January 2021"
