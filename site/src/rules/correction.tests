import ../fixtures/books { month, monthly, plain }

// The first reading leaves its base month unsaid, so that's January 2021.
fn with_second(second: Clause) -> Contract { monthly(years: 5, other_reading: second) }

fn second_base(saved: Contract, start: Str, base_month: Month?) -> Month? {
  var entered = saved
  entered.terms.start = month(start)
  entered.terms.clause.base_month = base_month
  correct(saved, entered).other_reading?.base_month
}

test "a second reading that names the first's base month keeps to the first's" {
  saved = with_second(Clause { ..plain, delay: 1, base_month: month("Jan 2021") })
  expect second_base(saved, "Jan 2021", none) == month("Jan 2021")
  expect second_base(saved, "Jan 2021", month("Jun 2020")) == month("Jun 2020")
  expect second_base(saved, "Mar 2021", none) == month("Mar 2021")
}

test "one that leaves the first's base month unsaid only names it when it has to" {
  var saved = with_second(Clause { ..plain, cap: 5 })
  saved.terms.clause.base_month = month("Jan 2021")
  expect second_base(saved, "Jan 2021", month("Jan 2021")) is none
  expect second_base(saved, "Mar 2021", month("Jan 2021")) == month("Jan 2021")
}

test "one with a base month of its own keeps it" {
  saved = with_second(Clause { ..plain, base_month: month("Oct 2020") })
  expect second_base(saved, "Mar 2021", month("Jun 2020")) == month("Oct 2020")
}

test "no base month is named that couldn't be read back" {
  var saved = with_second(Clause { ..plain, base_month: month("Dec 2020") })
  saved.terms.clause.delay = 1
  expect second_base(saved, "Jan 1900", none) is none
}

test "new terms that leave the clause and the start alone leave the second reading alone" (
  second: Clause,
) {
  saved = with_second(Clause { ..second, base_month: none })
  entered = Contract { ..saved, name: "B", period: :year }
  expect correct(saved, entered) == entered
}

test "an agreed price stays with its month, which has to stay an anniversary" {
  saved = monthly(years: 5, agreed: [(2023, 1060)])

  (start, years, is_kept) = each(
    ("Jan 2021", 3, true),
    ("Jan 2022", 2, true),
    ("Jan 2020", 4, true),
    ("Jan 2021", 2, false),
    ("Jan 2019", 4, false),
    ("Feb 2021", 4, false),
    ("Jan 2023", 4, false),
    ("Jan 2024", 4, false),
  )

  entered = Contract { ..saved, terms: Terms { ..saved.terms, start: month(start), years } }
  if is_kept {
    expect correct(saved, entered) == entered
  } else {
    expect correct(saved, entered) fails Refusal.stranded_price(_)
  }
}
