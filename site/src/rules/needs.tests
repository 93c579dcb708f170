import ../fixtures/books { book_of, januaries, month, monthly, plain, small_book }
import ./amounts { Price }

test "a figure is overdue once its month is over" {
  expect overdue(small_book(), 1, month("Feb 2025")) == []
  expect overdue(small_book(), 1, month("Mar 2027")) == [month("Feb 2025"), month("Feb 2027")]
}

test "a second reading needs its own months, and a contract is named once" {
  var book = small_book()
  book.contracts[1].other_reading = Clause { ..plain, delay: 2, base_month: month("Apr 2021") }
  found = readers(book, 1)
  expect found[month("Apr 2021")] == ["Lease"]
  expect found[month("Feb 2022")] == ["Lease", "Support"]
  expect readers(book, 2).size == 0
}

test "a contract with no anniversary waits for no figure" {
  var book = small_book()
  book.contracts[2].terms = Terms { ..book.contracts[2].terms, start: month("Mar 2022"), years: 1 }
  expect overdue(book, 1, month("Feb 2025")) == []
}

test "a figure is asked for just when a price is provisional" {
  var book = small_book()
  _ = book.contracts.swap_remove(1)
  edit terms = book.contracts[2].terms
  terms.start = month(each("Feb 2020", "Feb 2021", "Mar 2021", "Feb 2024"))
  terms.years = each(1..=6)
  terms.clause.delay = each(0, 1, 12)

  is_waiting = book.entries()[0].audit.anniversaries.any(it => it?.is_provisional == true)
  expect overdue(book, 1, month("Jan 2040")).is_empty() == not is_waiting
}

test "a figure isn't asked for once its own price and the next are both agreed, or past the term" {
  (agreed, expected): (List<Int>, List<Int>) = each(
    ([2023], [2021, 2022, 2023, 2024]),
    ([2022], [2022, 2023, 2024]),
    ([2024], [2021, 2022, 2023]),
    ([2022, 2023], [2023, 2024]),
    ([2022, 2023, 2024], []),
  )

  clause = Clause { ..plain, method: each(:last_price, :starting_price) }
  contract = monthly(clause: clause, agreed: agreed.map(year => (year, Price(1000))))
  book = book_of(januaries([]), [contract])
  expect overdue(book, 1, month("Jan 2040")).map(it => it.year()) == expected
}

test "a provisional price waits for every missing figure before it" {
  audit = small_book().entries()[0].audit
  waits_for = [3, 5, 6, 7].map(number => missing_months(audit, [number]).map(it => "{it}"))
  expect waits_for
    == [[], ["Feb 2025"], ["Feb 2025", "Feb 2027"], ["Feb 2025", "Feb 2027", "Feb 2028"]]
}

test "a price waits for no figure before an agreed one" {
  (clause, expected): (Clause, List<Text>) = each(
    (plain, ["Jan 2024", "Jan 2025", "Jan 2026"]),
    (Clause { ..plain, method: :starting_price }, ["Jan 2024", "Jan 2026"]),
    (Clause { ..plain, cap: 5, excess: :carried_until_used }, ["Jan 2024", "Jan 2025", "Jan 2026"]),
  )

  contract = monthly(years: 6, clause: clause, agreed: [(2023, 1000), (2024, 1000)])
  book = book_of(januaries([]), [contract])
  expect missing_months(book.entries()[0].audit, [5]).map(it => "{it}") == expected
}
