import ../fixtures/books { book_of, linked_index, monthly }

test "every held contract is named, and those with the same reasons share a warning" {
  var book = book_of(
    linked_index(),
    ["A", "B", "C", "D"].map(name => monthly(name: name, years: 5, billed: [(2022, 1000)])),
  )
  for id in [1, 4] { book.contracts[id].period = :quarter }

  book.contracts[3].period = :year
  book.contracts[3].terms.clause.base_month = book.contracts[3].terms.month_of(1)
  expect warnings(book.entries()) == [
    "The totals leave out A and D, since an invoice is in a month when none is due.",
    "The totals leave out C, since an invoice is in a month when none is due, and an invoice has "
      + "no price.",
  ]
}
