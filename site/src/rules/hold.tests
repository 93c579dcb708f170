import ../fixtures/books { book_of, linked_index, mistyped_index, month, monthly, plain, restart }
import ./book { Book }
import ./clause { Clause }

// The link of January 2023 is mistyped. The index is restarted again in January 2024, rightly.
fn restarted_twice() -> Book {
  book_of(restart(mistyped_index(), "Jan 2024", 102, [102]), [])
}

// The holds on a quarterly contract with just these invoices.
fn holds_on(book: Book, start: Str, billed: [Text]) -> List<Hold> {
  var contract = Contract { ..monthly(years: 5), period: :quarter }
  contract.terms.start = month(start)
  for name in billed { contract.invoices[month(name)] = 1000 }

  book.audit(contract, contract.terms.clause).holds
}

test "a link holds from the first price that's measured across it, and for all that follow" {
  expect holds_on(restarted_twice(), "Jan 2021", []) == []
  expect holds_on(restarted_twice(), "Jan 2021", ["Oct 2023"]) == []
  expect holds_on(restarted_twice(), "Jan 2021", ["Jan 2024"]) == [:doubtful_link(1)]
  expect holds_on(restarted_twice(), "Jan 2021", ["Oct 2025"]) == [:doubtful_link(1)]
}

test "a link doesn't hold a contract whose figures all come after it" {
  expect holds_on(restarted_twice(), "Jan 2024", ["Jan 2025", "Jan 2026"]) == []
}

test "a figure that stands in is measured across the link too" {
  expect holds_on(restarted_twice(), "Jun 2023", ["Jun 2024"]) == [:doubtful_link(1)]
}

test "from the starting price, a link holds a later price only if there's a floor or a cap" {
  // The figure for 2022 is on the new base, and the one for 2023 on the old.
  var book = restarted_twice()
  book.indexes[1].series[0].enter(month("Jan 2022"), none)
  book.indexes[1].series[1].enter(month("Jan 2022"), 98)

  clause = Clause { ..plain, method: :starting_price }
  expect book.audit(monthly(years: 5, billed: [(2022, 1000)]), clause).holds == [:doubtful_link(1)]
  expect book.audit(monthly(years: 5, billed: [(2023, 1000)]), clause).holds == []
  expect book.audit(monthly(years: 5, billed: [(2023, 1000)]), Clause { ..clause, floor: 0 }).holds
    == [:doubtful_link(1)]
}

test "a price that's too large holds only the invoices that are left with none" {
  var book = book_of(linked_index(), [])
  book.indexes[1].series[0].enter(month("Jan 2022"), 9_000_000)

  clause = Clause { ..plain, method: :starting_price }
  expect book.audit(monthly(years: 5, billed: [(2022, 1000)]), clause).holds == [:no_price]
  expect book.audit(monthly(years: 5, billed: [(2023, 1120)]), clause).totals?.under == 24
}

test "every reason is given" {
  var book = restarted_twice()
  book.indexes[1].series[2].link.earlier = 130
  expect holds_on(book, "Jan 2021", ["Feb 2021", "Jan 2025"])
    == [:not_due, :doubtful_link(1), :doubtful_link(2)]
  expect book.audit(monthly(years: 5), plain).doubtful_links(4) == [1, 2]
  expect holds_on(book, "Jan 2021", ["Jan 2026"]) == [:not_due]

  book.indexes[1].series[2].enter(month("Jan 2025"), 10_000_000)
  expect holds_on(book, "Jan 2021", ["Jan 2024", "Jan 2025"]) == [:no_price, :doubtful_link(1)]
}

// The holds on a contract with one agreed price. The change for 2024 is across the mistyped link.
fn holds_if_agreed(agreed: Int, billed: Int, clause: Clause) -> List<Hold> {
  var contract = monthly(years: 6, agreed: [(agreed, 1160)])
  contract.invoices[month("Jan {billed}")] = 1000
  restarted_twice().audit(contract, clause).holds
}

const capped = Clause { ..plain, cap: 5, excess: :carried_until_used }

test "an agreed price is never doubtful, and the prices before it stay as they were" {
  clause = each(capped, plain, Clause { ..plain, method: :starting_price })
  expect holds_if_agreed(2024, 2024, clause) == []
  expect holds_if_agreed(2024, 2025, clause) == []
  expect holds_if_agreed(2025, 2025, clause) == []
  expect holds_if_agreed(2025, 2024, clause) == [:doubtful_link(1)]
  expect holds_if_agreed(2023, 2024, clause) == [:doubtful_link(1)]
}

test "a doubt never goes past an agreed price" {
  clause = each(
    capped,
    Clause { ..capped, excess: :carried_one_year },
    Clause { ..capped, method: :starting_price },
    Clause { ..capped, cap: none },
  )

  expect holds_if_agreed(2025, 2026, clause) == []
}
