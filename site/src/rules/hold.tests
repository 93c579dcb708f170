import ../fixture { january_book, monthly }
import ./book { Book }
import ./clause { Clause }
import ./helpers { month }
import ./index { Series }
import ./level { Link }

// The link of January 2023 is mistyped. The index is restarted again in January 2024, rightly.
fn mistyped() -> Book {
  var book = january_book([])
  book.indexes[1].series[1].link.earlier = 121.2

  var newest = Series {
    name: "2024 = 100",
    link: Link { earlier: 103, later: 100 },
    link_month: month("Jan 2024"),
  }

  newest.enter(month("Jan 2025"), 102)
  book.indexes[1] = book.index(1).with_series(newest)
  book
}

// The holds on a quarterly contract with just these invoices.
fn holds_on(book: Book, start: Str, billed: [Text]) -> List<Hold> {
  var contract = Contract { ..monthly("A", []), period: :quarter }
  contract.terms.start = month(start)
  for name in billed { contract.invoices[month(name)] = 1000 }

  book.audit(contract, contract.terms.clause).holds
}

test "a link holds from the first price that's measured across it, and for all that follow" {
  expect holds_on(mistyped(), "Jan 2021", []) == []
  expect holds_on(mistyped(), "Jan 2021", ["Oct 2023"]) == []
  expect holds_on(mistyped(), "Jan 2021", ["Jan 2024"]) == [:doubtful_link(1)]
  expect holds_on(mistyped(), "Jan 2021", ["Oct 2025"]) == [:doubtful_link(1)]
}

test "a link doesn't hold a contract whose figures all come after it" {
  expect holds_on(mistyped(), "Jan 2024", ["Jan 2025", "Jan 2026"]) == []
}

test "a figure that stands in is measured across the link too" {
  expect holds_on(mistyped(), "Jun 2023", ["Jun 2024"]) == [:doubtful_link(1)]
}

test "from the starting price, a link holds a later price only if there's a floor or a cap" {
  // The figure for 2022 is on the new base, and the one for 2023 on the old.
  var book = mistyped()
  book.indexes[1].series[0].enter(month("Jan 2022"), none)
  book.indexes[1].series[1].enter(month("Jan 2022"), 98)

  clause = Clause { index_id: 1, method: :starting_price }
  expect book.audit(monthly("A", [(2022, 1000)]), clause).holds == [:doubtful_link(1)]
  expect book.audit(monthly("A", [(2023, 1000)]), clause).holds == []
  expect book.audit(monthly("A", [(2023, 1000)]), Clause { ..clause, floor: 0 }).holds
    == [:doubtful_link(1)]
}

test "a price that's too large holds only the invoices that are left with none" {
  var book = january_book([])
  book.indexes[1].series[0].enter(month("Jan 2022"), 9_000_000)

  clause = Clause { index_id: 1, method: :starting_price }
  expect book.audit(monthly("A", [(2022, 1000)]), clause).holds == [:no_price]
  expect book.audit(monthly("A", [(2023, 1120)]), clause).totals?.under == 24
}

test "every reason is given" {
  var book = mistyped()
  book.indexes[1].series[2].link.earlier = 130
  expect holds_on(book, "Jan 2021", ["Feb 2021", "Jan 2025"])
    == [:not_due, :doubtful_link(1), :doubtful_link(2)]
  expect book.audit(monthly("A", []), Clause { index_id: 1 }).doubtful_links(4) == [1, 2]
  expect holds_on(book, "Jan 2021", ["Jan 2026"]) == [:not_due]

  book.indexes[1].series[2].enter(month("Jan 2025"), 10_000_000)
  expect holds_on(book, "Jan 2021", ["Jan 2024", "Jan 2025"]) == [:no_price, :doubtful_link(1)]
}

// The holds on a contract with one agreed price. The change for 2024 is across the mistyped link.
fn holds_if_agreed(agreed: Str, billed: Int, clause: Clause) -> List<Hold> {
  var contract = monthly("A", [])
  contract.terms.years = 6
  contract.invoices[month("Jan {billed}")] = 1000
  contract.terms.agreed[month(agreed)] = 1160
  mistyped().audit(contract, clause).holds
}

const capped = Clause { index_id: 1, cap: 5, excess: :carried_until_used }

test "an agreed price is never doubtful, and the prices before it stay as they were" {
  clause = each(capped, Clause { index_id: 1 }, Clause { index_id: 1, method: :starting_price })
  expect holds_if_agreed("Jan 2024", 2024, clause) == []
  expect holds_if_agreed("Jan 2024", 2025, clause) == []
  expect holds_if_agreed("Jan 2025", 2025, clause) == []
  expect holds_if_agreed("Jan 2025", 2024, clause) == [:doubtful_link(1)]
  expect holds_if_agreed("Jan 2023", 2024, clause) == [:doubtful_link(1)]
}

test "a doubt never goes past an agreed price" {
  clause = each(
    capped,
    Clause { ..capped, excess: :carried_one_year },
    Clause { ..capped, method: :starting_price },
    Clause { ..capped, cap: none },
  )

  expect holds_if_agreed("Jan 2025", 2026, clause) == []
}
