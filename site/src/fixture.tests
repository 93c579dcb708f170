// A small book for the page tests, whose prices can be worked out by hand.
//
// The index moves by 10%, 2% and 3% to February 2024, the last of those across a change of base.
// February 2025 is missing, and February 2026 is 4% above February 2024.
import ./rules/amounts { Figure, Price }
import ./rules/book { Book }
import ./rules/clause { Clause }
import ./rules/contract { Contract }
import ./rules/helpers { index_of, month }
import ./rules/index { Series }
import ./rules/level { Link }
import ./rules/schedule { Terms }

pub fn small_book() -> Book {
  var new_base = Series {
    name: "2023 = 100",
    link: Link { earlier: 112.2, later: 100 },
    link_month: month("Feb 2023"),
  }

  new_base.figures[month("Feb 2024")] = 103
  new_base.figures[month("Feb 2026")] = 107.12

  var book = Book {}
  old_base = index_of([("Feb 2021", 100), ("Feb 2022", 110), ("Feb 2023", 112.2)])
  _ = book.add_index(old_base.with_series(new_base))
  _ = book.add_contract(lease())
  _ = book.add_contract(support())
  book
}

// Its prices are 1,000, 1,050, 1,102.50 and 1,157.63, and provisionally 1,169.21 from April 2025.
// It was overbilled by 4 × 50, and then underbilled by 4 × 2.50 and 4 × 57.63.
fn lease() -> Contract {
  clause = Clause { index_id: 1, delay: 2, floor: 1, cap: 5, excess: :carried_until_used }
  var contract = Contract {
    name: "Lease",
    supplier: "Landlord Ltd",
    customer: "Tenant LLP",
    period: :quarter,
    terms: Terms { start: month("Apr 2021"), years: 8, price: 1000, clause },
  }

  contract.record(month("Apr 2021"), month("Jan 2022"), 1000)
  contract.record(month("Apr 2022"), month("Apr 2025"), 1100)
  contract
}

// Its prices are 500, 510 and 525.30, and it was overbilled by 30.
fn support() -> Contract {
  terms = Terms { start: month("Feb 2022"), years: 3, price: 500, clause: Clause { index_id: 1 } }
  var contract = Contract { name: "Support", period: :year, terms }
  contract.record(month("Feb 2023"), month("Feb 2023"), 540)
  contract
}

// Its one contract has no delay, and a second reading whose base month is December 2020. That's too
// late if the contract starts before 2020.
pub fn book_with_second_base(start: Str) -> Book {
  clause = Clause { index_id: 1 }
  var contract = Contract {
    name: "Storage",
    period: :year,
    terms: Terms { start: month(start), years: 2, price: 100, clause },
    other_reading: Clause { ..clause, base_month: month("Dec 2020") },
  }

  contract.record(contract.terms.start, contract.last_month(), 100)

  var book = Book {}
  _ = book.add_index(index_of([("Jun 2019", 100), ("Jun 2020", 104), ("Dec 2020", 130)]))
  _ = book.add_contract(contract)
  book
}

// Its index has the same figures as the small book's, but for each January from 2021 to 2024.
pub fn january_book(contracts: [Contract]) -> Book {
  var new_base = Series {
    name: "2023 = 100",
    link: Link { earlier: 112.2, later: 100 },
    link_month: month("Jan 2023"),
  }

  new_base.figures[month("Jan 2024")] = 103

  var book = Book {}
  old_base = index_of([("Jan 2021", 100), ("Jan 2022", 110), ("Jan 2023", 112.2)])
  _ = book.add_index(old_base.with_series(new_base))
  for contract in contracts { _ = book.add_contract(contract) }

  book
}

// A contract for that book, with twelve invoices in each year that's given. Its prices are 1,000,
// 1,100, 1,122 and 1,155.66, and provisionally 1,155.66 again in 2025.
pub fn monthly(name: Str, billed: [(Int, Price)]) -> Contract {
  terms = Terms { start: month("Jan 2021"), years: 5, price: 1000, clause: Clause { index_id: 1 } }
  var contract = Contract { name, period: :month, terms }
  for (year, amount) in billed {
    contract.record(month("Jan {year}"), month("Dec {year}"), amount)
  }

  contract
}

// It has one contract, which starts in January 2021 at £1,000 a month for 4 years, and a figure or
// a gap for each January from 2021.
pub fn four_year_book(figures: [Figure?], clause: Clause, billed: [(Int, Price)]) -> Book {
  var index = index_of([])
  for at, figure in figures { index.series[0].enter(month("Jan {2021 + at}"), figure) }

  var contract = monthly("A", billed)
  contract.terms = Terms { ..contract.terms, years: 4, clause }

  var book = Book {}
  _ = book.add_index(index)
  _ = book.add_contract(contract)
  book
}
