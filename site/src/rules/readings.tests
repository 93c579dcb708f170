import ../fixtures/books { small_book }
import ./month { Month, first_year, last_year }

fn stake_against(other: Clause) -> Stake? {
  book = small_book()
  lease = book.contracts[1]
  stake(book.audit(lease, lease.terms.clause), book.audit(lease, other))
}

test "what's at stake is the difference over the invoices that have final prices" {
  clause = small_book().contracts[1].terms.clause

  // Without the carry-over, the prices are 1,050, 1,071 and 1,103.13.
  expect stake_against(Clause { ..clause, excess: :lost })
    == Stake { amount: 344, compared: 12, unsettled: 1 }
  expect stake_against(clause) == Stake { amount: 0, compared: 12, unsettled: 1 }
}

test "a price that's provisional on just the second reading is left out too" {
  clause = small_book().contracts[1].terms.clause
  expect stake_against(Clause { ..clause, delay: 3 }) == Stake { amount: 0, unsettled: 13 }
}

// Nobody can type, or open a file with, a year outside this range.
type Year = Int where first_year <= it <= last_year

test "a likely reading is a real alternative, is offered once, and can be saved" (
  year: Year,
  clause: Clause,
) {
  terms = Terms { start: Month.of(year, 1), years: 2, price: 100, clause }
  found = likely_readings(terms)
  expect not found.has(clause)
  expect Set.of(found).size == found.size
  expect found.all(
    other => other.base_month == clause.base_month or other.base_month?.can_be_saved() == true
  )
}

test "the other method is suggested just where it's allowed" (clause: Clause) {
  terms = Terms {
    start: Month.of(2021, 1),
    years: 2,
    price: 100,
    clause: Clause { ..clause, base_month: none },
  }

  carries_one_year = clause.cap is not none and clause.excess == :carried_one_year
  found = likely_readings(terms)
  expect found.count(other => other.method != clause.method)
    == if clause.margin != 0 or carries_one_year { 0 } else { 1 }

  // Rounding makes no difference from the starting price.
  expect found.any(other => other.rounding != clause.rounding) == (clause.method == :last_price)
}
