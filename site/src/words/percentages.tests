import ../fixtures/books { book_of, januaries, monthly, plain }
import ../rules/amounts { Figure }
import ../rules/clause { Clause }

const starting = Clause { ..plain, method: :starting_price }

fn shown(price: Price, figures: [Figure?], clause: Clause) -> List<Percentages> {
  var book = book_of(januaries(figures), [monthly(clause: clause)])
  book.contracts[1].terms.price = price
  audit = book.entries()[0].audit
  audit.anniversaries[1..].filter_map(it => it.map(found => percentages(audit, found)))
}

test "Index is measured from the base figure in use, to 2 places whatever the rounding field has" {
  clause = Clause { ..starting, cap: 5, rounding: :six_places }
  expect shown(1000, [300, 301, 330, 331], clause).map(it => it.index) == [0.33, 10, 0.30]
}

test "a cap that takes a cent is still named" {
  found = shown(1000, [100, 105.001], Clause { ..starting, cap: 5 })[0]
  expect found == Percentages { index: 5, applied: 5, carried: 0, lost: 0, cause: :cap }
}

test "no percentage is taken of a last price of nothing" {
  expect shown(0.01, [100, 10, 100], starting).map(it => it.applied) == [-100, none, 0]
  expect shown(0, [100, 10, 100], starting).map(it => it.applied) == [0, 0, 0]
}

expect of_last(1_000_000_000_000, 0.01) is none
