import ../fixtures/books { small_book }

test "each term that differs is named" {
  book = small_book()
  terms = book.contracts[1].terms
  expect differences(book, terms, terms.clause) == "the terms are the same"
  expect differences(book, terms, Clause { ..terms.clause, floor: none, cap: 4.5, excess: :lost })
    == "there is no floor, and the cap is 4.5%, and an increase above the cap is lost"
  expect differences(book, terms, Clause { ..terms.clause, delay: 1, rounding: :one_place })
    == "the delay is 1 month, and the base month is March 2021, and the change is rounded to 1 decimal place"

  adjusted = Clause { ..terms.clause, share: 75, margin: -2 }
  expect differences(book, terms, adjusted)
    == "the share of the index's change is 75%, and the margin is minus 2 percentage points"
  expect differences(book, Terms { ..terms, clause: adjusted }, Clause { ..adjusted, margin: 0 })
    == "there is no margin"
}

test "rounding is named only for a reading that goes from the last price" {
  book = small_book()
  terms = book.contracts[1].terms
  other = Clause { ..terms.clause, method: :starting_price, rounding: :one_place }
  expect differences(book, terms, other) == "each price is worked out from the starting price"
  expect differences(
    book,
    Terms { ..terms, clause: other },
    Clause { ..other, method: :last_price },
  ) == "each price is worked out from the last price, and the change is rounded to 1 decimal place"
}
