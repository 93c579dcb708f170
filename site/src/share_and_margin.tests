// From the last price, a clause can take a share of the index's change, and add a margin.
import test_tabs { css }
import ./fixtures/books { book_of, linked_index, monthly }
import ./fixtures/page { csv_lines, edit_terms, open_book, prices, rows }

with test_tabs

test "the share and the margin come before the cap, and Index stays the index's own change" {
  tab = open_book(book_of(linked_index(), [monthly(years: 5)]))
  edit_terms(tab, [
    ("Share %", "75%"),
    ("Margin %", "1%"),
    ("Cap %", "5"),
    ("An increase above the cap is", "carried over until it is used"),
  ])
  expect tab.has_text(css("#clause"), "75% of the index's change, plus 1 percentage point.")
  expect rows(tab, ".anniversaries")[1..4] == [
    "Jan 2022 | +10% | cap+5% | 3.5% | – | £1,050.00",
    "Jan 2023 | +2% | carry+5% | 1% | – | £1,102.50",
    "Jan 2024 | +3% | carry+4.25% | – | – | £1,149.36",
  ]
  expect csv_lines(tab)[2..5] == [
    "A,2022-01,10,5,3.5,1050.00,final,0.00,0.00,",
    "A,2023-01,2,5,1,1102.50,final,0.00,0.00,",
    "A,2024-01,3,4.25,0,1149.36,final,0.00,0.00,",
  ]
}

test "a margin can be negative, and isn't taken for a cap" {
  tab = open_book(book_of(linked_index(), [monthly(years: 5)]))
  edit_terms(tab, [("Margin %", each("−3", "-3%")), ("Floor %", "0")])
  expect prices(tab, 1)[1..4] == ["£1,070.00", "£1,070.00", "£1,070.00"]
  expect tab.texts(css("[data-cell^='1-'] small"))[1..4] == ["+7%", "floor0%", "0%"]
}
