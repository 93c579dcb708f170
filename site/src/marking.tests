// How each screen marks a price that isn't simply final, and a year that has none.
import test_tabs { css }
import ./fixtures/books { book_of, januaries, monthly, plain }
import ./fixtures/page { open_book, rows }
import ./rules/clause { Clause }

with test_tabs

test "only Prices and the grid say that a price was agreed, and Invoices tags a provisional sum" {
  contract = monthly(other_reading: Clause { ..plain, cap: 4 }, agreed: [(2022, 1040)], billed: [
    (2022, 1040), (2024, 1000),
  ])

  tab = open_book(book_of(januaries([100, 110, 115.5]), [contract]))
  expect tab.texts(css(".price small")) == ["start", "agreed", "+5%", "provisional"]
  expect tab.texts(css(".anniversaries td:last-child"))
    == ["£1,000.00", "agreed£1,040.00", "£1,092.00", "provisional£1,092.00"]
  expect tab.texts(css(".anniversaries .estimate"))
    == ["0%", "0%", "–", "–", "provisional£1,092.00"]

  tab.click("Invoices")
  expect rows(tab, ".invoices") == [
    "Jan 2022 to Dec 2022 | 12 | £1,040.00 | £1,040.00 | correct | ",
    "Jan 2024 to Dec 2024 | 12 | £1,000.00 | £1,092.00 | provisional£1,104.00 under | ",
  ]
  expect tab.texts(css(".invoices .estimate")) == ["£1,092.00", "provisional£1,104.00 under"]

  tab.click("Two readings")
  expect rows(tab, ".comparison")[1..] == [
    "Jan 2022 | £1,040.00 | £1,040.00 | –",
    "Jan 2023 | £1,092.00 | £1,081.60 | −£10.40",
    "Jan 2024 | provisional£1,092.00 | provisional£1,081.60 | −£10.40",
  ]
  expect tab.texts(css(".comparison .estimate"))
    == ["provisional£1,092.00", "provisional£1,081.60", "−£10.40"]
}

test "each screen has its own way to show a year that's too large" {
  contract =
    monthly(other_reading: Clause { ..plain, method: :starting_price }, agreed: [(2023, 1120)])
  tab = open_book(book_of(januaries([100, 9_000_000, 112, 115]), [contract]))
  expect tab.texts(css(".price.danger")) == ["Too large Check the figures"]
  expect rows(tab, ".anniversaries")[..2]
    == ["Jan 2021 |  |  |  |  | £1,000.00", "Jan 2023 |  |  | – |  | agreed£1,120.00"]

  tab.click("Two readings")
  expect rows(tab, ".comparison")[1..] == [
    "Jan 2022 | Too large | Too large | ",
    "Jan 2023 | £1,120.00 | £1,120.00 | –",
    "Jan 2024 | £1,150.02 | £1,150.00 | −£0.02",
  ]
}
