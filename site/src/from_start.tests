// Clauses that go from the starting price, from the form to the notice.
import test_tabs { BrowserTab, css }
import ./fixtures/books { book_of, januaries, linked_index, monthly, plain }
import ./fixtures/page { csv_lines, edit_terms, findings, open_book, prices, rows, set_link }
import ./rules/clause { Clause }

with test_tabs

const from_start = Clause { ..plain, method: :starting_price }

test "invoices that were worked from the starting price are found correct" {
  book = book_of(januaries([107.6, 108.9, 115.5, 126.3]), [
    monthly(billed: [(2022, 18_723.51), (2023, 19_858.27), (2024, 21_715.15)]),
  ])

  tab = open_book(book)
  edit_terms(tab, [("Method", "from the starting price"), ("Starting price", "£18,500")])
  expect prices(tab, 1)[1..] == ["£18,723.51", "£19,858.27", "£21,715.15"]
  expect tab.texts(css(".price-grid .verdict")) == ["No errors found"]

  tab.click("Two readings")
  tab.click(css(".doubts button", showing: "from the last price, and the change is rounded to 2"))
  expect tab.texts(css(".comparison td:nth-child(3)"))[1..]
    == ["£18,723.85", "£19,858.52", "£21,715.29"]
  expect tab.texts(css(".stakes strong")) == ["£8.76 more"]
}

test "a recovery after a floored fall isn't charged" {
  tab = open_book(book_of(januaries([100, 95, 100, 103]), [
    monthly(clause: from_start, billed: [(2023, 1052.60)]),
  ]))
  edit_terms(tab, [("Floor %", "0%")])
  expect rows(tab, ".anniversaries")[1..] == [
    "Jan 2022 | −5% | floor0% | – | – | £1,000.00",
    "Jan 2023 | 0% | 0% | – | – | £1,000.00",
    "Jan 2024 | +3% | +3% | – | – | £1,030.00",
  ]

  tab.click("Notice")
  expect tab.has_text(css(".letter"), "and find £631.20 overbilled.")
  expect tab.has_text(css(".letter"), "Please repay or credit £631.20 within")

  tab.click("Two readings")
  expect tab.has_text(css(".doubts li:last-child span"), "worked out from the last price")
  expect tab.texts(css(".doubts strong")).last() == "£631.20 more"
}

test "a capped price catches up if the excess carries, and starts afresh if it's lost" {
  clause = Clause { ..from_start, cap: 5, excess: :carried_until_used }
  tab = open_book(book_of(januaries([100, 110, 110, 112.2]), [monthly(clause: clause)]))
  expect rows(tab, ".anniversaries")[1..] == [
    "Jan 2022 | +10% | cap+5% | 5% | – | £1,050.00",
    "Jan 2023 | +10% | carry+4.76% | – | – | £1,100.00",
    "Jan 2024 | +12.2% | +2% | – | – | £1,122.00",
  ]
  expect csv_lines(tab)[2..4] == [
    "A,2022-01,10,5,5,1050.00,final,0.00,0.00,",
    "A,2023-01,10,4.76,0,1100.00,final,0.00,0.00,",
  ]

  edit_terms(tab, [("An increase above the cap is", "lost")])
  expect rows(tab, ".anniversaries")[1..] == [
    "Jan 2022 | +10% | cap+5% | – | 5% | £1,050.00",
    "Jan 2023 | 0% | 0% | – | – | £1,050.00",
    "Jan 2024 | +2% | +2% | – | – | £1,071.00",
  ]

  tab.click("Jan 2024")
  expect tab.texts(css(".working dd"))[1..4] == [
    "110.0 for January 2022.",
    "112.2 for January 2024.",
    "£1,050.00 × 112.2 ÷ 110.0 = £1,071.00.",
  ]
}

test "a final price follows a provisional one, until a floor builds each on the last" {
  tab = open_book(book_of(januaries([100, none, 112, 115]), [
    monthly(clause: from_start, billed: [(2023, 1100)]),
  ]))
  expect prices(tab, 1)[1..] == ["£1,000.00", "£1,120.00", "£1,150.00"]
  expect tab.texts(css(".price.provisional .amount")) == ["£1,000.00"]
  tab.click("Notice")
  expect tab.has_text(css(".letter"), "Please pay £240.00 within")

  edit_terms(tab, [("Floor %", "0")])
  expect tab.texts(css(".price.provisional .amount")) == ["£1,000.00", "£1,120.00", "£1,150.00"]
  expect tab.is_visible("There's nothing to give notice of")
  expect findings(tab) == ["£0.00", "£0.00", "£240.00"]
}

test "a provisional price that's built on no other waits for just its own figure" {
  tab = open_book(book_of(januaries([100, none, 112]), [monthly(clause: from_start)]))
  tab.click("Jan 2024")
  expect tab.is_visible("It's provisional until the index has January 2024.")
}

test "a share is taken across a link, and a mistyped link holds the contract" {
  contract = monthly(years: 5, clause: Clause { ..from_start, share: 60 }, billed: [(2024, 1090)])
  tab = open_book(book_of(linked_index(), [contract]))
  expect prices(tab, 1)[1..4] == ["£1,060.00", "£1,073.20", "£1,093.40"]
  expect findings(tab) == ["£40.80", "£0.00", "£0.00"]

  set_link(tab, "121.2")
  expect prices(tab, 1)[3] == "£1,149.02"
  expect tab.texts(css(".price-grid .verdict")) == ["Check the link"]
  expect findings(tab) == ["£0.00", "£0.00", "£0.00"]
}

test "the years after one that's too large are still shown, without a percentage of it" {
  tab = open_book(book_of(januaries([100, 9_000_000, 112, 115]), [monthly(clause: from_start)]))
  expect tab.count(css(".price.danger")) == 1
  expect rows(tab, ".anniversaries")[1..]
    == ["Jan 2023 | +12% |  | – | – | £1,120.00", "Jan 2024 | +15% | +2.68% | – | – | £1,150.00"]
  expect csv_lines(tab)[2] == "A,2023-01,12,,0,1120.00,final,0.00,0.00,"
}
