// A held reading keeps its prices, and gives no verdict and no sum anywhere.
import test_tabs { BrowserTab, css }
import ./fixtures/books { book_of, linked_index, month, monthly, plain }
import ./fixtures/page { csv_lines, edit_terms, findings, open_book, prices, rows, set_link }
import ./rules/book { Book }
import ./rules/clause { Clause }
import ./rules/index { Index }

with test_tabs

test "a mistyped link holds just the contracts whose invoices depend on it, until it's corrected" {
  tab = open_book(book_of(linked_index(), [
    monthly(years: 5, billed: [(2024, 1155.66)]),
    monthly(name: "B", years: 5, billed: [(2022, 1050)]),
  ]))
  set_link(tab, "121.2")
  expect prices(tab, 1) == ["£1,000.00", "£1,100.00", "£1,122.00", "£1,248.34", "£1,248.34"]

  tab.click("Notice")
  expect tab.texts(css(".letter li")).last() is none
  expect findings(tab) == ["£600.00", "£0.00", "£0.00"]
  expect tab.texts(css(".price-grid .verdict")) == ["Check the link", "£600.00 under"]
  expect tab.texts(css("[role='alert'].held")) == [
    "The totals leave out A, since an invoice's price depends on the CPI's link to the base "
      + "“2023 = 100”, which doesn't match the figures for its month.",
  ]

  tab.click("Open B")
  expect tab.has_text(css(".letter"), "Please pay £600.00 within")

  set_link(tab, "112.2")
  expect tab.count(css("[role='alert'].held")) == 0
  expect tab.texts(css(".price-grid .verdict")) == ["No errors found", "£600.00 under"]
}

test "invoices in months when none is due keep a contract out of the totals and the CSV's sums" {
  tab = open_book(book_of(linked_index(), [
    monthly(years: 5, billed: [(2021, 1000), (2022, 1050)]),
    monthly(name: "B", years: 5, billed: [(2022, 1090)]),
  ]))
  expect findings(tab) == ["£720.00", "£0.00", "£0.00"]

  tab.click("Invoices")
  edit_terms(tab, [("Invoiced", "Quarterly"), ("Starting price", "3,000")])
  expect findings(tab) == ["£120.00", "£0.00", "£0.00"]
  expect not tab.screen().contains("51,000")
  expect tab.texts(css("[role='alert'].held"))
    == ["The totals leave out A, since an invoice is in a month when none is due."]

  lines = csv_lines(tab)
  expect lines[0].ends_with(",Status,Underbilled,Overbilled,Note")
  expect lines[2]
    == "A,2022-01,10,10,0,3300.00,final,,,Held because an invoice is in a month when none is due."
  expect lines[7] == "B,2022-01,10,10,0,1100.00,final,120.00,0.00,"

  tab.click("Undo")
  expect findings(tab) == ["£720.00", "£0.00", "£0.00"]
}

type Slip = link | figure_on_new_base | period | short_term | absurd_figure | late_base

// It was overbilled in 2021, and underbilled in 2022, in 2024 and provisionally in 2025.
fn misbilled() -> Book {
  book_of(linked_index(), [
    monthly(years: 5, billed: [(2021, 1007), (2022, 1007), (2024, 1007), (2025, 1007)]),
  ])
}

fn with_slip(take book: Book, slip: Slip) -> Book {
  match slip {
    :link => book.indexes[1].series[1].link.earlier = 121.2
    :figure_on_new_base => book.indexes[1].series[1].enter(month("Jan 2023"), 101)
    :period => book.contracts[1].period = :quarter
    :short_term => book.contracts[1].terms.years = 4
    :absurd_figure => book.indexes[1].series[1].enter(month("Jan 2024"), 10_000_000)
    :late_base => book.contracts[1].terms.clause.base_month = month("Jan 2022")
  }

  book
}

// Each amount on the screen that isn't nothing, a price, an invoice or a gap between two prices.
fn sums_shown(tab: BrowserTab) -> List<Text> {
  known = tab.texts(css(".amount, .comparison td")).flat_map(amounts_in) + ["0.00", "1,007.00"]
  amounts_in(tab.screen()).filter(amount => not known.has(amount))
}

fn amounts_in(text: Text) -> List<Text> {
  text.split_text("£").list()[1..].map(rest => Text(rest[..(rest.find('.') else 0) + 3]))
}

test "whatever holds a contract, no screen has a sum or a verdict for it" {
  set_time_limit(120s)

  var book = misbilled()
  book.contracts[1].other_reading = Clause { ..plain, cap: 5 }
  tab = open_book(with_slip(book, each(Slip.all)))
  for screen in ["Prices", "Invoices", "Two readings", "Notice"].list() {
    tab.click(screen)

    // The second reading's own sum is the one that may be left.
    own = tab.texts(css(".stakes dd:nth-of-type(2)")).flat_map(amounts_in)
    expect sums_shown(tab) == own
    expect tab.count(css(".price.under, .price.over, .invoices .verdict, .letter")) == 0
  }

  tab.click("Two readings")
  tab.click("Drop it")
  expect sums_shown(tab) == []
  expect Set.of(tab.texts(css(".doubts strong"))).keys() == ["not yet known"]
  expect tab.has_text(css("[role='alert'].held"), "The totals leave out A, since")
}

test "without a slip, each of those screens has sums" {
  tab = open_book(misbilled(), screen: "Invoices")
  expect sums_shown(tab).has("2,899.92")
  expect tab.count(css(".price.under, .price.over, .invoices .verdict")) == 7
  tab.click("Notice")
  expect tab.count(css(".letter")) == 1
}

test "a second reading that's held says why, and is left out of the notice" {
  var book = book_of(linked_index(), [monthly(years: 5, billed: [(2022, 1050), (2024, 1155.66)])])
  _ = book.add_index(Index { ..with_slip(book, :link).index(1), name: "RPI" })
  book.contracts[1].other_reading = Clause { index_id: 2 }
  tab = open_book(book)
  expect findings(tab) == ["£600.00", "£0.00", "£0.00"]
  expect tab.count(css(".held")) == 0

  tab.click("Two readings")
  expect rows(tab, ".comparison")[3] == "Jan 2024 | £1,155.66 | doubtful£1,248.34 | +£92.68"
  expect tab.texts(css(".stakes dd"))
    == ["£600.00 under", "Check the link", "not yet known while this reading is held"]
  expect tab.texts(css(".why-held")) == [
    "The second reading is held, since an invoice's price depends on the RPI's link to the base "
      + "“2023 = 100”, which doesn't match the figures for its month.",
  ]

  tab.click("Notice")
  expect tab.has_text(css(".letter"), "Please pay £600.00 within")
  expect tab.is_visible("The second reading is held, so the notice leaves it out.")
  expect csv_lines(tab)[2] == "A,2022-01,10,10,0,1100.00,final,600.00,0.00,"
}

test "sorting by billing doesn't rank a held contract by its sum" {
  var book = book_of(linked_index(), [
    monthly(years: 5, billed: [(2022, 1090)]),
    monthly(name: "B", years: 5, billed: [(2022, 1050)]),
    monthly(name: "C", years: 5, billed: [(2022, 1000)]),
    monthly(name: "D", years: 5, billed: [(2022, 1110)]),
  ])

  book.contracts[2].period = :quarter
  tab = open_book(book)
  tab.click(css(".price-grid th:last-child button"))
  expect tab.texts(css(".contract strong")) == ["D", "A", "C", "B"]
}

test "whatever holds a contract, every one of its invoices is listed" {
  set_time_limit(120s)

  tab = open_book(with_slip(misbilled(), each(Slip.all)), screen: "Invoices")
  expect tab.texts(css(".invoices tbody td:nth-child(2)")).sum(count => count.to_int() else 0) == 48
}
