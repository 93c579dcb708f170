// A price that rests on a mistyped link is marked as doubtful, whether or not its reading is held.
import test_tabs { css }
import ./fixtures/books { book_of, mistyped_index, month, monthly, plain }
import ./fixtures/page { csv_lines, open_book, prices, request, rows, set_link }
import ./rules/book { Book }
import ./rules/clause { Clause }
import ./rules/index { Series }
import ./rules/level { Link }

with test_tabs

// The price is 1,545.27 for 2024, and provisionally the same for 2025.
fn mistyped() -> Book { book_of(mistyped_index(), [monthly(years: 5)]) }

test "a doubtful price is marked with no invoice on it, and holds nothing, until it's corrected" {
  tab = open_book(mistyped())
  expect prices(tab, 1)[3..] == ["£1,545.27", "£1,545.27"]
  expect tab.texts(css(".price small"))[2..] == ["+5%", "doubtful", "provisional and doubtful"]
  expect csv_lines(tab)[1..].map(line => Text(line.split(',').list()[6]))
    == ["final", "final", "final", "doubtful", "provisional and doubtful"]
  expect tab.count(css(".held")) == 0
  expect tab.texts(css(".price-grid .verdict")) == ["No invoices"]

  set_link(tab, "115.5")
  expect tab.texts(css(".price small"))[3..] == ["+2%", "provisional"]
  expect csv_lines(tab)[4..] == [
    "A,2024-01,2,2,0,1178.10,final,0.00,0.00,",
    "A,2025-01,0,0,0,1178.10,provisional,0.00,0.00,",
  ]
}

test "Prices marks a doubtful price, and its working names the link" {
  tab = open_book(mistyped())
  expect rows(tab, ".anniversaries")[3..] == [
    "Jan 2024 | +33.79% | +33.79% | – | – | doubtful£1,545.27",
    "Jan 2025 | 0% | 0% | – | – | provisional and doubtful£1,545.27",
  ]

  doubt = "It's doubtful, since it depends on the CPI's link to the base “2023 = 100”, which "
    + "doesn't match the figures for its month."
  tab.click("Jan 2023")
  expect tab.count(css(".working .alert")) == 0
  tab.click("Jan 2024")
  expect tab.texts(css(".working .alert")) == [doubt]
  tab.click("Jan 2025")
  expect tab.texts(css(".working .alert"))
    == ["It's provisional until the index has January 2025.", doubt]
}

test "every cell on every screen is marked just if it has a doubtful price, and so is each chart" {
  set_time_limit(120s)

  // On the second reading, the doubtful prices are 1,157.63 and 1,215.51.
  var book = mistyped()
  edit contract = book.contracts[1]
  contract.other_reading = Clause { ..plain, cap: 5, margin: 5 }
  if each(false, true) { contract.record(month("Jan 2023"), month("Dec 2025"), 1000) }

  tab = open_book(book)
  for screen in ["Prices", "Invoices", "Two readings"].list() {
    tab.click(screen)
    for cell in tab.texts(css("td")) {
      is_doubtful = ["£1,545.27", "£1,157.63", "£1,215.51"].any(price => cell.contains(price))
      expect cell.contains("doubtful") == is_doubtful
    }

    keys = tab.texts(css(".chart figcaption"))
    expect keys.all(key => key.lower_ascii().contains("doubtful"))
  }
}

test "a link with no month isn't checked, so its price is final and a notice asks for it" {
  var index = mistyped_index()
  index.series[1].link_month = none
  tab = open_book(book_of(index, [monthly(billed: [(2024, 1178.10)])]), screen: "Notice")
  expect csv_lines(tab)[4] == "A,2024-01,33.79,33.79,0,1545.27,final,4406.04,0.00,"
  expect request(tab).starts_with("Please pay £4,406.04 ")
}
