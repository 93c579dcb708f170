import test_tabs { css, open_tab }
import ../fixtures/books { month, small_book }
import ../fixtures/page { findings, open_book, prices }

with test_tabs

test "a first visit shows the example" {
  tab = open_tab("/")
  expect findings(tab) == ["£5,288.22", "£11,245.38", "£91.24"]
}

test "each price is under its year, with why it moved" {
  tab = open_book(small_book())
  expect tab.texts(css(".price-grid th"))
    == ["Contract", "2021", "2022", "2023", "2024", "2025", "2026", "2027", "Billing"]
  expect prices(tab, 1)
    == ["£1,000.00", "£1,050.00", "£1,102.50", "£1,157.63", "£1,169.21", "£1,215.98", "£1,228.14"]
  expect tab.texts(css("[data-cell^='1-'] small"))
    == ["start", "cap+5%", "carry+5%", "carry+5%", "provisional", "provisional", "provisional"]
  expect tab.texts(css(".price-grid tbody tr:nth-child(2) td.year"))[..5]
    == ["", "£500.00 start", "£510.00 +2% overbilled", "£525.30 +3%", ""]
}

test "billing errors are marked in their years, and added up apart from provisional ones" {
  tab = open_book(small_book())
  expect tab.texts(css(".price.under .amount")) == ["£1,102.50", "£1,157.63"]
  expect tab.texts(css(".price.over .amount")) == ["£1,050.00", "£510.00"]
  expect tab.texts(css(".price.provisional .amount")) == ["£1,169.21", "£1,215.98", "£1,228.14"]
  expect tab.texts(css(".price-grid .verdict")) == ["£40.52 under", "£30.00 over"]
  expect findings(tab) == ["£240.52", "£230.00", "£69.21"]
  expect tab.is_visible("Provisionally underbilled")
}

test "years after this one are shown on request" {
  tab = open_book(small_book())
  tab.click("Show later years")
  expect prices(tab, 1)[6..] == ["£1,228.14", "£1,240.42"]
}

test "an absurd figure gives no price" {
  var book = small_book()
  edit figures = book.indexes[1].series[0].figures
  figures[month("Feb 2022")] = 10_000_000
  tab = open_book(book)
  expect prices(tab, 1) == ["£1,000.00"]
  expect tab.count(css(".price.danger")) == 6
  expect tab.texts(css(".price-grid .verdict"))[0] == "Prices are missing"
}

test "a contract gets no verdict from just some of its invoices" {
  var shortened = small_book(), mistyped = small_book()
  shortened.contracts[1].terms.years = 1
  mistyped.indexes[1].series[0].figures[month("Feb 2023")] = 1_122_000

  (book, verdict) = each((shortened, "Check the invoices"), (mistyped, "Prices are missing"))
  tab = open_book(book)
  expect tab.texts(css(".price-grid .verdict"))[0] == verdict
  expect tab.has_text(css(".held"), "The totals leave out Lease")
}

test "errors that cancel out, and provisional ones, aren't called correct" {
  var book = small_book()
  book.contracts[1].forget(month("Apr 2021"), month("Jan 2025"))
  book.contracts[1].record(month("Apr 2025"), month("Apr 2025"), 1200)
  book.contracts[2].record(month("Feb 2022"), month("Feb 2022"), 470)
  tab = open_book(book)
  expect tab.texts(css(".price-grid .verdict")) == ["Awaits a figure", "Errors cancel out"]
  expect findings(tab) == ["£30.00", "£30.00", "£30.79"]
  expect tab.is_visible("Provisionally overbilled")
}
