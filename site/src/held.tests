// A held reading keeps its prices, and gives no verdict and no sum anywhere.
import test_tabs { BrowserTab, css }
import ./fixture { findings, january_book, monthly, open_book, prices }

with test_tabs

fn set_link(tab: BrowserTab, earlier: Str) {
  tab.click("Index figures")
  tab.click("Edit 2023 = 100")
  tab.type("On the old base", earlier)
  tab.click("Save")
  tab.click("Contracts")
}

test "a mistyped link holds just the contracts whose invoices depend on it, until it's corrected" {
  tab = open_book(january_book([monthly("A", [(2024, 1155.66)]), monthly("B", [(2022, 1050)])]))
  set_link(tab, "121.2")
  expect prices(tab, 1) == ["£1,000.00", "£1,100.00", "£1,122.00", "£1,248.34", "£1,248.34"]

  tab.click("Notice")
  expect tab.texts(css(".letter li")).last() is none
  expect findings(tab) == ["£600.00", "£0.00", "£0.00"]
  expect tab.texts(css(".price-grid .verdict")) == ["Check the link", "£600.00 under"]
  expect tab.texts(css("[role='alert'].held")) == [
    "The totals leave out A, since an invoice's price depends on the CPI's link to the base "
      + "“2023 = 100”, which doesn't match the figures for its month.",
  ]

  tab.click("Open B")
  expect tab.has_text(css(".letter"), "Please pay £600.00 within")

  set_link(tab, "112.2")
  expect tab.count(css("[role='alert'].held")) == 0
  expect tab.texts(css(".price-grid .verdict")) == ["No errors found", "£600.00 under"]
}
