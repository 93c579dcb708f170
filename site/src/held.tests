// A held reading keeps its prices, and gives no verdict and no sum anywhere.
import test_tabs { BrowserTab, css }
import ./fixture { csv_lines, findings, january_book, monthly, open_book, prices }

with test_tabs

fn set_link(tab: BrowserTab, earlier: Str) {
  tab.click("Index figures")
  tab.click("Edit 2023 = 100")
  tab.type("On the old base", earlier)
  tab.click("Save")
  tab.click("Contracts")
}

test "a mistyped link holds just the contracts whose invoices depend on it, until it's corrected" {
  tab = open_book(january_book([monthly("A", [(2024, 1155.66)]), monthly("B", [(2022, 1050)])]))
  set_link(tab, "121.2")
  expect prices(tab, 1) == ["£1,000.00", "£1,100.00", "£1,122.00", "£1,248.34", "£1,248.34"]

  tab.click("Notice")
  expect tab.texts(css(".letter li")).last() is none
  expect findings(tab) == ["£600.00", "£0.00", "£0.00"]
  expect tab.texts(css(".price-grid .verdict")) == ["Check the link", "£600.00 under"]
  expect tab.texts(css("[role='alert'].held")) == [
    "The totals leave out A, since an invoice's price depends on the CPI's link to the base "
      + "“2023 = 100”, which doesn't match the figures for its month.",
  ]

  tab.click("Open B")
  expect tab.has_text(css(".letter"), "Please pay £600.00 within")

  set_link(tab, "112.2")
  expect tab.count(css("[role='alert'].held")) == 0
  expect tab.texts(css(".price-grid .verdict")) == ["No errors found", "£600.00 under"]
}

test "invoices in months when none is due keep a contract out of the totals and the CSV's sums" {
  a = monthly("A", [(2021, 1000), (2022, 1050)])
  tab = open_book(january_book([a, monthly("B", [(2022, 1090)])]))
  expect findings(tab) == ["£720.00", "£0.00", "£0.00"]

  tab.click("Invoices")
  tab.click("Edit terms")
  tab.type("Invoiced", "Quarterly")
  tab.type("Starting price", "3,000")
  tab.click("Save")
  expect findings(tab) == ["£120.00", "£0.00", "£0.00"]
  expect not tab.screen().contains("51,000")
  expect tab.texts(css("[role='alert'].held"))
    == ["The totals leave out A, since an invoice is in a month when none is due."]

  lines = csv_lines(tab)
  expect lines[0].ends_with(",Status,Underbilled,Overbilled,Note")
  expect lines[2]
    == "A,2022-01,10,10,0,3300.00,final,,,Held because an invoice is in a month when none is due."
  expect lines[7] == "B,2022-01,10,10,0,1100.00,final,120.00,0.00,"

  tab.click("Undo")
  expect findings(tab) == ["£720.00", "£0.00", "£0.00"]
}
