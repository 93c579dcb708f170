import test_tabs { BrowserTab, css, open_tab }
import ../fixtures/books { small_book }
import ../fixtures/page { findings, open_book, prices, type_figure }

with test_tabs

// February 2026 was 107.12, and becomes 100.
fn open_restarted() -> BrowserTab {
  tab = open_book(small_book(), screen: "Index figures")
  tab.click("Restart on a new base")
  tab.type("Name of the base", "Feb 2026 = 100")
  tab.type("Link month", "Feb 2026")
  tab.click("Save")
  tab
}

test "a new base is linked by the figure for its month, and prices carry on across it" {
  tab = open_restarted()
  expect tab.texts(css(".linking")) == [
    "100.0 here equals 112.2 above, in February 2023",
    "100.0 here equals 107.12 above, in February 2026",
  ]

  type_figure(tab, "Feb 2026 = 100", "Feb 2027", "103")
  tab.click("Contracts")
  expect prices(tab, 1)[5..] == ["£1,215.98", "£1,252.46"]
}

test "history that's restated on the new base changes no price" {
  tab = open_restarted()
  tab.click("Add 2025")
  tab.click(css("[aria-label='Base Feb 2026 = 100'] button", text: "Add 2024"))
  type_figure(tab, "Feb 2026 = 100", "Feb 2024", "96.2")
  expect tab.texts(css(".restated")) == ["96.2"]

  tab.click("Contracts")
  expect prices(tab, 1)
    == ["£1,000.00", "£1,050.00", "£1,102.50", "£1,157.63", "£1,169.21", "£1,215.98", "£1,228.14"]
  expect prices(tab, 2) == ["£500.00", "£510.00", "£525.30"]
  expect findings(tab) == ["£240.52", "£230.00", "£69.21"]
}

test "a link needs both of its figures" {
  tab = open_book(small_book(), screen: "Index figures")
  tab.click("Restart on a new base")
  tab.type("Name of the base", "2026 = 100")
  tab.click("Save")
  tab.click("Cancel")
  expect tab.count(css(".base")) == 2
}

test "a link that no longer matches its month is pointed out, until it's corrected" {
  tab = open_book(small_book(), screen: "Index figures")
  type_figure(tab, "2015 = 100", "Feb 2023", "113.3")
  expect tab.count(css(".base .alert")) == 1

  tab.click("Edit 2023 = 100")
  tab.type("On the old base", "113.3")
  tab.click("Save")
  expect tab.count(css(".base .alert")) == 0
  tab.click("Contracts")
  expect prices(tab, 2) == ["£500.00", "£515.00", "£530.45"]
}

test "the first base can be renamed, and only the newest removed" {
  tab = open_restarted()
  tab.click("Edit 2015 = 100")
  tab.type("Name of the base", "2010 = 100")
  tab.click("Save")
  expect tab.count(css("button", text: "Remove")) == 1
  tab.click("Remove Feb 2026 = 100")
  expect tab.texts(css(".base h2")) == ["Base 2010 = 100", "Base 2023 = 100"]
  expect tab.texts(css("[data-month='Feb 2021']")) == ["100.0"]
}
