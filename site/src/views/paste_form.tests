import test_tabs { BrowserTab, css, open_tab }
import ../fixtures/books { book_of, januaries, monthly, plain_index, restart, small_book }
import ../fixtures/page { open_book, prices, type_list }

with test_tabs

const list_field = "A month and its figure on each line"
const tick = "These are corrections"

test "a pasted list says what it will do, and then goes into its own base" {
  tab = open_book(small_book(), screen: "Index figures")
  tab.click("Paste a list into 2023 = 100")
  expect tab.is_disabled("Add the figures")

  list = "Month,CPI\n2025 FEB,105.06\n2024 FEB,103\n2026 FEB,110.313"
  tab.type(list_field, list)
  expect tab.texts(css("dialog [role='status']")) == [
    "3 figures, from Feb 2024 to Feb 2026. 1 will replace what's there now. "
      + "1 line will be skipped, beginning with “Month,CPI”.",
  ]

  // The index rises by 2%, and then by 5%.
  tab.click(tick)
  tab.click("Add the figures")
  tab.click("Contracts")
  expect prices(tab, 1)[4..6] == ["£1,180.78", "£1,239.82"]
}

// The invoices for 2023 and 2024 are correct.
fn paste(list: Str) -> BrowserTab {
  contract = monthly(billed: [(2023, 1155), (2024, 1178.10)])
  tab = open_book(book_of(plain_index(), [contract]), screen: "Index figures")
  type_list(tab, "2015 = 100", list)
  tab
}

const restated = "Jan 2024 102\nJan 2023 100"

test "a list that would replace figures names the first, and can't just be added" {
  tab = paste(restated)
  expect tab.is_disabled("Add the figures")
  expect tab.texts(css("dialog .alert")) == [
    "For January 2023, 115.5 would be replaced by 100.0. Figures on a new base belong under "
      + "“Restart on a new base”.",
  ]
}

test "corrections go in once they're ticked, as one step, and changing the list clears the tick" {
  tab = paste(restated)
  for list in ["{restated}\nJan 2025 104", restated] {
    tab.click(tick)
    expect tab.is_enabled("Add the figures")
    tab.type(list_field, list)
    expect not tab.is_checked(tick) and tab.is_disabled("Add the figures")
  }

  tab.double_click(tick)
  tab.press("enter")
  expect tab.is_disabled("Add the figures") and tab.is_disabled("Undo")

  tab.click(tick)
  tab.click("Add the figures")
  tab.click("Contracts")
  expect prices(tab, 1)[1..] == ["£1,100.00", "£1,000.01", "£1,020.01"]
  tab.click("Undo")
  expect prices(tab, 1)[1..] == ["£1,100.00", "£1,155.00", "£1,178.10"]
}

test "a list that only repeats figures and adds others goes straight in" {
  tab = paste("Jan 2024 117.81\nJan 2025 120")
  expect tab.count(css("dialog .alert, dialog input")) == 0
  tab.click("Add the figures")
  expect tab.texts(css("[data-month='Jan 2025']")) == ["120.0"]
}

test "a month that only a newer base has needs no tick, though it moves a final price" {
  index = restart(januaries([100, 110, 115.5]), "Jan 2023", 115.5, [102])
  tab = open_book(book_of(index, [monthly()]))
  expect prices(tab, 1)[3] == "£1,178.10"

  tab.click("Index figures")
  type_list(tab, "2015 = 100", "Jan 2024 117.9")
  expect not tab.is_visible(tick)
  tab.click("Add the figures")
  tab.click("Contracts")
  expect prices(tab, 1)[3] == "£1,179.02"
}
