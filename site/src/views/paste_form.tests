import test_tabs { css }
import ../fixture { open_book, prices, small_book }

test "a pasted list says what it will do, and then goes into its own base" with test_tabs {
  tab = open_book(small_book())
  tab.click("Index figures")
  tab.click("Paste a list into 2023 = 100")
  expect tab.is_disabled("Add the figures")

  list = "Month,CPI\n2025 FEB,105.06\n2024 FEB,103\n2026 FEB,110.313"
  tab.type("A month and its figure on each line", list)
  expect tab.texts(css("dialog p")) == [
    "3 figures, from Feb 2024 to Feb 2026. 1 will replace what's there now. "
      + "1 line will be skipped, beginning with “Month,CPI”.",
  ]

  // The index rises by 2%, and then by 5%.
  tab.click("Add the figures")
  tab.click("Contracts")
  expect prices(tab, 1)[4..6] == ["£1,180.78", "£1,239.82"]
}
