import test_tabs { BrowserTab, css, open_tab }
import ../fixtures/books { book_with_second_base, small_book }
import ../fixtures/page { edit_terms, findings, open_book, prices, saved_book }
import ../words/refusal_words { late_base, late_second_base }

with test_tabs

fn begin_contract(tab: BrowserTab) {
  tab.click("Add contract")
  tab.type("Name", "Hosting")
  tab.type("First month", "March 2021")
  tab.type("Term in years", "4")
  tab.type("Starting price", "18,500")
  tab.type("Delay in months", "1")
}

test "a new contract gets its row, and is opened" {
  tab = open_book(small_book())
  begin_contract(tab)
  tab.type("Cap %", "6")
  tab.type("An increase above the cap is", "carried over for one year")
  expect tab.texts(css("dialog .clause")) == [
    "On each anniversary the price follows the CPI of 1 month before, starting from its figure "
      + "for February 2021. The change is at most 6%, with no floor. An increase above the cap is "
      + "carried over for one year.",
  ]

  // The increases are 6%, then 2% and the 4% that was held back, and then 3%.
  tab.click("Save")
  expect prices(tab, 3) == ["£18,500.00", "£19,610.00", "£20,786.60", "£21,410.20"]
  expect tab.texts(css(".contract-panel h2")) == ["Hosting"]
  expect tab.count(css("dialog")) == 0
  expect saved_book(tab)?.contracts[3].client is none
}

test "a form that's left half filled adds nothing, and is blank the next time" {
  tab = open_book(small_book())
  begin_contract(tab)
  tab.press("escape")
  expect tab.count(css(".contract")) == 2
  expect tab.is_disabled("Undo")

  tab.click("Add contract")
  expect tab.value("Name") == ""
}

test "terms that make no sense aren't saved" {
  set_time_limit(120s)

  (field, text, message) = each(
    ("First month", "Smarch 2021", "must be a month and a year"),
    ("Term in years", "0", "must be from 1 to 99"),
    ("Delay in months", "25", "must be from 0 to 24 months"),
    ("Share %", "0", "must be from 1 to 100"),
    ("Share %", "101", "must be from 1 to 100"),
    ("Share %", "62.5", "Enter a whole number"),
    ("Margin %", "21", "must be from -20 to 20"),
    ("Margin %", "-20.5%", "must be from -20 to 20"),
    ("Floor %", "7", "a floor that's above its cap"),
    ("Base month", "Feb 2022", late_base),
  )

  tab = open_book(small_book())
  begin_contract(tab)
  tab.type("Cap %", "6")
  tab.type(field, text)
  tab.click("Save")
  expect tab.has_text(css("dialog"), message)
  expect tab.count(css(".contract")) == 2
}

test "the starting price takes no rounding, no margin and no carry for one year" {
  (field, text, message) = each(
    ("Margin %", "1", "can't have a margin from the starting price"),
    (
      "An increase above the cap is",
      "carried over for one year",
      "can't carry an excess for just one year",
    ),
  )

  tab = open_book(small_book())
  begin_contract(tab)
  tab.type("Cap %", "5")
  tab.type(field, text)
  tab.type("Method", "from the starting price")
  expect tab.is_disabled("Round the index's % change to")
  tab.click("Save")
  expect tab.has_text(css("dialog"), message)
  expect tab.count(css(".contract")) == 2

  tab.type("Method", "from the last price")
  expect tab.is_enabled("Round the index's % change to")
  tab.click("Save")
  expect tab.count(css(".contract")) == 3
}

test "changing the terms changes the prices, and keeps the invoices" {
  tab = open_book(small_book())
  tab.click("Edit terms")
  expect [tab.value("Floor %"), tab.value("Cap %")] == ["1", "5"]
  expect [tab.value("Share %"), tab.value("Margin %")] == ["100", "0"]
  tab.type("Cap %", "")
  tab.click("Save")

  // 4 × 22 and 4 × 55.66 were underbilled, and the other contract's 30 is still overbilled.
  expect prices(tab, 1)[..4] == ["£1,000.00", "£1,100.00", "£1,122.00", "£1,155.66"]
  expect findings(tab)[..2] == ["£310.64", "£30.00"]

  tab.reload()
  expect prices(tab, 1)[1] == "£1,100.00"
}

test "a deleted contract comes back with Undo, and goes again with Redo" {
  tab = open_book(small_book())
  tab.click("Delete")
  expect tab.texts(css(".contract strong")) == ["Support"]
  expect tab.texts(css(".contract-panel h2")) == ["Support"]

  tab.click("Undo")
  expect tab.texts(css(".contract strong")) == ["Lease", "Support"]
  expect findings(tab) == ["£240.52", "£230.00", "£69.21"]

  tab.click("Redo")
  tab.click("Delete")
  expect tab.is_visible("No contracts yet")
}

test "a saved contract can't be given a late base month either" {
  tab = open_book(small_book())
  edit_terms(tab, [("Base month", "Feb 2022")])
  expect tab.has_text(css("dialog"), late_base)
  tab.click("Cancel")
  expect tab.is_disabled("Undo")
}

test "new terms can't leave the second reading with a late base month" {
  tab = open_book(book_with_second_base("Mar 2020"))
  edit_terms(tab, [("First month", each("Jun 2019", "Dec 2019"))])
  expect tab.has_text(css("dialog"), late_second_base)
  expect tab.is_disabled("Undo")

  tab.type("First month", "Jan 2020")
  tab.click("Save")
  expect tab.has_text(css(".summary"), "from January 2020")
}
