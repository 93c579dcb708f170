import test_tabs { css, open_tab }
import ../fixtures/books { small_book }
import ../fixtures/page { open_book, prices, type_figure }
import ../rules/book { Book }
import ../rules/index { Index }

with test_tabs

test "an empty book leads from an index to its first price" {
  tab = open_book(Book {})
  tab.click("Begin with an index")
  expect tab.is_visible("No indexes yet")
  tab.click("Add index")
  tab.type("Name", "RPI")
  tab.type("Base", "1987 = 100")
  tab.click("Save")
  expect tab.texts(css("td.row-year")) == ["2022", "2023", "2024", "2025", "2026", "2027"]
  type_figure(tab, "1987 = 100", "Jan 2027", "412")

  tab.click("Contracts")
  tab.click("Add contract")
  tab.type("Name", "Depot")
  tab.type("First month", "Jan 2026")
  tab.type("Term in years", "2")
  tab.type("Starting price", "100")
  tab.click("Save")
  expect tab.texts(css(".price.provisional .amount")) == ["£100.00"]

  tab.click("Index figures")
  type_figure(tab, "1987 = 100", "Jan 2026", "400")
  tab.click("Contracts")
  expect prices(tab, 1) == ["£100.00", "£103.00"]
  expect tab.count(css(".price.provisional")) == 0
}

test "a new name shows in the clauses that go by the index" {
  tab = open_book(small_book(), screen: "Index figures")
  tab.click("Rename")
  tab.type("Name", "  ")
  tab.click("Save")
  expect tab.has_text(css("dialog"), "can't be blank")
  tab.type("Name", "Harmonised Index")
  tab.click("Save")
  tab.click("Contracts")
  expect tab.has_text(css(".clause"), "follows the Harmonised Index of 2 months before")
}

test "an index can be deleted only when no contract goes by it" {
  var book = small_book()
  _ = book.add_index(book.index(1))
  book.indexes[2].name = "Spare"
  tab = open_book(book, screen: "Index figures")
  tab.click("Delete")
  expect tab.is_visible("CPI can't be deleted while a contract goes by it.")

  tab.click("Spare")
  tab.click("Delete")
  expect tab.texts(css("[role='tab']")) == ["CPI"]
}

// No contract goes by the second or the third.
fn spare_indexes() -> Book {
  var book = small_book()
  for name in ["Wages", "Fuel"].list() { _ = book.add_index(Index { ..book.index(1), name }) }

  book
}

test "a name that's typed for an index that another tab deletes doesn't go to another index" {
  tab = open_book(spare_indexes(), screen: "Index figures")
  tab.click("Wages")
  tab.click("Rename")
  tab.type("Name", "Average earnings")

  other = open_tab("/?show=indexes")
  other.click("Wages")
  other.click("Delete")
  expect tab.count(css("dialog")) == 0
  expect tab.texts(css("[role='tab']")) == ["CPI", "Fuel"]
}

test "a double click deletes just one index" {
  tab = open_book(Book { ..spare_indexes(), contracts: Map() }, screen: "Index figures")
  tab.double_click("Delete")
  expect tab.texts(css("[role='tab']")) == ["Wages", "Fuel"]
}
