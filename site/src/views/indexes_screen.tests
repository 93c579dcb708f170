import test_tabs { css, open_tab }
import ../fixtures/books { book_with_spare_indexes, small_book }
import ../fixtures/page { open_book, prices, type_figure }
import ../rules/book { Book }

with test_tabs

test "an empty book leads from an index to its first price" {
  tab = open_book(Book {})
  tab.click("Begin with an index")
  expect tab.is_visible("No indexes yet")
  tab.click("Add index")
  tab.type("Name", "RPI")
  tab.type("Base", "1987 = 100")
  tab.click("Save")
  expect tab.texts(css("td.row-year")) == ["2022", "2023", "2024", "2025", "2026", "2027"]
  type_figure(tab, "1987 = 100", "Jan 2027", "412")

  tab.click("Contracts")
  tab.click("Add contract")
  tab.type("Name", "Depot")
  tab.type("First month", "Jan 2026")
  tab.type("Term in years", "2")
  tab.type("Starting price", "100")
  tab.click("Save")
  expect tab.texts(css(".price.provisional .amount")) == ["£100.00"]

  tab.click("Index figures")
  type_figure(tab, "1987 = 100", "Jan 2026", "400")
  tab.click("Contracts")
  expect prices(tab, 1) == ["£100.00", "£103.00"]
  expect tab.count(css(".price.provisional")) == 0
}

test "a new name shows in the clauses that go by the index" {
  tab = open_book(small_book(), screen: "Index figures")
  tab.click("Rename")
  tab.type("Name", "  ")
  tab.click("Save")
  expect tab.has_text(css("dialog"), "can't be blank")
  tab.type("Name", "Harmonised Index")
  tab.click("Save")
  tab.click("Contracts")
  expect tab.has_text(css(".clause"), "follows the Harmonised Index of 2 months before")
}

test "an index can be deleted only when no contract goes by it" {
  var book = small_book()
  _ = book.add_index(book.index(1))
  book.indexes[2].name = "Spare"
  tab = open_book(book, screen: "Index figures")
  tab.click("Delete")
  expect tab.is_visible("CPI can't be deleted while a contract goes by it.")

  tab.click("Spare")
  tab.click("Delete")
  expect tab.texts(css("[role='tab']")) == ["CPI"]
}

test "a double click deletes just one index" {
  tab = open_book(Book { ..book_with_spare_indexes(), contracts: Map() }, screen: "Index figures")
  tab.double_click("Delete")
  expect tab.texts(css("[role='tab']")) == ["Wages", "Fuel"]
}
