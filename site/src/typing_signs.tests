// Every field for a percentage or an amount takes its sign too.
import json
import test_tabs { css, open_blank_tab }
import ./fixtures/books { book_of, linked_index, monthly, plain_index }
import ./fixtures/page { agree, edit_terms, findings, open_book, prices, storage_key }
import ./rules/book { Book }

with test_tabs

test "a percentage and an amount may have their signs, which stay in their fields" {
  tab = open_book(book_of(linked_index(), [monthly(years: 5)]))
  tab.click("Edit terms")
  tab.type("Starting price", "£18,500")
  tab.type("Floor %", "3%")
  tab.type("Cap %", "4%")
  expect ["Starting price", "Floor %", "Cap %"].map(field => tab.value(field))
    == ["£18,500", "3%", "4%"]

  tab.press("enter")
  expect prices(tab, 1)[..3] == ["£18,500.00", "£19,240.00", "£19,817.20"]

  tab.click("Invoices")
  tab.type("Each invoice was for", "£18,400.50")
  tab.click("Record")
  expect findings(tab) == ["£99.50", "£0.00", "£0.00"]
  expect tab.value("Each invoice was for") == ""
  expect tab.count(css(".field-error")) == 0
}

test "a sign lets in nothing that would be refused without it" {
  (field, text) = each(
    ("Cap %", "101%"),
    ("Cap %", "%"),
    ("Floor %", "£4"),
    ("Starting price", "€18,500"),
    ("Starting price", "£18,50"),
    ("Starting price", "£-1"),
  )

  tab = open_book(book_of(linked_index(), [monthly(years: 5)]))
  edit_terms(tab, [(field, text)])
  expect tab.count(css("dialog .field-error")) == 1
  expect tab.is_disabled("Undo")
}

test "an invoice takes the sign of the book's currency, and no other" {
  var book = book_of(linked_index(), [monthly(years: 5)])
  book.currency = :franc
  tab = open_book(book, screen: "Invoices")
  tab.type("Each invoice was for", "£900")
  tab.click("Record")
  expect tab.is_disabled("Undo")

  tab.type("Each invoice was for", "CHF 900")
  tab.click("Record")
  expect findings(tab)[0] == "CHF 100.00"
}

test "a decimal comma works with a sign as it does without" {
  tab = open_blank_tab()
  tab.set_language("de-DE")
  tab.store(:local, storage_key, json.encode(book_of(linked_index(), [monthly(years: 5)])))
  tab.visit("/")
  edit_terms(tab, [("Cap %", each("4,5", "4,5 %"))])
  expect prices(tab, 1)[1] == "£1,045.00"
}

test "an agreed price takes the book's sign too, and isn't converted with the period" {
  tab = open_book(Book { ..book_of(plain_index(), [monthly()]), currency: :euro })
  agree(tab, "January 2022", "£1,040")
  expect tab.count(css(".field-error")) == 1
  expect tab.is_disabled("Undo")

  agree(tab, "January 2022", "€1,040")
  expect prices(tab, 1) == ["€1,000.00", "€1,040.00", "€1,092.00", "€1,113.84"]
  edit_terms(tab, [("Invoiced", "Quarterly"), ("Starting price", "€3,000")])
  expect prices(tab, 1) == ["€3,000.00", "€1,040.00", "€1,092.00", "€1,113.84"]
}
