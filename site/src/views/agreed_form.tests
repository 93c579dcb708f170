import test_tabs { css, open_tab }
import ../fixtures/books { book_of, januaries, month, monthly, plain_index, small_book }
import ../fixtures/page { agree, open_book, prices, saved_book }
import ../rules/book { Book }

with test_tabs

fn plain_book() -> Book { book_of(plain_index(), [monthly()]) }

test "entering, changing and removing are one step each for Undo, and the field follows" {
  tab = open_book(plain_book())
  agree(tab, "January 2023", "£1,040")
  tab.type("Agreed price", "1050.5")
  tab.press("enter")
  expect prices(tab, 1)[2] == "£1,050.50"

  tab.type("Agreed price", "7")
  tab.click("Remove it")
  expect saved_book(tab) == plain_book()
  expect tab.value("Agreed price") == ""

  for (typed, shown) in [("1050.50", "£1,050.50"), ("1040.00", "£1,040.00"), ("", "£1,155.00")] {
    tab.click("Undo")
    expect (tab.value("Agreed price"), prices(tab, 1)[2]) == (typed, shown)
  }

  expect tab.is_disabled("Undo")
}

test "the form stays with the year that it has put right, and follows the table" {
  tab = open_book(small_book())
  tab.type("Agreed price", "1100")
  tab.click("Record it")
  expect tab.texts(css(".working h3")) == ["The price from April 2022"]
  expect prices(tab, 2) == ["£500.00", "£510.00", "£525.30"]

  tab.type("Agreed price", "7")
  tab.click("Apr 2023")
  expect tab.value("Agreed price") == ""
  expect not tab.is_visible("Remove it")
}

test "what couldn't be a starting price is refused, with a reason" {
  tab = open_book(plain_book())
  agree(tab, "January 2023", each("−5", "-5", "1040.005", "€1,040", "£10,40", ""))
  expect tab.count(css(".field-error")) == 1
  expect tab.is_disabled("Undo")
}

test "there's no field for the first year, or for one that couldn't be read back" {
  var book = plain_book()
  book.contracts[1].terms.start = month("Jan 2198")
  tab = open_book(book)
  expect tab.is_visible("Agreed price")
  tab.click(each("Jan 2198", "Jan 2200"))
  expect not tab.is_visible("Agreed price")
}

test "a price can be agreed for a year that's too large, and removed again" {
  tab = open_book(book_of(januaries([100, 9_000_000, 112, 115]), [monthly()]))
  agree(tab, "January 2023", "1120")
  expect prices(tab, 1) == ["£1,000.00", "£1,120.00", "£1,150.02"]
  tab.click("Remove it")
  expect tab.is_visible("It's too large to work out. Check the figures.")
}

test "an agreed price can be removed while a late base month leaves it unused" {
  var book = plain_book()
  book.contracts[1].terms.clause.base_month = month("Jan 2022")
  tab = open_book(book)
  agree(tab, "January 2023", "1120")
  expect prices(tab, 1) == ["£1,000.00"]
  expect tab.has_text(css(".working"), "until the base month is corrected")
  tab.click("Remove it")
  expect saved_book(tab) == book
}
