import test_tabs { css }
import ../fixtures/books { small_book }
import ../fixtures/page { open_book, rows }

with test_tabs

test "the open contract lists each anniversary" {
  tab = open_book(small_book())
  expect tab.texts(css(".summary")) == [
    "Landlord Ltd bills Tenant LLP. £1,000.00 a quarter at the start, from April 2021 to March 2029.",
  ]
  expect rows(tab, ".anniversaries")[..5] == [
    "Apr 2021 |  |  |  |  | £1,000.00",
    "Apr 2022 | +10% | cap+5% | 5% | – | £1,050.00",
    "Apr 2023 | +2% | carry+5% | 2% | – | £1,102.50",
    "Apr 2024 | +3% | carry+5% | – | – | £1,157.63",
    "Apr 2025 | 0% | floor+1% | – | – | provisional£1,169.21",
  ]
}

test "the working begins at the first year that was billed wrongly" {
  tab = open_book(small_book())
  expect tab.texts(css(".working h3")) == ["The price from April 2022"]
  expect tab.texts(css(".working dd")).last() == "£1,000.00 × 1.05 = £1,050.00."
}

test "a price in the grid opens its contract and its working" {
  tab = open_book(small_book())
  tab.click(css("[data-cell='2-2024']"))
  expect tab.texts(css(".contract-panel h2")) == ["Support"]
  expect tab.texts(css(".working dd")).last() == "£510.00 × 1.03 = £525.30."

  tab.click("Feb 2022")
  expect tab.is_visible("The contract sets it at £500.00, so the index plays no part.")
}

test "a price that's built on a provisional one says which figure it's waiting for" {
  tab = open_book(small_book())
  tab.click(css("[data-cell='1-2026']"))
  expect tab.is_visible("It's provisional until the index has February 2025.")
}

test "what a cap takes for good is shown apart from what it carries over" {
  var book = small_book()
  book.contracts[1].terms.clause.excess = :carried_one_year
  expect rows(open_book(book), ".anniversaries")[1..4] == [
    "Apr 2022 | +10% | cap+5% | 5% | – | £1,050.00",
    "Apr 2023 | +2% | carry+5% | – | 2% | £1,102.50",
    "Apr 2024 | +3% | +3% | – | – | £1,135.58",
  ]
}
