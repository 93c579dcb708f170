import test_tabs { BrowserTab, css }
import ../fixtures/books { book_of, linked_index, month, monthly, plain_index, small_book }
import ../fixtures/page {
  edit_terms, findings, open_book, request, rows, saved_book, type_invoices,
}
import ../rules/contract { Contract }

with test_tabs

fn open_billing(name: Str) -> BrowserTab {
  tab = open_book(small_book())
  tab.click("Open {name}")
  tab.click("Invoices")
  tab
}

test "each run of invoices is set against its price" {
  tab = open_billing("Lease")
  expect rows(tab, ".invoices") == [
    "Apr 2021 to Jan 2022 | 4 | £1,000.00 | £1,000.00 | correct | ",
    "Apr 2022 to Jan 2023 | 4 | £1,100.00 | £1,050.00 | £200.00 over | ",
    "Apr 2023 to Jan 2024 | 4 | £1,100.00 | £1,102.50 | £10.00 under | ",
    "Apr 2024 to Jan 2025 | 4 | £1,100.00 | £1,157.63 | £230.52 under | ",
    "Apr 2025 | 1 | £1,100.00 | £1,169.21 | provisional£69.21 under | ",
  ]
  expect tab.texts(css(".outcome")) == [
    "On final prices, the customer owes £40.52. "
      + "On provisional prices, the billing is £69.21 under, which isn't counted yet.",
  ]
  expect tab.has_text(css(".unrecorded"), "not counted: 7 invoices from Jul 2025.")
}

test "recording over some invoices replaces them, and moves on to the next" {
  tab = open_billing("Lease")
  type_invoices(tab, "May 2022", "Dec 2022", "1,050")
  expect tab.is_visible("That's 2 invoices, and replaces 2 recorded before.")

  // A second press finds the amount blank.
  tab.click("Record")
  tab.click("Record")
  expect rows(tab, ".invoices")[1..4] == [
    "Apr 2022 | 1 | £1,100.00 | £1,050.00 | £50.00 over | ",
    "Jul 2022 to Oct 2022 | 2 | £1,050.00 | £1,050.00 | correct | ",
    "Jan 2023 | 1 | £1,100.00 | £1,050.00 | £50.00 over | ",
  ]
  expect findings(tab) == ["£240.52", "£130.00", "£69.21"]
  expect tab.value("From") == "Jan 2023"
}

test "nothing can be recorded where no invoice is due" {
  (from, to) = each(("Mar 2022", ""), ("Feb 2025", ""), ("Feb 2024", "Feb 2023"))
  tab = open_billing("Support")
  type_invoices(tab, from, to, "500")
  expect tab.is_visible(
    "No invoice is due then. They're due each year from Feb 2022, until Jan 2025."
  )
  expect tab.is_disabled("Record")
}

test "a double click removes just one run" {
  tab = open_billing("Lease")
  tab.double_click("Remove Apr 2022 to Jan 2023")
  expect findings(tab) == ["£240.52", "£30.00", "£69.21"]
}

test "a contract whose invoices have all been removed isn't called correct" {
  tab = open_billing("Support")
  expect tab.texts(css(".outcome")) == ["On final prices, the customer is owed £30.00."]
  tab.click("Remove Feb 2023")
  expect tab.is_visible("No invoices have been recorded.")
  expect tab.texts(css(".price-grid .verdict")) == ["£40.52 under", "No invoices"]
}

test "invoices that a change of terms leaves out of step are pointed out" {
  tab = open_billing("Lease")
  edit_terms(tab, [("Invoiced", "Yearly")])
  expect tab.has_text(css(".strays"), "12 invoices from Jul 2021.")

  tab.click("Remove them")
  expect tab.count(css(".strays")) == 0
  expect findings(tab) == ["£60.13", "£80.00", "£69.21"]
}

test "recording replaces only the invoices that it says it will" {
  var book = small_book()
  book.contracts[1].period = :year
  tab = open_book(book, screen: "Invoices")
  type_invoices(tab, "Apr 2021", "Apr 2023", "4,000")
  expect tab.is_visible("That's 3 invoices, and replaces 3 recorded before.")

  tab.click("Record")
  expect tab.has_text(css(".strays"), "12 invoices from Jul 2021.")
}

test "invoices that have no price are listed too, and can be removed" {
  var book =
    book_of(linked_index(), [monthly(years: 5, billed: [(2021, 1000), (2022, 1050), (2023, 1000)])])
  book.contracts[1].terms.start = month("Mar 2021")
  book.contracts[1].terms.years = 1
  tab = open_book(book, screen: "Invoices")
  expect rows(tab, ".invoices") == [
    "Jan 2021 to Feb 2021 | 2 | £1,000.00 | No price | held | ",
    "Mar 2021 to Dec 2021 | 10 | £1,000.00 | £1,000.00 | held | ",
    "Jan 2022 to Feb 2022 | 2 | £1,050.00 | £1,000.00 | held | ",
    "Mar 2022 to Dec 2022 | 10 | £1,050.00 | No price | held | ",
    "Jan 2023 to Dec 2023 | 12 | £1,000.00 | No price | held | ",
  ]

  tab.click("Remove Jan 2023 to Dec 2023")
  expect saved_book(tab)?.contracts[1].invoices.size == 24
}

test "no invoice is due after the term" {
  tab = open_book(book_of(linked_index(), [monthly(years: 2)]), screen: "Invoices")
  type_invoices(tab, "Dec 2022", "Mar 2023", "1,000")
  expect tab.is_visible("That's 1 invoice.")

  tab.click("Record")
  expect saved_book(tab)?.contracts[1].invoices.keys() == [month("Dec 2022")].list()
  expect tab.texts(css(".price-grid .verdict")) == ["£100.00 under"]
}

test "half-yearly invoices fall six months apart" {
  tab = open_book(
    book_of(linked_index(), [Contract { ..monthly(years: 5), period: :half_year }]),
    screen: "Invoices",
  )
  type_invoices(tab, "Jan 2022", "Dec 2022", "1,000")
  expect tab.is_visible("That's 2 invoices.")

  tab.click("Record")
  expect saved_book(tab)?.contracts[1].invoices.keys()
    == [month("Jan 2022"), month("Jul 2022")].list()
  expect tab.texts(css(".price-grid .verdict")) == ["£200.00 under"]
}

test "a run goes on over months with no invoice, in the list and in the notice alike" {
  var contract = monthly()
  for name in ["Jan", "Feb", "Jun", "Aug"].list() { contract.invoices[month("{name} 2022")] = 1000 }

  contract.invoices[month("Jul 2022")] = 1100
  tab = open_book(book_of(plain_index(), [contract]), screen: "Invoices")
  expect rows(tab, ".invoices") == [
    "Jan 2022 to Jun 2022 | 3 | £1,000.00 | £1,100.00 | £300.00 under | ",
    "Jul 2022 | 1 | £1,100.00 | £1,100.00 | correct | ",
    "Aug 2022 | 1 | £1,000.00 | £1,100.00 | £100.00 under | ",
  ]

  tab.click("Notice")
  expect tab.texts(css(".letter li")).filter(text => text.contains("was billed")) == [
    "On each of the 3 invoices from January 2022 to June 2022, £1,000.00 was billed where "
      + "£1,100.00 was due: 3 × £100.00 = £300.00 underbilled.",
    "On the invoice for July 2022, £1,100.00 was billed, which is correct.",
    "On the invoice for August 2022, £1,000.00 was billed where £1,100.00 was due: "
      + "1 × £100.00 = £100.00 underbilled.",
  ]
  expect request(tab).starts_with("Please pay £400.00 ")
}
