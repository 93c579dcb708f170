import test_tabs { BrowserTab, css, open_tab, wait }
import ../fixtures/books { book_of, linked_index, monthly, plain, plain_index, small_book }
import ../fixtures/page {
  agree, choose, edit_terms, open_book, open_saved, request, saved_book, type_invoices,
}
import ../rules/clause { Clause }

with test_tabs

fn open_notice(name: Str) -> BrowserTab {
  tab = open_book(small_book())
  tab.click("Open {name}")
  tab.click("Notice")
  tab
}

test "the notice comes from whoever is out of pocket, until that's changed" {
  tab = open_notice("Lease")
  expect tab.texts(css(".letter .head span"))
    == ["To: Tenant LLP", "On behalf of: Landlord Ltd", "Contract: Lease", "Date: 1 March 2027"]
  expect request(tab).starts_with("Please pay £40.52 within 30 days.")

  tab.type("We act for", "The customer or tenant")
  tab.type("Days to respond", "14")
  expect request(tab)
    .starts_with("Please send an invoice for £40.52, which our client will pay within 14 days.")

  tab.click("Open Support")
  expect request(tab).starts_with("Please repay or credit £30.00 within 14 days.")
}

// Each of its two contracts was overbilled by 12 × 100 in 2022.
fn open_overbilled() -> BrowserTab {
  contracts = ["A", "B"].map(name => monthly(name: name, years: 5, billed: [(2022, 1200)]))
  open_book(book_of(linked_index(), contracts), screen: "Notice")
}

test "the side that's chosen is still the client after a look at Prices" {
  tab = open_overbilled()
  tab.type("We act for", "The supplier or landlord")
  tab.click("Prices")
  tab.click("Notice")
  expect request(tab).starts_with("Our client will repay or credit £1,200.00 ")
}

fn on_behalf_of(tab: BrowserTab) -> Text { tab.texts(css(".letter .head span"))[1] }

fn bill_2022(tab: BrowserTab, amount: Str) {
  tab.click("Invoices")
  type_invoices(tab, "Jan 2022", "Dec 2022", amount)
  tab.click("Record")
}

test "each contract has its own side, whoever turns out to owe" {
  tab = open_overbilled()
  expect tab.texts(css(".options option:checked")) == ["Whoever is out of pocket"]
  expect on_behalf_of(tab) == "On behalf of: [the customer]"
  tab.type("We act for", "The supplier or landlord")

  tab.click("Open B")
  expect tab.texts(css(".options option:checked")) == ["Whoever is out of pocket"]
  expect request(tab).starts_with("Please repay or credit £1,200.00 ")
  tab.type("We act for", "The customer or tenant")
  bill_2022(tab, "1000")
  tab.click("Notice")
  expect tab.texts(css(".options option:checked")) == ["The customer or tenant"]
  expect request(tab).starts_with("Please send an invoice for £1,200.00, which our client will pay")

  tab.type("We act for", "Whoever is out of pocket")
  expect request(tab).starts_with("Please pay £1,200.00 ")
  expect saved_book(tab)?.contracts.values().map(it => it.client) == some([some(:supplier), none])
}

test "choosing a side is one step for Undo, and the field follows" {
  tab = open_overbilled()
  tab.type("We act for", "The supplier or landlord")
  tab.click("Undo")
  expect (tab.value("We act for"), on_behalf_of(tab)) == ("", "On behalf of: [the customer]")
  expect tab.is_disabled("Undo")
  tab.click("Redo")
  expect (tab.value("We act for"), on_behalf_of(tab))
    == ("supplier", "On behalf of: [the supplier]")
}

// Something that a person might do between choosing a side and sending the notice.
type Errand =
  | other_contract
  | indexes
  | terms
  | invoices
  | agreed_price
  | swap
  | reload
  | file
  | other_tab

// Returns the tab to go on in, which has the first contract open.
fn run(errand: Errand, tab: BrowserTab) -> BrowserTab {
  match errand {
    :other_contract => {
      tab.click("Open B")
      tab.click("Open A")
    }
    :indexes => {
      tab.click("Index figures")
      tab.click("Contracts")
    }
    :terms => edit_terms(tab, [("Starting price", "1,500")])
    :invoices => bill_2022(tab, "1000")
    :agreed_price => {
      tab.click("Prices")
      agree(tab, "January 2022", "1,300")
    }
    :swap => {
      tab.click("Two readings")
      tab.click(css(".doubts li:first-child button"))
      tab.click("Swap the readings")
    }
    :reload => tab.reload()
    :file => {
      choose(tab, "Save to a file")
      other = open_tab("/", browser: "laptop")
      open_saved(other, tab.downloads()[0].body)
      return other
    }
    :other_tab => return open_tab("/")
  }

  tab
}

test "whatever is done next, a notice comes from the side that was chosen" {
  set_time_limit(120s)

  (option, name) = each(
    ("The supplier or landlord", "[the supplier]"),
    ("The customer or tenant", "[the customer]"),
  )

  first = open_overbilled()
  first.type("We act for", option)
  tab = run(each(Errand.all), first)
  tab.click("Notice")
  expect on_behalf_of(tab) == "On behalf of: {name}"
}

test "the second reading is mentioned only on request" {
  tab = open_notice("Lease")
  tab.click("Two readings")
  tab.click(css(".doubts li:first-child button"))
  tab.click("Notice")
  expect not tab.is_visible("Another reading")
  tab.click("Answer the second reading")
  expect tab.is_visible("Another reading")
}

test "leaving the notice unticks the second reading, and keeps the days to respond" {
  contract = monthly(other_reading: Clause { ..plain, cap: 4 }, billed: [(2022, 1000)])
  tab = open_book(book_of(plain_index(), [contract]), screen: "Notice")
  tab.type("Days to respond", "14")
  tab.click("Answer the second reading")
  expect tab.has_text(css(".letter"), "would show £480.00 underbilled.")

  tab.click("Prices")
  tab.click("Notice")
  expect not tab.is_checked("Answer the second reading") and not tab.is_visible("Another reading")
  expect request(tab).starts_with("Please pay £1,200.00 within 14 days.")
}

test "what's copied and downloaded has the paragraphs that are shown, with the same numbers" {
  tab = open_notice("Support")
  expect tab.attribute(css(".letter ol:last-of-type"), "start") == "9"
  tab.click("Copy")
  expect (tab.copied() else "").ends_with("9. {request(tab)}\n")
  tab.click("Download")
  expect tab.downloads().map(file => file.name) == ["Notice of overbilling.txt"]
}

test "a printout has the notice and nothing else" {
  tab = open_notice("Support")
  tab.set_printing(true)
  expect tab.is_visible("Notice of overbilling")
  expect not tab.is_visible("Copy") and not tab.is_visible("Open Lease")
}

test "there's no notice once the error has gone" {
  tab = open_notice("Support")
  tab.click("Invoices")
  tab.click("Remove Feb 2023")
  tab.click("Notice")
  expect tab.is_visible("There's nothing to give notice of")
}

test "there's no notice or verdict while invoices are in months when none is due" {
  // The same rent, now said to be yearly. Each quarter's invoice would be set against a year's
  // rent.
  tab = open_notice("Lease")
  edit_terms(tab, [("Invoiced", "Yearly"), ("Starting price", "4,000")])
  expect tab.texts(css(".letter li")).last() is none
  expect tab.is_visible("Some invoices can't be checked")
  expect tab.texts(css(".price-grid .verdict")) == ["Check the invoices", "£30.00 over"]
  expect tab.has_text(css(".held"), "The totals leave out Lease, since an invoice is in a month")
}

test "a notice has today's date, though the page was opened days ago" {
  tab = open_notice("Support")
  wait(72h)
  expect tab.texts(css(".letter .head span")).last() == "Date: 4 March 2027"
}
