import test_tabs { BrowserTab, css }
import ../fixtures/books { book_of, linked_index, month, monthly }
import ../fixtures/page { open_book }
import ../rules/amounts { Money }
import ../rules/contract { Contract }

with test_tabs

fn header(tab: BrowserTab) -> List<Text> { tab.texts(css(".findings > div")) }

test "one contract's provisional overbilling doesn't hide another's underbilling" {
  tab = open_book(book_of(linked_index(), [
    monthly(years: 5, billed: [(2025, 1105.66)]),
    monthly(name: "B", years: 5, billed: [(2025, 1205.66)]),
  ]))
  expect header(tab) == [
    "Underbilled £0.00",
    "Overbilled £0.00",
    "Provisionally underbilled £600.00",
    "Provisionally overbilled £600.00",
  ]
}

// It has two invoices with a provisional price, which were short by these amounts.
fn short_by(first: Money, second: Money) -> Contract {
  var contract = monthly(name: "Any", years: 5)
  contract.invoices[month("Jan 2025")] = 1155.66 - first
  contract.invoices[month("Feb 2025")] = 1155.66 - second
  contract
}

test "provisional amounts are netted within each contract, and never across them" {
  set_time_limit(120s)

  // These come to 7 under, 7 over or nothing, and to 20 under, 20 over or nothing.
  (small, large): (Money, Money) = (each(7, -7, 0), each(20, -20, 0))
  tab = open_book(book_of(linked_index(), [short_by(small + 50, -50), short_by(-90, large + 90)]))

  (under, over) = (max(small, 0) + max(large, 0), max(-small, 0) + max(-large, 0))
  var expected = List<Text>()
  if under > 0 or over == 0 { expected.push("Provisionally underbilled £{under}") }
  if over > 0 { expected.push("Provisionally overbilled £{over}") }
  expect header(tab)[2..] == expected
}
