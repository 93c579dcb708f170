// Prices that the parties agreed, from the form to the notice.
import test_tabs { BrowserTab, css }
import ./fixtures/books { book_of, januaries, mistyped_index, monthly, plain, plain_index }
import ./fixtures/page { agree, csv_lines, edit_terms, findings, open_book, prices, rows }
import ./rules/amounts { Figure, Price }
import ./rules/book { Book }
import ./rules/clause { Clause }
import ./rules/index { Series }
import ./rules/level { Link }

with test_tabs

const carrying = Clause { ..plain, cap: 5, excess: :carried_until_used }

test "an agreed price is marked, has no Index or Applied, and loses what was carried over to it" {
  (clause, lost) = each(
    (carrying, "5%"),
    (Clause { ..carrying, excess: :carried_one_year }, "5%"),
    (Clause { ..carrying, method: :starting_price }, "5%"),
    (Clause { ..carrying, excess: :lost }, "–"),
    (Clause { ..carrying, excess: :lost, method: :starting_price }, "–"),
  )

  tab = open_book(book_of(plain_index(), [monthly(clause: clause, agreed: [(2023, 1060)])]))
  expect tab.texts(css("[data-cell='1-2023'] small")) == ["agreed"]
  expect rows(tab, ".anniversaries")[2] == "Jan 2023 |  |  | – | {lost} | agreed£1,060.00"
  expect csv_lines(tab)[3] == "A,2023-01,,,0,1060.00,agreed,0.00,0.00,"
}

test "a provisional excess is shown as one beside an agreed price, and holds up nothing after it" {
  clause = Clause { ..carrying, margin: 7 }
  contract = monthly(clause: clause, agreed: [(2023, 1060)], billed: [(2024, 1000)])
  tab = open_book(book_of(januaries([100, none, 115.5, 117.81]), [contract]))
  expect tab.texts(css(".anniversaries tr:nth-child(3) .estimate")).has("2%")
  expect tab.texts(css(".price.provisional .amount")) == ["£1,050.00"]

  tab.click("Notice")
  expect tab.has_text(css(".letter"), "Please pay £1,356.00 within")
}

test "invoices at an agreed price are correct, and the next year's go on from it" {
  tab = open_book(book_of(plain_index(), [monthly(billed: [(2022, 1040), (2023, 1040)])]))
  agree(tab, "January 2022", "£1,040")
  if each(false, true) { tab.reload() }

  expect prices(tab, 1)[1..] == ["£1,040.00", "£1,092.00", "£1,113.84"]
  expect csv_lines(tab)[2] == "A,2022-01,,,0,1040.00,agreed,0.00,0.00,"
  tab.click("Notice")
  expect tab.has_text(
    css(".letter"),
    "From January 2022, the price is £1,040.00 a month, as the parties agreed.",
  )
  expect tab.has_text(css(".letter"), "Please pay £624.00 within")

  tab.click(css("[data-cell='1-2022']"))
  expect tab.texts(css(".working dd"))
    == ["The parties agreed £1,040.00, so the index plays no part."]
  tab.click("Remove it")
  expect findings(tab) == ["£2,100.00", "£0.00", "£0.00"]
  tab.click("Undo")
  expect findings(tab) == ["£624.00", "£0.00", "£0.00"]
}

test "from the starting price, an agreed price and its figure replace the starting ones" {
  tab = open_book(book_of(plain_index(), [
    monthly(clause: Clause { ..plain, method: :starting_price, share: 50 }),
  ]))
  expect prices(tab, 1)[1..] == ["£1,050.00", "£1,077.50", "£1,089.05"]
  agree(tab, "January 2022", "£1,040")
  expect prices(tab, 1)[1..] == ["£1,040.00", "£1,066.00", "£1,076.92"]

  tab.click("Jan 2024")
  expect tab.texts(css(".working dd"))[1..4] == [
    "110.0 for January 2022.",
    "117.81 for January 2024.",
    "£1,040.00 × (1 + 50% × (117.81 ÷ 110.0 − 1)) = £1,076.92.",
  ]
}

test "a saved agreed price settles what was carried over, and both readings go by it" {
  contract = monthly(clause: carrying, agreed: [(2023, 1060)], billed: [(2024, 1113)])
  tab = open_book(book_of(plain_index(), [contract]))
  expect rows(tab, ".anniversaries")[1..] == [
    "Jan 2022 | +10% | cap+5% | 5% | – | £1,050.00",
    "Jan 2023 |  |  | – | 5% | agreed£1,060.00",
    "Jan 2024 | +2% | +2% | – | – | £1,081.20",
  ]

  tab.click("Two readings")
  tab.click(css(".doubts button", showing: "above the cap is lost"))
  expect tab.texts(css(".comparison td:nth-child(3)"))[1..]
    == ["£1,050.00", "£1,060.00", "£1,081.20"]
  expect tab.texts(css(".stakes strong")) == ["no difference"]
}

test "the working for an agreed price never says that an excess goes on, even in the last year" {
  contract = monthly(years: each(3, 4), clause: carrying, agreed: [(2023, 1060)])
  tab = open_book(book_of(plain_index(), [contract]))
  tab.click("Jan 2023")
  expect tab.texts(css(".working dd")) == [
    "The agreed price settles what the cap held back, so that is lost.",
    "The parties agreed £1,060.00, so the index plays no part.",
  ]
}

test "agreeing the price that used up an excess doesn't have it charged again" {
  tab = open_book(book_of(januaries([100, 110, 110, 110]), [
    monthly(clause: carrying, billed: [(2024, 1102.50)]),
  ]))
  expect prices(tab, 1)[1..] == ["£1,050.00", "£1,102.50", "£1,102.50"]
  agree(tab, "January 2023", "£1,102.50")
  expect prices(tab, 1)[1..] == ["£1,050.00", "£1,102.50", "£1,102.50"]
  tab.click("Notice")
  expect tab.is_visible("There's nothing to give notice of")
}

test "an excess that arises after an agreed price still carries" {
  tab = open_book(book_of(januaries([100, 110, 121, 121]), [monthly(clause: carrying)]))
  agree(tab, "January 2022", "£1,040")
  expect prices(tab, 1)[1..] == ["£1,040.00", "£1,092.00", "£1,146.60"]
}

test "a figure that's missing before an agreed price holds up no notice after it" {
  tab = open_book(book_of(januaries([100, none, 115.5, 117.81]), [
    monthly(clause: carrying, billed: [(2024, 1000)]),
  ]))
  agree(tab, "January 2023", "£1,150")
  expect prices(tab, 1)[1..] == ["£1,000.00", "£1,150.00", "£1,173.00"]
  expect tab.texts(css(".price.provisional .amount")) == ["£1,000.00"]
  tab.click("Notice")
  expect tab.has_text(css(".letter"), "Please pay £2,076.00 within")
}

test "a price may be agreed above the cap or below the floor" {
  tab = open_book(book_of(plain_index(), [monthly(clause: Clause { ..plain, floor: 1, cap: 4 })]))
  agree(tab, "January 2022", "£1,200")
  agree(tab, "January 2024", "£900")
  expect prices(tab, 1)[1..] == ["£1,200.00", "£1,248.00", "£900.00"]
}

fn figures_asked_for(tab: BrowserTab) -> List<Text> {
  tab.click("Index figures")
  asked = tab.texts(css(".overdue li"))
  tab.click("Contracts")
  asked
}

test "an agreed price ends the wait for a figure, which is asked for while a price needs it" {
  tab = open_book(book_of(januaries([100, none, 115.5, 117.81]), [monthly(billed: [(2024, 1150)])]))
  agree(tab, "January 2023", "£1,150")
  expect prices(tab, 1)[1..] == ["£1,000.00", "£1,150.00", "£1,173.00"]
  expect tab.texts(css(".price.provisional .amount")) == ["£1,000.00"]
  expect figures_asked_for(tab) == ["January 2022, for A"]
  tab.click("Notice")
  expect tab.has_text(css(".letter"), "Please pay £276.00 within")

  tab.click("Prices")
  agree(tab, "January 2022", "£1,000")
  expect figures_asked_for(tab) == []
}

test "agreeing the price that a mistyped link gave ends the hold" {
  tab = open_book(book_of(mistyped_index(), [monthly(billed: [(2024, 1150)])]))
  expect tab.texts(css(".price-grid .verdict")) == ["Check the link"]
  agree(tab, "January 2024", "£1,160")
  expect tab.count(css(".held")) == 0
  expect findings(tab) == ["£120.00", "£0.00", "£0.00"]
}

test "Edit terms refuses to leave an agreed price on no anniversary" {
  (field, text) =
    each(("First month", "Feb 2021"), ("First month", "Jan 2023"), ("Term in years", "2"))

  tab = open_book(book_of(plain_index(), [monthly(agreed: [(2023, 1060)])]))
  edit_terms(tab, [(field, text)])
  expect tab.has_text(css("dialog"), "the price agreed for January 2023 on no anniversary")
  expect tab.is_disabled("Undo")

  tab.type("First month", "Jan 2021")
  tab.type("Term in years", "3")
  tab.click("Save")
  expect prices(tab, 1) == ["£1,000.00", "£1,100.00", "£1,060.00"]
}

test "an agreed price settles a penny that's too little to show as a percentage" {
  contract = monthly(clause: Clause { ..carrying, method: :starting_price }, agreed: [(2023, 1060)])
  tab = open_book(book_of(januaries([100, 105.001, 115.5, 117.81]), [contract]))
  expect rows(tab, ".anniversaries")[1..] == [
    "Jan 2022 | +5% | cap+5% | – | – | £1,050.00",
    "Jan 2023 |  |  | – | – | agreed£1,060.00",
    "Jan 2024 | +2% | +2% | – | – | £1,081.20",
  ]

  tab.click("Jan 2023")
  expect tab.texts(css(".working dd")).first()
    == "The agreed price settles what the cap held back, so that is lost."
}

test "the second of two agreed prices in a row has nothing left to settle" {
  contract = monthly(clause: carrying, agreed: [(2023, 1060), (2024, 1070)])
  tab = open_book(book_of(plain_index(), [contract]))
  expect rows(tab, ".anniversaries")[2..]
    == ["Jan 2023 |  |  | – | 5% | agreed£1,060.00", "Jan 2024 |  |  | – | – | agreed£1,070.00"]

  tab.click("Jan 2024")
  expect tab.texts(css(".working dd"))
    == ["The parties agreed £1,070.00, so the index plays no part."]
}

test "after a year with no price, what's lost is unknown, unless no price builds on the last" {
  (clause, lost) = each(
    (plain, ""),
    (Clause { ..carrying, method: :starting_price }, ""),
    (Clause { ..plain, method: :starting_price }, "–"),
  )

  contract = monthly(clause: clause, agreed: [(2023, 1120)])
  tab = open_book(book_of(januaries([100, 9_000_000, 112, 115]), [contract]))
  expect rows(tab, ".anniversaries")[1] == "Jan 2023 |  |  | – | {lost} | agreed£1,120.00"
}
