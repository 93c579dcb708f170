import ../fixtures/books { book_of, januaries, mistyped_index, month, monthly, plain, small_book }
import ../rules/amounts { Price }
import ../rules/clause { Clause }

fn text_of(book: Book, id: Int, client: Party) -> Text? {
  date = time.Date.parse("2027-01-09") else panic("that's a date")
  options = Options { date, days: 28, answers_other_reading: true }
  (try draft(book, Contract { ..book.contracts[id], client }, options)).plain_text()
}

fn lines_of(book: Book, id: Int, client: Party = :supplier) -> List<Text> {
  (text_of(book, id, client) else "").lines().filter(line => line != "").map(line => Text(line))
}

test "a notice works from the index's figures to the sum that it asks for" {
  expect lines_of(small_book(), 2, :customer) == [
    "Notice of overbilling",
    "To: [the supplier]",
    "On behalf of: [the customer]",
    "Contract: Support",
    "Date: 9 January 2027",
    "Summary",
    "1. We act for [the customer]. Under the contract, [the supplier] invoices [the customer] each year, at a price that follows an index.",
    "2. We have checked the invoice for February 2023, and find £30.00 overbilled. The working is set out below.",
    "The index clause",
    "3. On each anniversary the price follows the CPI for that month, starting from its figure for February 2022. There is no floor or cap.",
    "4. The index's percentage change is rounded to 2 decimal places, and each price to 2 decimal places.",
    "The prices",
    "5. From February 2022, the price is £500.00 a year.",
    "6. From February 2023, the price is £510.00 a year.",
    "    Earlier figure: 110.0 for February 2022.",
    "    Later figure: 112.2 for February 2023.",
    "    Index change: 112.2 ÷ 110.0 − 1 = +2%, to 2 decimal places.",
    "    New price: £500.00 × 1.02 = £510.00.",
    "The invoices",
    "7. On the invoice for February 2023, £540.00 was billed where £510.00 was due: 1 × £30.00 = £30.00 overbilled.",
    "8. That comes to £30.00 overbilled.",
    "What we ask",
    "9. Please repay or credit £30.00 within 28 days. That sum leaves out any interest or tax. Our client's rights are reserved.",
  ]
}

test "errors are set off against each other, and a provisional one isn't asked for" {
  var book = small_book()
  book.contracts[1].other_reading = Clause { ..book.contracts[1].terms.clause, excess: :lost }
  lines = lines_of(book, 1)
  expect lines[..3] == ["Notice of underbilling", "To: Tenant LLP", "On behalf of: Landlord Ltd"]
  expect lines[lines.size - 12..] == [
    "The invoices",
    "9. On each of the 4 invoices from April 2021 to January 2022, £1,000.00 was billed, which is correct.",
    "10. On each of the 4 invoices from April 2022 to January 2023, £1,100.00 was billed where £1,050.00 was due: 4 × £50.00 = £200.00 overbilled.",
    "11. On each of the 4 invoices from April 2023 to January 2024, £1,100.00 was billed where £1,102.50 was due: 4 × £2.50 = £10.00 underbilled.",
    "12. On each of the 4 invoices from April 2024 to January 2025, £1,100.00 was billed where £1,157.63 was due: 4 × £57.63 = £230.52 underbilled.",
    "13. £240.52 underbilled, less £200.00 overbilled, leaves £40.52 underbilled.",
    "Provisional prices",
    "14. This notice leaves out the invoice for April 2025, since the price is provisional until we have the index for February 2025. The figures so far suggest £69.21 underbilled.",
    "Another reading",
    "15. It may be said that an increase above the cap is lost. We do not accept that reading. On it, the 16 invoices from April 2021 to January 2025 would show £303.48 overbilled.",
    "What we ask",
    "16. Please pay £40.52 within 28 days. That sum leaves out any interest or tax. Our client's rights are reserved.",
  ]
}

test "a provisional year between two final ones is left out of the working and the invoices" {
  clause = Clause { ..plain, method: :starting_price }
  billed: List<(Int, Price)> = [(2021, 1000), (2022, 1010), (2024, 1100)]
  book = book_of(januaries([100, none, none, 115]), [monthly(clause: clause, billed: billed)])
  lines = lines_of(book, 1)
  expect lines[7..] == [
    "2. We have checked the 12 invoices from January 2021 to December 2021 and the 12 invoices from January 2024 to December 2024, and find £600.00 underbilled. The working is set out below.",
    "The index clause",
    "3. On each anniversary the price is worked out from the starting price, and follows the CPI for that month, starting from its figure for January 2021. There is no floor or cap.",
    "4. The index's change is not rounded. Each price is rounded once, to 2 decimal places.",
    "The prices",
    "5. From January 2021, the price is £1,000.00 a month.",
    "6. From January 2024, the price is £1,150.00 a month.",
    "    Base figure: 100.0 for January 2021.",
    "    Later figure: 115.0 for January 2024.",
    "    Index price: £1,000.00 × 115.0 ÷ 100.0 = £1,150.00.",
    "    New price: It is the index price, £1,150.00.",
    "The invoices",
    "7. On each of the 12 invoices from January 2021 to December 2021, £1,000.00 was billed, which is correct.",
    "8. On each of the 12 invoices from January 2024 to December 2024, £1,100.00 was billed where £1,150.00 was due: 12 × £50.00 = £600.00 underbilled.",
    "9. That comes to £600.00 underbilled.",
    "Provisional prices",
    "10. This notice leaves out the 12 invoices from January 2022 to December 2022, since the price is provisional until we have the index for January 2022. The figures so far suggest £120.00 overbilled.",
    "What we ask",
    "11. Please pay £600.00 within 28 days. That sum leaves out any interest or tax. Our client's rights are reserved.",
  ]
}

test "a notice names each stretch of provisional invoices, and the figure for each" {
  clause = Clause { ..plain, method: :starting_price }
  billed: List<(Int, Price)> = [(2022, 1000), (2023, 1100), (2024, 1120)]
  book = book_of(januaries([100, none, 112]), [monthly(clause: clause, billed: billed)])
  expect lines_of(book, 1).any(
    line => line.contains(
      "leaves out the 12 invoices from January 2022 to December 2022 and the 12 invoices from January 2024 to December 2024, since the price is provisional until we have the index for January 2022 and January 2024."
    )
  )
}

test "a client who owes the money offers it" {
  expect lines_of(small_book(), 1, :customer).last()?.contains("which our client will pay") == true
  expect lines_of(small_book(), 2, :supplier).last()?.contains("Our client will repay") == true
}

test "errors that cancel out ask for no money" {
  var book = small_book()
  book.contracts[2].record(month("Feb 2022"), month("Feb 2022"), 470)
  lines = lines_of(book, 2)
  expect lines.first() == "Notice of billing errors"
  expect lines.last() == "10. No payment is needed. Please confirm within 28 days that you agree."
}

test "there's no notice if the only difference is from a provisional price" {
  var book = small_book()
  book.indexes[1].series[0].enter(month("Feb 2023"), none)
  expect text_of(book, 2, :customer) is none
}

test "a notice for an agreed price leaves out a doubtful price before it" {
  contract = monthly(years: 5, agreed: [(2025, 1160)], billed: [(2025, 1150)])
  book = book_of(mistyped_index(), [contract])
  expect lines_of(book, 1).filter(line => line.contains("the price is")) == [
    "5. From January 2021, the price is £1,000.00 a month.",
    "6. From January 2022, the price is £1,100.00 a month.",
    "7. From January 2023, the price is £1,155.00 a month.",
    "8. From January 2025, the price is £1,160.00 a month, as the parties agreed.",
  ]
}
