// Whatever numbers the forms accept, everything that's worked out from them has an answer.
import json
import time
import ./charts/lines
import ./charts/plot { Frame }
import ./rules/amounts { Figure, Money, Price }
import ./rules/book { Book }
import ./rules/clause { Clause }
import ./rules/contract { Contract }
import ./rules/index { Index, Series }
import ./rules/level { Link }
import ./rules/month { Month }
import ./rules/terms { Terms }
import ./words/notice { Options }
import ./words/spreadsheet

// There's a figure and an invoice for each of six years, or else a gap.
data Entered {
  price: Price,
  clause: Clause,
  link: Link,
  figures: [Figure?; 6],
  billed: [Price?; 6],
}

fn book_from(entered: Entered) -> Book {
  clause = Clause { ..entered.clause, index_id: 1, base_month: none }
  terms = Terms { start: Month.of(2020, 1), years: 6, price: entered.price, clause }

  var contract = Contract { name: "Any", period: :month, terms, client: :supplier }
  var index = Index {
    name: "Any",
    series: [Series { name: "a" }, Series { name: "b", link: entered.link }],
  }

  for number in 0..6 {
    index.series[number / 3].enter(terms.index_month(number), entered.figures[number])
    if entered.billed[number] is some(amount) {
      contract.record(terms.month_of(number), terms.month_of(number).plus(11), amount)
    }
  }

  var made = Book {}
  _ = made.add_index(index)
  _ = made.add_contract(contract)
  made
}

test "any book can be saved, exported and drawn" (entered: Entered) {
  made = book_from(entered)
  audit = made.audit(made.contracts[1], made.contracts[1].terms.clause)
  expect json.try_decode<Book>(json.encode(made)) == made
  expect spreadsheet.prices_csv(made).lines().size
    == audit.anniversaries.count(it => it is not none) + 1
  expect Frame.around(lines.due(audit) + lines.of_index(audit.index), 480, 220) is not none
}

test "a notice never asks for anything from a price that's built on a missing figure" (
  entered: Entered,
) {
  made = book_from(entered)
  contract = made.contracts[1]
  audit = made.audit(contract, contract.terms.clause)

  Clause { method, floor, cap, .. } = entered.clause
  stands_alone = method == :starting_price and floor is none and cap is none

  var owed: Money = 0
  for number in 0..6 {
    needed = if stands_alone {
      [entered.figures[0], entered.figures[number]].list()
    } else {
      entered.figures[..number + 1].list()
    }

    if number > 0 and needed.has(none) { continue }
    due = (audit.year(number) else continue).price
    owed += (Money(due) - (entered.billed[number] else due)) * 12
  }

  // There's no notice if an invoice is for a price that's too large to work out.
  for number, amount in entered.billed {
    if amount is not none and audit.year(number) is none { owed = 0 }
  }

  options = Options { date: time.date(Clock.now()), days: 30, answers_other_reading: false }

  text = notice.draft(made, contract, options)?.plain_text() else ""
  expect text.contains("Please pay") == (owed > 0)
  if owed > 0 {
    expect text.contains("Please pay {made.currency.show(owed)} within")
  }
}

test "any agreed prices can be saved, exported and given notice of" (
  entered: Entered,
  agreed: [Price?; 5],
) {
  var made = book_from(entered)
  for at, price in agreed { made.contracts[1].agree(Month.of(2021 + at, 1), price) }

  expect json.try_decode<Book>(json.encode(made)) == made
  expect spreadsheet.prices_csv(made).lines().count(line => line.contains(",agreed,"))
    == agreed.count(price => price is not none)

  date = time.date(Clock.now())
  options = Options { date, days: 30, answers_other_reading: false }
  letter = notice.draft(made, made.contracts[1], options) else return
  for at, price in agreed {
    if price is some(amount) and entered.billed[at + 1] is not none {
      stated = "January {2021 + at}, the price is {made.currency.show(amount)} a month, as the"
      expect letter.plain_text().contains(stated)
    }
  }
}
