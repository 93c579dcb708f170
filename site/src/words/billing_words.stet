// What the invoices come to, in words.
import ../rules/amounts { Currency, Money }
import ../rules/billing { Run, Totals }

// Such as "Apr 2022 to Jan 2023".
pub fn span(run: Run) -> Text {
  if run.count == 1 { "{run.first}" } else { "{run.first} to {run.last}" }
}

// Such as "£12.00 under".
pub fn difference(shortfall: Money, currency: Currency) -> Text {
  if shortfall == 0 { return "correct" }
  "{currency.show(shortfall.abs())} {if shortfall > 0 { "under" } else { "over" }}"
}

pub fn outcome(totals: Totals, currency: Currency) -> Text {
  balance = totals.balance()
  final = if balance > 0 {
    "On final prices, the customer owes {currency.show(balance)}."
  } else if balance < 0 {
    "On final prices, the customer is owed {currency.show(-balance)}."
  } else {
    "On final prices, nothing is owed either way."
  }

  if totals.provisional == 0 { return final }
  "{final} On provisional prices, the billing is {difference(totals.provisional, currency)}, which isn't counted yet."
}
