// Compares what was billed with what was due.
import ./amounts { Money, Price }
import ./anniversary { Anniversary, Year }
import ./month { Month }
import ./schedule
import ./terms { Terms }

// What each invoice was for, by the month in which its period begins.
pub type Invoices = Map<Month, Price>

// An invoice that has been checked. `number` is that of the anniversary whose price was in force.
pub data Checked { month: Month, billed: Price, number: Size, due: Price, is_provisional: Bool }

// It's positive if too little was billed.
pub fn Checked.shortfall(self) -> Money { Money(@due) - @billed }

// Only invoices whose prices are final count as under or over.
pub data Totals {
  under: Money = 0,
  over: Money = 0,
  // The shortfall against prices that may yet change, which is negative for an excess.
  provisional: Money = 0,
}

// What the customer owes, or is owed if it's negative.
pub fn Totals.balance(self) -> Money {
  claim result.units == @under.units - @over.units

  @under - @over
}

// Checks an invoice against the price that was in force. It's none if there's no price for its
// month.
pub fn check(terms: Terms, anniversaries: [Anniversary?], month: Month, billed: Price) -> Checked? {
  claim (result is not none) == has_price(terms, anniversaries, month)
  claim if result is some(checked) {
    terms.month_of(checked.number).count <= month.count < terms.month_of(checked.number + 1).count
      and schedule.year(terms, anniversaries, checked.number) is some(in_force)
      and checked == Checked {
        month,
        billed,
        number: checked.number,
        due: in_force.price,
        is_provisional: in_force.is_provisional,
      }
  }

  claim owed_on(terms, anniversaries, month, billed)
    == if result is some(checked) { final_shortfall(checked) } else { 0 }

  number = terms.number_at(month)
  Year { price, is_provisional, .. } = try schedule.year(terms, anniversaries, number)
  Checked { month, billed, number, due: price, is_provisional }
}

pub spec fn has_price(terms: Terms, anniversaries: [Anniversary?], month: Month) -> Bool {
  elapsed = month.count - terms.start.count
  0 <= elapsed and anniversaries.get(elapsed / 12) is some(some(_))
}

// The price that's in force in a month, unless that's provisional or there isn't one.
pub spec fn final_price(terms: Terms, anniversaries: [Anniversary?], month: Month) -> Price? {
  elapsed = month.count - terms.start.count
  if elapsed < 0 { return none }

  anniversary = try (try anniversaries.get(elapsed / 12))
  if anniversary.is_provisional { none } else { anniversary.price }
}

// What was due less what was billed, in cents, over just the invoices that have a final price.
pub spec fn owed(terms: Terms, anniversaries: [Anniversary?], invoices: Invoices) -> Int {
  invoices.keys().sum(month => owed_on(terms, anniversaries, month, invoices[month]))
}

spec fn owed_on(terms: Terms, anniversaries: [Anniversary?], month: Month, billed: Price) -> Int {
  due = final_price(terms, anniversaries, month) else return 0
  due.units - billed.units
}

spec fn final_shortfall(invoice: Checked) -> Int {
  if invoice.is_provisional { 0 } else { invoice.due.units - invoice.billed.units }
}

// Every invoice that has a price to be checked against, oldest first.
pub fn check_all(terms: Terms, anniversaries: [Anniversary?], invoices: Invoices) -> List<Checked> {
  claim every found in result {
    invoices.get(found.month) == found.billed
      and check(terms, anniversaries, found.month, found.billed) == found
  }

  claim result.size == invoices.keys()
    .count(month => check(terms, anniversaries, month, invoices[month]) is not none)

  // None is counted twice, and none is left out.
  claim every later in 0..result.size {
    every earlier in 0..later { result[earlier].month.count < result[later].month.count }
  }

  claim every month, _ in invoices {
    if has_price(terms, anniversaries, month) {
      any found in result { found.month == month }
    }
  }

  claim result.sum(final_shortfall) == owed(terms, anniversaries, invoices)

  months = invoices.keys().sorted_by(month => month.count)
  prove every later in 0..months.size {
    every earlier in 0..later { months[earlier].count < months[later].count }
  }

  var checked = List<Checked>()
  for at, month in months {
    invariant checked.sum(final_shortfall)
      == months[..at].sum(it => owed_on(terms, anniversaries, it, invoices[it]))
    invariant checked.size
      == months[..at].count(it => check(terms, anniversaries, it, invoices[it]) is not none)
    invariant every done in months[..at] {
      if has_price(terms, anniversaries, done) {
        any found in checked { found.month == done }
      }
    }

    invariant every found in checked {
      every later in at..months.size { found.month.count < months[later].count }
    }

    if check(terms, anniversaries, month, invoices[month]) is some(found) { checked.push(found) }
  }

  checked
}

pub fn totals(invoices: [Checked]) -> Totals {
  claim result.under.units == invoices.sum(it => if it.is_provisional {
    0
  } else {
    max(it.due.units - it.billed.units, 0)
  })

  claim result.over.units == invoices.sum(it => if it.is_provisional {
    0
  } else {
    max(it.billed.units - it.due.units, 0)
  })

  claim result.provisional.units
    == invoices.sum(it => if it.is_provisional { it.due.units - it.billed.units } else { 0 })

  claim result.under.units - result.over.units == invoices.sum(final_shortfall)

  // Nobody is asked for money if every final price was billed exactly, and no error goes unseen.
  claim (result.under == 0 and result.over == 0)
    == every it in invoices { it.is_provisional or it.billed == it.due }

  var sums = Totals {}
  for invoice in invoices {
    if invoice.is_provisional {
      sums.provisional += invoice.shortfall()
    } else if invoice.billed < invoice.due {
      sums.under += invoice.shortfall()
    } else {
      sums.over -= invoice.shortfall()
    }
  }

  sums
}

// Invoices in a row that were for the same amount, and are in the same year of the contract or have
// no price. `checked` is the first of them, or none if they have no price.
pub data Run { first: Month, last: Month, count: Int, billed: Price, checked: Checked? }

// Every invoice that has been recorded, oldest first. The Invoices tab and the notice both list
// these.
pub fn runs(terms: Terms, anniversaries: [Anniversary?], invoices: Invoices) -> List<Run> {
  claim result.sum(run => run.count) == invoices.size

  // The runs come to what their invoices do, both on all prices and on just the final ones.
  claim result.sum(run => shortfall_of(run.checked) * run.count)
    == invoices.keys().sum(it => shortfall_of(check(terms, anniversaries, it, invoices[it])))
  claim result.sum(run => final_shortfall_of(run.checked) * run.count)
    == owed(terms, anniversaries, invoices)

  months = invoices.keys().sorted()

  var found = List<Run>()
  for at, month in months {
    invariant if found.last() is some(run) {
      identical(run.checked, check(terms, anniversaries, run.first, run.billed))
    }

    invariant found.sum(run => shortfall_of(run.checked) * run.count)
      == months[..at].sum(it => shortfall_of(check(terms, anniversaries, it, invoices[it])))
    invariant found.sum(run => final_shortfall_of(run.checked) * run.count)
      == months[..at].sum(it => owed_on(terms, anniversaries, it, invoices[it]))

    billed = invoices[month]
    checked = check(terms, anniversaries, month, billed)
    if found.last() is some(run)
        and run.billed == billed
        and run.checked?.number == checked?.number {
      found[found.size - 1] = Run { ..run, last: month, count: run.count + 1 }
    } else {
      found.push(Run { first: month, last: month, count: 1, billed, checked })
    }
  }

  found
}

spec fn shortfall_of(invoice: Checked?) -> Int {
  if invoice is some(it) { it.due.units - it.billed.units } else { 0 }
}

spec fn final_shortfall_of(invoice: Checked?) -> Int {
  if invoice is some(it) { final_shortfall(it) } else { 0 }
}
