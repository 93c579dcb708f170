// Compares what was billed with what was due.
import ./amounts { Money, Price }
import ./month { Month }
import ./schedule { Anniversary, Terms, Year }

// What each invoice was for, by the month in which its period begins.
pub type Invoices = Map<Month, Price>

// An invoice that has been checked. `number` is that of the anniversary whose price was in force.
pub data Checked { month: Month, billed: Price, number: Size, due: Price, is_provisional: Bool }

// It's positive if too little was billed.
pub fn Checked.shortfall(self) -> Money { Money(@due) - @billed }

// Only invoices whose prices are final count as under or over.
pub data Totals {
  under: Money = 0,
  over: Money = 0,
  // The shortfall against prices that may yet change, which is negative for an excess.
  provisional: Money = 0,
}

// What the customer owes, or is owed if it's negative.
pub fn Totals.balance(self) -> Money {
  claim result.units == @under.units - @over.units

  @under - @over
}

// Checks an invoice against the price that was in force. It's none if there's no price for its
// month.
pub fn check(terms: Terms, anniversaries: [Anniversary], month: Month, billed: Price) -> Checked? {
  claim (result is not none)
    == (terms.start.count <= month.count < terms.month_of(anniversaries.size + 1).count)
  claim if result is some(checked) {
    in_force = schedule.year(terms, anniversaries, checked.number)
    terms.month_of(checked.number).count <= month.count < terms.month_of(checked.number + 1).count
      and checked == Checked {
        month,
        billed,
        number: checked.number,
        due: in_force.price,
        is_provisional: in_force.is_provisional,
      }
  }

  number = (month.count - terms.start.count).floor_div(12)
  if not (0 <= number <= anniversaries.size) { return none }

  Year { price, is_provisional, .. } = schedule.year(terms, anniversaries, number)
  Checked { month, billed, number, due: price, is_provisional }
}

// Every invoice that has a price to be checked against, oldest first.
pub fn check_all(terms: Terms, anniversaries: [Anniversary], invoices: Invoices) -> List<Checked> {
  claim every found in result {
    invoices.get(found.month) == found.billed
      and check(terms, anniversaries, found.month, found.billed) == found
  }

  claim result.size == invoices.keys()
    .count(month => check(terms, anniversaries, month, invoices[month]) is not none)

  // None is counted twice, and none is left out.
  claim every later in 0..result.size {
    every earlier in 0..later { result[earlier].month.count < result[later].month.count }
  }

  claim every month, _ in invoices {
    if 0 <= month.count - terms.start.count < 12 * (anniversaries.size + 1) {
      any found in result { found.month == month }
    }
  }

  months = invoices.keys().sorted_by(month => month.count)
  prove every later in 0..months.size {
    every earlier in 0..later { months[earlier].count < months[later].count }
  }

  months.filter_map(month => check(terms, anniversaries, month, invoices[month]))
}

pub fn totals(invoices: [Checked]) -> Totals {
  claim result.under.units == invoices.sum(it => if it.is_provisional {
    0
  } else {
    max(it.due.units - it.billed.units, 0)
  })

  claim result.over.units == invoices.sum(it => if it.is_provisional {
    0
  } else {
    max(it.billed.units - it.due.units, 0)
  })

  claim result.provisional.units
    == invoices.sum(it => if it.is_provisional { it.due.units - it.billed.units } else { 0 })

  // Nobody is asked for money if every final price was billed exactly.
  claim if every it in invoices { it.is_provisional or it.billed == it.due } {
    result.under == 0 and result.over == 0
  }

  var sums = Totals {}
  for invoice in invoices {
    if invoice.is_provisional {
      sums.provisional += invoice.shortfall()
    } else if invoice.billed < invoice.due {
      sums.under += invoice.shortfall()
    } else {
      sums.over -= invoice.shortfall()
    }
  }

  sums
}

// Invoices in a row that were for the same amount, in the same year of the contract.
pub data Run { first: Checked, last_month: Month, count: Int }

pub fn Run.shortfall(self) -> Money { @first.shortfall() * @count }

pub fn runs(invoices: [Checked]) -> List<Run> {
  claim result.sum(run => run.count) == invoices.size
  claim result.sum(run => (run.first.due.units - run.first.billed.units) * run.count)
    == invoices.sum(it => it.due.units - it.billed.units)

  var found = List<Run>()
  for invoice in invoices {
    if found.last() is some(run) and Checked { ..run.first, month: invoice.month } == invoice {
      found[found.size - 1] = Run { ..run, last_month: invoice.month, count: run.count + 1 }
    } else {
      found.push(Run { first: invoice, last_month: invoice.month, count: 1 })
    }
  }

  found
}
