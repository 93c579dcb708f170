// A contract: its parties, its terms, and what has been billed under it.
import ./amounts { Price }
import ./billing { Invoices }
import ./clause { Clause }
import ./index { Name }
import ./month { Month }
import ./terms { Terms }

// How often it's invoiced. A price is always for one such period.
pub table Period | months: Int | noun: Str   | label: Str {
  month          | 1           | "month"     | "Monthly"
  quarter        | 3           | "quarter"   | "Quarterly"
  half_year      | 6           | "half year" | "Half-yearly"
  year           | 12          | "year"      | "Yearly"
}

// A year has twelve months, four quarters and two halves.
claim 12 * Period.month.months == 12
  and 4 * Period.quarter.months == 12
  and 2 * Period.half_year.months == 12
  and Period.year.months == 12

pub type Party = supplier | customer

pub data Contract {
  name: Name,
  supplier: Text = "",
  customer: Text = "",
  period: Period,
  terms: Terms,
  // Another way to read the clause. It's only ever compared, and never sets a price.
  other_reading: Clause? = none,
  invoices: Invoices = Map(),
  // The side that we act for, once that has been chosen.
  client: Party? = none,
}

pub fn Contract.last_month(self) -> Month { @terms.month_of(@terms.years).plus(-1) }

// The months in which an invoice is due, from `from` up to and including `to`.
pub fn Contract.invoice_months(self, from: Month, to: Month) -> List<Month> {
  // They're the first months of the term's periods, so none is after the term.
  claim every month: Month {
    result.has(month)
      == (from.count <= month.count <= to.count and month.can_be_saved() and @is_due(month))
  }

  due = List.filled_by(
    @terms.years * 12 / @period.months,
    n => @terms.start.plus(n * @period.months),
  )

  prove every month: Month {
    if @is_due(month) {
      due.get((month.count - @terms.start.count) / @period.months) == month
    }
  }

  due.filter(month => from <= month <= to and month.can_be_saved())
}

// Says that each invoice that's due in these months was for `amount`.
pub fn Contract.record(edit self, from: Month, to: Month, amount: Price) {
  // It touches just the months that the form counts.
  spec months = (old self).invoice_months(from, to)
  claim every month: Month {
    @invoices.get(month) == if months.has(month) { amount } else { (old @invoices).get(month) }
  }

  claim @client == old @client

  for month in @invoice_months(from, to) { @invoices[month] = amount }
}

pub fn Contract.forget(edit self, from: Month, to: Month) {
  claim @client == old @client

  @invoices.retain((month, _) => not (from <= month <= to))
}

// Records the price that was agreed for an anniversary. None removes it.
pub fn Contract.agree(edit self, month: Month, price: Price?) {
  spec is_allowed = old @terms.is_anniversary(month) and month.can_be_saved()
  claim identical(self, Contract {
    ..old self,
    terms: Terms { ..old @terms, agreed: @terms.agreed },
  })

  claim every other: Month {
    @terms.agreed.get(other)
      == if other == month and is_allowed { price } else { (old @terms.agreed).get(other) }
  }

  if not (@terms.is_anniversary(month) and month.can_be_saved()) { return }

  if price is some(agreed) {
    @terms.agreed[month] = agreed
  } else {
    _ = @terms.agreed.swap_remove(month)
  }
}

// The invoices that have fallen due by `now`, and haven't been recorded.
pub fn Contract.unrecorded(self, now: Month) -> List<Month> {
  @invoice_months(@terms.start, now).filter(month => not @invoices.has(month))
}

// Whether one of the term's periods begins in this month.
pub fn Contract.is_due(self, month: Month) -> Bool {
  elapsed = month.count - @terms.start.count
  0 <= elapsed < 12 * @terms.years and elapsed % @period.months == 0
}

// Invoices in months when none is due, as there are once the start or the period has been changed.
pub fn Contract.strays(self) -> List<Month> {
  @invoices.keys().filter(month => not @is_due(month)).sorted()
}

pub fn Contract.forget_strays(edit self) {
  for month in @strays() { @forget(month, month) }
}

// The terms as they would be on some reading of the clause.
pub fn Contract.terms_on(self, clause: Clause) -> Terms { Terms { ..@terms, clause } }

// Whether either reading's base month is too late.
pub fn Contract.has_late_base(self) -> Bool {
  claim result == any clause in @readings() { @terms_on(clause).has_late_base() }

  @terms.has_late_base() or @has_late_second_base()
}

pub fn Contract.has_late_second_base(self) -> Bool {
  @other_reading is some(other) and @terms_on(other).has_late_base()
}

// Makes the other reading the one that sets prices, and keeps the present one to compare with.
// One whose base month is too late stays second.
pub fn Contract.swap_readings(edit self) {
  claim if old @other_reading is some(other) and not (old self).has_late_second_base() {
    @terms == (old self).terms_on(other) and @other_reading == old @terms.clause
  } else {
    identical(self, old self)
  }

  claim identical(@invoices, old @invoices) and @client == old @client

  if @has_late_second_base() { return }

  other = @other_reading else return
  @other_reading = replace(edit @terms.clause, other)
}

pub fn Contract.readings(self) -> List<Clause> {
  if @other_reading is some(other) { [@terms.clause, other] } else { [@terms.clause] }
}

pub fn Contract.uses_index(self, id: Int) -> Bool { @readings().any(it => it.index_id == id) }
