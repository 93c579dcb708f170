// Compares two readings of an unclear clause.
import ./amounts { Money }
import ./book { Audit }
import ./clause { Clause, Delay, Excess }
import ./schedule { Terms }

// How much more was due on the first reading than on the second, over the recorded invoices.
// `compared` counts those after the first year, and `unsettled` those that are left out, since one
// reading has no final price for them.
pub data Stake { amount: Money = 0, compared: Int = 0, unsettled: Int = 0 }

pub fn stake(first: Audit, second: Audit) -> Stake {
  var found = Stake {}
  for invoice in first.invoices {
    if not invoice.is_provisional
        and second.year(invoice.number) is some(year)
        and not year.is_provisional {
      found.amount += Money(invoice.due) - year.price
      if invoice.number > 0 { found.compared += 1 }
    } else {
      found.unsettled += 1
    }
  }

  found
}

// The usual points of dispute, each as a clause that differs from this one in a single term.
pub fn likely_readings(terms: Terms) -> List<Clause> {
  clause = terms.clause

  var found = List<Clause>()
  if clause.cap is not none {
    found.extend(Excess.all.map(excess => Clause { ..clause, excess }))
  }

  found.push(Clause { ..clause, floor: if clause.floor is none { 0 } else { none } })
  for base_month in [terms.start, terms.start.plus(-clause.delay)] {
    if base_month != terms.index_month(0) and base_month.can_be_saved() {
      found.push(Clause { ..clause, base_month })
    }
  }

  if Delay.of(clause.delay + 1) is some(delay) { found.push(Clause { ..clause, delay }) }
  found.push(Clause {
    ..clause,
    rounding: if clause.rounding == :one_place { :two_places } else { :one_place },
  })

  var likely = List<Clause>()
  for other in found {
    is_new = other != clause and not likely.has(other)
    if is_new and not Terms { ..terms, clause: other }.has_late_base() { likely.push(other) }
  }

  likely
}
