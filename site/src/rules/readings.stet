// Compares two readings of an unclear clause.
import ./amounts { Money }
import ./billing { final_price }
import ./book { Audit, Book, is_audit }
import ./clause { Clause, Delay, Excess, Method, allows_excess, allows_margin }
import ./contract { Contract }
import ./month { Month }
import ./terms { Terms }

// How much more was due on the first reading than on the second, over the recorded invoices.
// `compared` counts those after the first year, and `unsettled` those that are left out, since one
// reading has no final price for them.
pub data Stake { amount: Money = 0, compared: Int = 0, unsettled: Int = 0 }

// It's none if either reading is held.
pub fn stake(first: Audit, second: Audit) -> Stake? {
  claim (result is none) == (first.totals is none or second.totals is none)
  claim if result is some(sum) and are_of_one_contract(first, second) {
    sum.amount.units == first.invoices.sum(it => gap(first, second, it.month) else 0)
      and sum.unsettled == first.invoices.count(it => gap(first, second, it.month) is none)
      and sum.compared == first.invoices.count(it => {
        gap(first, second, it.month) is not none and it.month.count >= first.terms.start.count + 12
      })
  }

  if first.is_held() or second.is_held() { return none }

  var found = Stake {}
  for invoice in first.invoices {
    if not invoice.is_provisional
        and second.year(invoice.number) is some(year)
        and not year.is_provisional {
      found.amount += Money(invoice.due) - year.price
      if invoice.number > 0 { found.compared += 1 }
    } else {
      found.unsettled += 1
    }
  }

  found
}

// How many cents more are due in a month on the first reading. It's none unless both are final.
spec fn gap(first: Audit, second: Audit, month: Month) -> Int? {
  on_first = try final_price(first.terms, first.anniversaries, month)
  on_second = try final_price(second.terms, second.anniversaries, month)
  on_first.units - on_second.units
}

// All that `stake` needs to know of its two audits.
spec fn are_of_one_contract(first: Audit, second: Audit) -> Bool {
  first.terms.start == second.terms.start and every it in first.invoices {
    it.number == (it.month.count - first.terms.start.count).floor_div(12)
      and final_price(first.terms, first.anniversaries, it.month)
        == if it.is_provisional { none } else { some(it.due) }
  }
}

// The claim of `stake` covers any two readings of any contract.
pub proof fn any_readings_compare(book: Book, contract: Contract, first: Audit, second: Audit) {
  require is_audit(book, contract, first.terms.clause, first)
  require is_audit(book, contract, second.terms.clause, second)
  claim are_of_one_contract(first, second)
}

// The usual points of dispute, each as a clause that differs from this one in a single term.
pub fn likely_readings(terms: Terms) -> List<Clause> {
  claim every other in result { not Terms { ..terms, clause: other }.has_late_base() }

  clause = terms.clause

  var found = List<Clause>()
  if clause.cap is not none {
    allowed = Excess.all.filter(excess => allows_excess(clause.method, clause.cap, excess))
    found.extend(allowed.map(excess => Clause { ..clause, excess }))
  }

  found.push(Clause { ..clause, floor: if clause.floor is none { 0 } else { none } })
  for base_month in [terms.start, terms.start.plus(-clause.delay)] {
    if base_month != terms.index_month(0) and base_month.can_be_saved() {
      found.push(Clause { ..clause, base_month })
    }
  }

  if Delay.of(clause.delay + 1) is some(delay) { found.push(Clause { ..clause, delay }) }
  if clause.method == :last_price {
    found.push(Clause {
      ..clause,
      rounding: if clause.rounding == :one_place { :two_places } else { :one_place },
    })
  }

  for method in Method.all {
    if allows_margin(method, clause.margin) and allows_excess(method, clause.cap, clause.excess) {
      found.push(Clause { ..clause, method })
    }
  }

  var likely = List<Clause>()
  for other in found {
    is_new = other != clause and not likely.has(other)
    if is_new and not Terms { ..copy terms, clause: other }.has_late_base() { likely.push(other) }
  }

  likely
}
