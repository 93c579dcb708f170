// When a reading is held: it keeps its prices, but no verdict or sum can be drawn from them.
import ./anniversary { Anniversary }
import ./billing { has_price }
import ./clause { Clause }
import ./contract { Contract }
import ./index { Index }
import ./month { Month }
import ./schedule
import ./terms { Footing, Terms }

// A reason to hold a reading. A link is named by the position of the base that it leads to.
pub type Hold = not_due | no_price | doubtful_link(base: Size)

// Every reason to hold the reading that gave these anniversaries.
pub fn holds(
  contract: Contract,
  clause: Clause,
  index: Index,
  anniversaries: [Anniversary?],
) -> List<Hold> {
  require anniversaries.size <= contract.terms.years

  claim result.is_empty() == not is_held(contract, clause, index, anniversaries)

  (terms, months) = (contract.terms_on(clause), contract.invoices.keys())

  var found = List<Hold>()
  if months.any(month => not contract.is_due(month)) { found.push(:not_due) }
  if months.any(month => contract.is_due(month) and not is_priced(terms, anniversaries, month)) {
    found.push(:no_price)
  }

  for base in 1..index.series.size {
    invariant if found.is_empty() {
      every earlier in 1..base {
        not index.has_doubtful_link(earlier) or every month in months {
          not rests_on_link(terms, anniversaries, terms.number_at(month), earlier)
        }
      }
    }

    if not index.has_doubtful_link(base) { continue }

    doubtful = List.filled_by(terms.years, n => rests_on_link(terms, anniversaries, n, base))
    if months.any(month => doubtful.get(terms.number_at(month)) == true) {
      found.push(:doubtful_link(base))
    }
  }

  found
}

// The links that a price rests on, and that disagree with the figures for their months.
pub fn doubtful_links(
  terms: Terms,
  index: Index,
  anniversaries: [Anniversary?],
  number: Int,
) -> List<Size> {
  claim result.is_empty() == not is_doubtful(terms, index, anniversaries, number)

  var found = List<Size>()
  for base in 1..index.series.size {
    if index.has_doubtful_link(base) and rests_on_link(terms, anniversaries, number, base) {
      found.push(base)
    }
  }

  found
}

// Whether a price is measured across the link that leads to a base, or is built on one that is.
fn rests_on_link(terms: Terms, anniversaries: [Anniversary?], number: Int, base: Size) -> Bool {
  some(some(priced)) = anniversaries.get(number) else return false
  if number == 0 or terms.is_agreed(number) { return false }
  if priced.crosses_link(base) { return true }

  Footing { first, last } = terms.footing(number)
  anniversaries[first + 1..last + 1].any(it => it?.crosses_link(base) == true)
}

fn is_priced(terms: Terms, anniversaries: [Anniversary?], month: Month) -> Bool {
  schedule.year(terms, anniversaries, terms.number_at(month)) is not none
}

// Whether some invoice isn't at the start of a period, has no price, or has one that's
// measured across a doubtful link or built on such a price.
pub spec fn is_held(
  contract: Contract,
  clause: Clause,
  index: Index,
  anniversaries: [Anniversary?],
) -> Bool {
  any month, _ in contract.invoices {
    elapsed = month.count - contract.terms.start.count
    elapsed % contract.period.months != 0
      or not has_price(contract.terms, anniversaries, month)
      or any earlier in 1..=elapsed / 12 {
        is_built_on(contract.terms_on(clause), elapsed / 12, earlier)
          and is_across_doubtful_link(index, anniversaries[earlier])
      }
  }
}

// Whether there's a price, and it's measured across a doubtful link or built on one that is.
pub spec fn is_doubtful(
  terms: Terms,
  index: Index,
  anniversaries: [Anniversary?],
  number: Int,
) -> Bool {
  anniversaries.get(number) is some(some(_)) and any earlier in 1..=number {
    is_built_on(terms, number, earlier) and is_across_doubtful_link(index, anniversaries[earlier])
  }
}

// Whether the index's change at anniversary `earlier` has a part in the price at `number`.
spec fn is_built_on(terms: Terms, number: Int, earlier: Int) -> Bool {
  if terms.is_agreed(number) { return false }

  earlier == number
    or (terms.clause.builds_on_last()
      and every since in earlier..number { not terms.is_agreed(since) })
}

spec fn is_across_doubtful_link(index: Index, anniversary: Anniversary?) -> Bool {
  (some(from), some(to)) = (anniversary?.from, anniversary?.to) else return false
  any base in 1..index.series.size {
    (from.base < base) != (to.base < base) and index.has_doubtful_link(base)
  }
}
