// When a reading is held: it keeps its prices, but no verdict or sum can be drawn from them.
import ./billing { has_price }
import ./clause { Clause }
import ./contract { Contract }
import ./index { Index }
import ./month { Month }
import ./schedule { Anniversary, Terms }

// A reason to hold a reading. A link is named by the position of the base that it leads to.
pub type Hold = not_due | no_price | doubtful_link(base: Size)

// Every reason to hold the reading that gave these anniversaries.
pub fn holds(
  contract: Contract,
  clause: Clause,
  index: Index,
  anniversaries: [Anniversary?],
) -> List<Hold> {
  require anniversaries.size < contract.terms.years

  claim result.is_empty() == not is_held(contract, clause, index, anniversaries)

  (terms, months) = (contract.terms, contract.invoices.keys())

  var found = List<Hold>()
  if months.any(month => not contract.is_due(month)) { found.push(:not_due) }
  if months.any(month => contract.is_due(month) and not is_priced(terms, anniversaries, month)) {
    found.push(:no_price)
  }

  for base in 1..index.series.size {
    invariant if found.is_empty() {
      every earlier in 1..base {
        not index.has_doubtful_link(earlier) or every month in months {
          not rests_on_link(clause, anniversaries, terms.number_at(month), earlier)
        }
      }
    }

    if not index.has_doubtful_link(base) { continue }

    first = anniversaries.find_where(it => it?.crosses_link(base) == true) else continue
    is_doubtful = months.any(month => {
      at = terms.number_at(month) - 1
      anniversaries.get(at) is some(some(priced))
        and if clause.builds_on_last() { at >= first } else { priced.crosses_link(base) }
    })

    if is_doubtful { found.push(:doubtful_link(base)) }
  }

  found
}

spec fn rests_on_link(
  clause: Clause,
  anniversaries: [Anniversary?],
  number: Int,
  base: Size,
) -> Bool {
  anniversaries.get(number - 1) is some(some(_)) and any at in 0..number {
    (at + 1 == number or clause.builds_on_last()) and anniversaries[at]?.crosses_link(base) == true
  }
}

fn is_priced(terms: Terms, anniversaries: [Anniversary?], month: Month) -> Bool {
  schedule.year(terms, anniversaries, terms.number_at(month)) is not none
}

// Whether some invoice isn't at the start of a period, has no price, or has one that's
// measured across a doubtful link or built on such a price.
pub spec fn is_held(
  contract: Contract,
  clause: Clause,
  index: Index,
  anniversaries: [Anniversary?],
) -> Bool {
  any month, _ in contract.invoices {
    elapsed = month.count - contract.terms.start.count
    elapsed % contract.period.months != 0
      or not has_price(contract.terms, anniversaries, month)
      or any at in 0..elapsed / 12 {
        (at + 1 == elapsed / 12 or clause.builds_on_last())
          and is_across_doubtful_link(index, anniversaries[at])
      }
  }
}

spec fn is_across_doubtful_link(index: Index, anniversary: Anniversary?) -> Bool {
  (some(from), some(to)) = (anniversary?.from, anniversary?.to) else return false
  any base in 1..index.series.size {
    (from.base < base) != (to.base < base) and index.has_doubtful_link(base)
  }
}
