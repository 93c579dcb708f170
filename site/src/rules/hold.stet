// When a reading is held: it keeps its prices, but no verdict or sum can be drawn from them.
import ./contract { Contract }
import ./index { Index }
import ./schedule { Anniversary }

// A reason to hold a reading. A link is named by the position of the base that it leads to.
pub type Hold = not_due | no_price | doubtful_link(base: Size)

// Every reason to hold the reading that gave these anniversaries.
pub fn holds(contract: Contract, index: Index, anniversaries: [Anniversary]) -> List<Hold> {
  require anniversaries.size < contract.terms.years

  claim result.is_empty() == not is_held(contract, index, anniversaries)

  months = contract.invoices.keys()
  priced_until = contract.terms.month_of(anniversaries.size + 1).count

  var found = List<Hold>()
  if months.any(month => not contract.is_due(month)) { found.push(:not_due) }
  if months.any(month => contract.is_due(month) and month.count >= priced_until) {
    found.push(:no_price)
  }

  for base in 1..index.series.size {
    if not index.has_doubtful_link(base) { continue }

    // Every later price is built on the first that's measured across the link.
    at = anniversaries.find_where(it => it.crosses_link(base)) else continue
    doubtful_from = contract.terms.month_of(at + 1).count
    if months.any(month => doubtful_from <= month.count < priced_until) {
      found.push(:doubtful_link(base))
    }
  }

  found
}

// Whether some invoice isn't at the start of a period, has no price, or has a doubtful one.
pub spec fn is_held(contract: Contract, index: Index, anniversaries: [Anniversary]) -> Bool {
  any month, _ in contract.invoices {
    elapsed = month.count - contract.terms.start.count
    elapsed % contract.period.months != 0
      or not (0 <= elapsed < 12 * (anniversaries.size + 1))
      or any at in 0..elapsed / 12 { is_across_doubtful_link(index, anniversaries[at]) }
  }
}

spec fn is_across_doubtful_link(index: Index, anniversary: Anniversary) -> Bool {
  (some(from), some(to)) = (anniversary.from, anniversary.to) else return false
  any base in 1..index.series.size {
    (from.base < base) != (to.base < base) and index.has_doubtful_link(base)
  }
}
