// When a reading is held: it keeps its prices, but no verdict or sum can be drawn from them.
import ./contract { Contract }
import ./index { Index }
import ./schedule { Anniversary }

// Whether some invoice isn't at the start of a period, has no price, or has a doubtful one.
pub spec fn is_held(contract: Contract, index: Index, anniversaries: [Anniversary]) -> Bool {
  any month, _ in contract.invoices {
    elapsed = month.count - contract.terms.start.count
    elapsed % contract.period.months != 0
      or not (0 <= elapsed < 12 * (anniversaries.size + 1))
      or any at in 0..elapsed / 12 { is_across_doubtful_link(index, anniversaries[at]) }
  }
}

spec fn is_across_doubtful_link(index: Index, anniversary: Anniversary) -> Bool {
  (some(from), some(to)) = (anniversary.from, anniversary.to) else return false
  any base in 1..index.series.size {
    (from.base < base) != (to.base < base) and index.has_doubtful_link(base)
  }
}
