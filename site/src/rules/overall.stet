// The totals over all the contracts.
import ./amounts { Money }
import ./book { Entry }

pub data Overall {
  under: Money = 0,
  over: Money = 0,
  provisional_under: Money = 0,
  provisional_over: Money = 0,
}

// Contracts have different parties, so none is set off against another. One whose first reading is
// held has no totals, and adds nothing.
pub fn overall(entries: [Entry]) -> Overall {
  claim result.under.units == entries.sum(it => it.audit.totals?.under.units else 0)
  claim result.over.units == entries.sum(it => it.audit.totals?.over.units else 0)
  claim result.provisional_under.units
    == entries.sum(it => max(it.audit.totals?.provisional.units else 0, 0))
  claim result.provisional_over.units
    == entries.sum(it => max(-(it.audit.totals?.provisional.units else 0), 0))

  var sums = Overall {}
  for entry in entries {
    totals = entry.audit.totals else continue
    sums.under += totals.under
    sums.over += totals.over
    if totals.provisional > 0 {
      sums.provisional_under += totals.provisional
    } else {
      sums.provisional_over -= totals.provisional
    }
  }

  sums
}
