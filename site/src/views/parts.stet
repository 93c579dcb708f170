// Small pieces that several views draw.
import extra/data_table
import ../rules/billing { Totals }
import ../rules/clause { Increase }
import ../state { money }

// What a contract's invoices come to, against its final prices.
pub view Balance(totals: Totals) {
  balance = totals.balance()

  if balance > 0 {
    <span class="verdict under">"{money(balance)} under"</span>
  } else if balance < 0 {
    <span class="verdict over">"{money(-balance)} over"</span>
  } else if totals.under > 0 {
    <span class="verdict">"Errors cancel out"</span>
  } else if totals.provisional != 0 {
    <span class="verdict muted">"Awaits a figure"</span>
  } else {
    <span class="verdict muted">"No errors found"</span>
  }
}

// Says why an increase isn't just the index's own movement, if it isn't.
pub view Limit(increase: Increase) {
  if increase.top_up > 0 {
    <span class="tag">"floor"</span>
  } else if increase.applied < increase.change {
    <span class="tag">"cap"</span>
  } else if increase.applied > increase.change {
    <span class="tag">"carry"</span>
  }
}

// A table that's no longer than a contract is never split into pages.
pub const all_rows = data_table.Query { page_size: 100 }

// A column that the view fills in itself, and whose order is fixed.
pub fn heading(field: Str, label: Str, numeric: Bool = true) -> data_table.Column {
  data_table.column(field, label, numeric: numeric, has_data: false)
}
