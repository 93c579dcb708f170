// Small pieces that several views draw.
import fields
import extra/data_table
import ../rules/amounts { Money, Price, show_change }
import ../rules/billing { Totals }
import ../rules/book { Audit, Status }
import ../rules/hold { Hold }
import ../rules/terms { max_years }
import ../state
import ../words/billing_words
import ../words/marks { Screen, shows_status }
import ../words/percentages { Percentages }

// What a contract's invoices come to, against its final prices.
pub view Balance(audit: Audit) {
  if audit.totals is some(totals) {
    <Verdict audit={audit} totals={totals}/>
  } else if audit.holds.first() is some(hold) {
    <span class="verdict">{advice(hold)}</span>
  }
}

table advice(hold: Hold) -> Str {
  :not_due          => "Check the invoices"
  :no_price         => "Prices are missing"
  :doubtful_link(_) => "Check the link"
}

view Verdict(audit: Audit, totals: Totals) {
  if totals.balance() != 0 {
    <Difference shortfall={totals.balance()}/>
  } else if audit.is_cut_short() {
    <span class="verdict">"Prices are missing"</span>
  } else if audit.invoices.is_empty() {
    <span class="verdict muted">"No invoices"</span>
  } else if totals.under > 0 {
    <span class="verdict">"Errors cancel out"</span>
  } else if audit.invoices.any(invoice => invoice.is_provisional) {
    <span class="verdict muted">"Awaits a figure"</span>
  } else {
    <span class="verdict muted">"No errors found"</span>
  }
}

pub view Difference(shortfall: Money, is_provisional: Bool = false) {
  words = billing_words.difference(shortfall, state.book.currency)

  if is_provisional {
    <span class="verdict estimate"><span class="tag">"provisional"</span>{words}</span>
  } else {
    <span class="verdict" class.under={shortfall > 0} class.over={shortfall < 0}>{words}</span>
  }
}

// A price in one of a contract's tables, which is set as an estimate unless it's sure.
pub view MarkedPrice(screen: Screen, status: Status, price: Price) {
  <span class.estimate={not status.is_sure()}>
    if shows_status(screen, status) { <span class="tag">{status.label}</span> }
    {state.money(price)}
  </span>
}

// The percentage applied, with why it isn't just what the index gave, if it isn't.
pub view Applied(shown: Percentages) {
  if shown.cause is some(cause) { <span class="tag">{cause.name}</span> }
  if shown.applied is some(applied) { {show_change(applied)} }
}

// Says why a dialog won't save.
pub view OutOfDate(what: Str) {
  <p class="alert danger" role="alert">
    "Another tab has changed {what}, so this can't be saved. Cancel, and look at them again."
  </p>
}

// A row of a table whose cells are all drawn from a list that the view has.
pub data Position { at: Int }
pub Position is fields.Fields

pub fn positions(count: Size) -> List<Position> { List.filled_by(count, at => Position { at }) }

// A table that's no longer than a contract is never split into pages.
pub const all_rows = data_table.Query { page_size: 12 * max_years }

// A column that the view fills in itself, and whose order is fixed.
pub fn heading(field: Str, label: Str, numeric: Bool = true) -> data_table.Column {
  data_table.column(field, label, numeric: numeric, has_data: false)
}
