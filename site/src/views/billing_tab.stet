// What was billed under a contract, against what was due.
import icons { Icon }
import extra/data_table
import ../rules/billing { Run }
import ../rules/book { Entry }
import ../rules/contract { Contract }
import ../state { money }
import ../today
import ../words/billing_words { span }
import ../words/hold_words
import ./invoice_form { InvoiceForm }
import ./parts { Difference, MarkedPrice, Position, all_rows, heading, positions }

pub view BillingTab(entry: Entry) {
  live runs = billing.runs(entry.audit.terms, entry.audit.anniversaries, entry.contract.invoices)
  live columns = [
    heading("months", "Invoices", numeric: false),
    heading("count", "Number"),
    heading("billed", "Billed each"),
    heading("due", "Due each"),
    heading("difference", "In all"),
    data_table.actions_column("Remove"),
  ]
  live table = data_table.table(
    positions(@runs.size),
    row => "{@runs.get(row.at)?.first.count else 0}",
    @columns,
    all_rows,
  )

  fn forget(run: Run) {
    state.change_contract(entry.id, saved => saved.forget(run.first, run.last))
  }

  <div class="beside">
    <div class="stack">
      <data_table.Table
        table={@table}
        label="Invoices"
        empty="No invoices have been recorded."
        class="invoices"
      >
        view cell(row, field) {
          run = @runs.get(row.at) else return
          match field {
            "months" => "{span(run)}"
            "count" => "{run.count}"
            "billed" => "{money(run.billed)}"
            "due" => if run.checked is some(invoice) {
              <MarkedPrice
                screen={:invoices}
                status={entry.audit.status(invoice.number)}
                price={invoice.due}
              />
            } else {
              "No price"
            }
            "difference" => if run.checked is some(invoice) and not entry.audit.is_held() {
              <Difference
                shortfall={invoice.shortfall() * run.count}
                is_provisional={invoice.is_provisional}
              />
            } else {
              <span class="muted">"held"</span>
            }
            else => <button
              class="ghost icon small"
              aria-label="Remove {span(run)}"
              data-tip="Remove"
              on.click={forget(run)}
            >
              <Icon name={icons.x}/>
            </button>
          }
        }
      </data_table.Table>
      if hold_words.reason(entry.audit) is some(why) {
        <p class="outcome">"No sum is given, since {why}."</p>
      } else if entry.audit.totals is some(totals) and not @runs.is_empty() {
        <p class="outcome">{billing_words.outcome(totals, state.book.currency)}</p>
      }
      <Gaps id={entry.id} contract={entry.contract}/>
    </div>
    <InvoiceForm id={entry.id} contract={entry.contract}/>
  </div>
}

// Points out invoices that are missing, and any that a change of terms has left out of step.
view Gaps(id: Int, contract: Contract) {
  unrecorded = contract.unrecorded(today.month)
  strays = contract.strays()

  if unrecorded.first() is some(first) {
    <p class="muted unrecorded">
      "Not recorded, and so not counted: {unrecorded.size.with_noun("invoice", "invoices")} from {first}. "
      "Record 0 for one that was never sent."
    </p>
  }
  if strays.first() is some(first) {
    <div class="alert warning strays">
      <p>
        "Recorded in a month when none is due under the present terms: "
        "{strays.size.with_noun("invoice", "invoices")} from {first}."
      </p>
      <button class="small" on.click={state.change_contract(id, saved => saved.forget_strays())}>
        "Remove them"
      </button>
    </div>
  }
}
