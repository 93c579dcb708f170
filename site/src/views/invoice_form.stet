// Records one invoice, or a run of them that were all for the same amount.
import editing { Draft }
import ../rules/amounts { Price }
import ../rules/contract { Contract }
import ../rules/month { Month }
import ../state
import ../today
import ./amount_input { AmountInput }

pub view InvoiceForm(id: Int, contract: Contract) {
  var from = contract.unrecorded(today.month).first()
  var to: Month? = none
  var amount = Draft<Price>.blank()

  live months = if @from is some(first) {
    contract.invoice_months(first, @to else first)
  } else {
    []
  }

  fn record(billed: Price) {
    (some(first), some(last)) = (@months.first(), @months.last()) else return
    state.change_contract(id, saved => saved.record(first, last, billed))
    next = contract.invoice_months(last.plus(1), contract.last_month()).first()
    (@from, @to, @amount) = (next, none, Draft<Price>.blank())
  }

  <form
    class="margin"
    aria-label="Record invoices"
    edits={edit @amount}
    key={id}
    on.submit={record(form)}
  >
    <h3>"Record what was billed"</h3>
    <div class="fields">
      <label class="span-2">
        "From" <input required placeholder="{contract.terms.start}" value={edit @from}/>
      </label>
      <label class="span-2">"Up to" <input placeholder="Just one invoice" value={edit @to}/></label>
      <label class="span-2">"Each invoice was for" <AmountInput draft={edit @amount}/></label>
    </div>
    if @from is not none {
      <p class="muted" role="status">{preview(contract, @months)}</p>
    }
    <button class="primary" disabled={@months.is_empty()}>"Record"</button>
  </form>
}

fn preview(contract: Contract, months: [Month]) -> Text {
  if months.is_empty() {
    return "No invoice is due then. They're due each {contract.period.noun} from {contract.terms.start}, until {contract.last_month()}."
  }

  replaced = months.count(month => contract.invoices.has(month))
  count = "That's {months.size.with_noun("invoice", "invoices")}"
  if replaced == 0 { "{count}." } else { "{count}, and replaces {replaced} recorded before." }
}
