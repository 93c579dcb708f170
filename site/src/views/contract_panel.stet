// The contract that's open under the grid.
import icons { Icon }
import widgets/tabs
import widgets/toasts
import ../rules/book { Entry }
import ../selection { Topic }
import ../state { money }
import ../words/clause_words
import ./billing_tab { BillingTab }
import ./contract_form { ContractForm }
import ./notice_tab { NoticeTab }
import ./prices_tab { PricesTab }
import ./readings_tab { ReadingsTab }

pub view ContractPanel(entry: Entry) {
  var is_editing = false

  fn delete() {
    id = entry.id
    toasts.show("Deleted {entry.contract.name}. Undo brings it back.")
    state.change(book => book.contracts.retain((other, _) => other != id))
  }

  contract = entry.contract

  <section class="card contract-panel" aria-label={contract.name}>
    <header>
      <div>
        <h2>{contract.name}</h2>
        <p class="muted summary">
          if not contract.supplier.is_empty() and not contract.customer.is_empty() {
            "{contract.supplier} bills {contract.customer}. "
          }
          "{money(contract.terms.price)} a {contract.period.noun} at the start, "
          "from {contract.terms.start.in_full()} to {contract.last_month().in_full()}."
        </p>
      </div>
      <div class="row">
        <button on.click={@is_editing = true}><Icon name={icons.pencil}/>"Edit terms"</button>
        <button class="ghost" on.click={delete()}><Icon name={icons.trash_2}/>"Delete"</button>
      </div>
    </header>
    if @is_editing {
      <ContractForm id={entry.id} contract={contract} on.close={@is_editing = false}/>
    }
    <p class="clause" id="clause">
      {clause_words.describe(contract.terms, entry.audit.index.name)}
    </p>
    <tabs.Tabs
      id="topics"
      aria-label="Topics"
      items={Topic.all}
      selected={selection.topic}
      on.select={selection.show(value)}
    >
      view label(topic) { {topic.label} }
    </tabs.Tabs>
    <tabs.Panel id="topics">
      match selection.topic {
        :prices => <PricesTab entry={entry}/>
        :invoices => <BillingTab entry={entry}/>
        :readings => <ReadingsTab entry={entry}/>
        :notice => <NoticeTab entry={entry}/>
      }
    </tabs.Panel>
  </section>
}
