// The dialog that adds a contract, or changes one's terms.
import calls
import editing { Draft }
import form_state
import widgets/dialog
import ../rules/contract { Contract, Period }
import ../rules/correction { correct }
import ../selection
import ../state
import ../words/clause_words
import ../words/refusal_words { explain, late_base }
import ./amount_input { AmountInput }
import ./clause_fields { ClauseFields, shorten_percentages }

// `id` and `contract` are none for a new contract.
pub view ContractForm(id: Int?, contract: read Contract?, on.close) {
  var draft = Draft.of(contract).preset((edit new) => {
    if contract is none {
      new.period.set(:month)
      new.terms.clause.index_id.set(state.book.indexes.keys().first() else 0)
    }

    shorten_percentages(edit new.terms.clause)
  })

  fn add(entered: Contract) {
    if entered.has_late_base() { return }

    selection.open_contract(state.change(book => book.add_contract(entered)))
    on.close()
  }

  // Taking an Edit makes the form ask first if another tab has changed the same field.
  fn save(known: Int, edited: calls.Edit<Contract>) {
    corrected = correct(contract else return, form_state.typed(edited)) catch _ { return }
    state.change_contract(known, saved => saved = corrected)
    on.close()
  }

  title = if id is none { "Add a contract" } else { "Edit the contract's terms" }

  <dialog.AlertDialog class="roomy" aria-label={title} on.close={on.close()}>
    <form
      edits={edit @draft}
      key={id else 0}
      on.submit={if id is some(known) { save(known, form) } else { add(form) }}
    >
      <h2>{title}</h2>
      <div class="fields">
        <label class="span-4">"Name" <input autofocus required value={edit @draft.name}/></label>
        <label class="span-2">"Supplier or landlord" <input value={edit @draft.supplier}/></label>
        <label class="span-2">"Customer or tenant" <input value={edit @draft.customer}/></label>
        <label>
          "First month" <input required placeholder="Apr 2021" value={edit @draft.terms.start}/>
        </label>
        <label>
          "Term in years" <input inputmode="numeric" required value={edit @draft.terms.years}/>
        </label>
        <label>
          "Invoiced"
          <select value={edit @draft.period}>
            for period in Period.all { <option value={period.name}>{period.label}</option> }
          </select>
        </label>
        <label>
          "Starting price"
          <AmountInput draft={edit @draft.terms.price}/>
        </label>
      </div>
      <h3>"The index clause"</h3>
      <ClauseFields clause={edit @draft.terms.clause} start={@draft.terms.start.value()}/>
      if @draft.terms.value() is some(terms) {
        if terms.has_late_base() {
          <p class="alert danger" role="alert">{late_base}</p>
        } else if contract is some(saved)
            and @draft.value() is some(entered)
            and why_refused(saved, entered) is some(why) {
          <p class="alert danger" role="alert">{why}</p>
        } else {
          <p class="clause">
            {clause_words.describe(terms, state.book.index(terms.clause.index_id).name)}
          </p>
        }
      }
      <footer>
        <button type="button" on.click={on.close()}>"Cancel"</button>
        <button class="primary">"Save"</button>
      </footer>
    </form>
  </dialog.AlertDialog>
}

fn why_refused(saved: Contract, entered: Contract) -> Text? {
  _ = correct(saved, entered) catch refusal { return explain(refusal) }
  none
}
