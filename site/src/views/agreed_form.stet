// Enters, changes or removes the price that the parties agreed at the chosen anniversary.
import calls
import editing { Draft }
import form_state
import ../rules/amounts { Price }
import ../rules/month { last_year }
import ../rules/terms { Terms }
import ../selection
import ../state
import ./amount_input { plain_amount }

// The table lists only the years that have a price, so the choice here reaches the others too.
pub view AgreedForm(id: Int, terms: Terms, number: Int) {
  if terms.years == 1 { return }

  <aside class="margin" aria-label="Agree a price">
    <h3>"If the parties agreed a price"</h3>
    <label>
      "Anniversary"
      <select value={number} on.change={selection.open_year(id, value)}>
        if number == 0 { <option value={0}>"Choose one"</option> }
        for choice in 1..terms.years {
          <option value={choice}>{terms.month_of(choice).in_full()}</option>
        }
      </select>
    </label>
    if number == 0 {
      <p class="muted">"The first year has the starting price, which is under Edit terms."</p>
    } else if not terms.month_of(number).can_be_saved() {
      <p class="muted">"Nothing can be recorded for a year after {last_year}."</p>
    } else {
      <PriceField id={id} terms={terms} number={number}/>
    }
  </aside>
}

// Its draft is of a price that may be none, which AmountInput can't edit.
view PriceField(id: Int, terms: Terms, number: Int) {
  var amount = Draft.of(terms.agreed_price(number))

  fn save(price: Price?) {
    month = terms.month_of(number)

    // Until a year has been chosen, the one that's shown moves on as errors are put right.
    selection.open_year(id, number)
    state.change_contract(id, saved => saved.agree(month, price))
  }

  fn add(price: Price) { save(price) }

  // Taking an Edit makes the form ask first if another tab has changed the price.
  fn change(edited: calls.Edit<Price>) { save(form_state.typed(edited)) }

  <form
    edits={edit @amount}
    key={terms.month_of(number).count}
    on.submit={
      if terms.is_agreed(number) { change(form) } else { add(form) }
      form.reset()
    }
  >
    <label>
      "Agreed price"
      <input
        inputmode="decimal"
        required
        placeholder="0.00"
        value={edit @amount}
        on.input={editing.enter(edit @amount, plain_amount(value) else return, value)}
      />
    </label>
    <div class="row">
      <button class="primary">"Record it"</button>
      if terms.is_agreed(number) {
        <button
          type="button"
          class="ghost"
          on.click={
            save(none)
            form.reset()
          }
        >
          "Remove it"
        </button>
      }
    </div>
  </form>
}
