// The field for an amount, which may be typed with the sign of the book's currency.
import editing { Draft }
import ../rules/amounts { Price }
import ../state
import ../words/signs { without_currency }

pub view AmountInput(edit draft: Draft<Price>) {
  <input
    inputmode="decimal"
    required
    placeholder="0.00"
    value={edit @draft}
    on.input={editing.enter(edit @draft, plain_amount(value) else return, value)}
  />
}

// It's none unless the sign is there, since a field reads a plain number by itself.
pub fn plain_amount(typed: Str) -> Text? { without_currency(typed, state.book.currency) }
