// The fields of a clause, which a contract's form and a second reading's form share.
import editing { Draft }
import ../rules/amounts { Percent, without_last_zeros }
import ../rules/clause { Clause, Excess, Method }
import ../rules/level { Rounding }
import ../rules/month { Month }
import ../state
import ../words/clause_words
import ../words/signs { without_percent }

type PercentTerm = share | margin | floor | cap

// `start` is the contract's first month, once that's known.
pub view ClauseFields(edit clause: Draft<Clause>, start: Month?) {
  live usual_base = start.map(month => "{month.plus(-(@clause.delay.value() else 0))}")

  // A percentage may be typed with its sign. These terms can't share a view as amounts do, since
  // each has its own range, and a view can edit a draft of only one type.
  fn enter_percent(term: PercentTerm, typed: Str) {
    plain = without_percent(typed) else return
    match term {
      :share => editing.enter(edit @clause.share, plain, typed)
      :margin => editing.enter(edit @clause.margin, plain, typed)
      :floor => editing.enter(edit @clause.floor, plain, typed)
      :cap => editing.enter(edit @clause.cap, plain, typed)
    }
  }

  <div class="fields">
    <label class="span-2">
      "Index"
      <select value={edit @clause.index_id}>
        for id, index in state.book.indexes key id { <option value={id}>{index.name}</option> }
      </select>
    </label>
    <label>
      "Delay in months"
      <input inputmode="numeric" required value={edit @clause.delay}/>
    </label>
    <label>
      "Base month"
      <input placeholder={@usual_base} value={edit @clause.base_month}/>
    </label>
    <small class="span-4 muted">
      "The delay is how long before each anniversary the index is read. "
      "The base month is where the first year's increase is measured from."
    </small>
    <label class="span-2">
      "Method"
      <select value={edit @clause.method}>
        for method in Method.all {
          <option value={method.name}>{clause_words.origin(method)}</option>
        }
      </select>
    </label>
    <label>
      "Share %"
      <input
        inputmode="numeric"
        required
        value={edit @clause.share}
        on.input={enter_percent(:share, value)}
      />
    </label>
    <label>
      "Margin %"
      <input required value={edit @clause.margin} on.input={enter_percent(:margin, value)}/>
    </label>
    <small class="span-4 muted">
      "“The starting rent × the current figure ÷ the base figure” goes from the starting price. "
      "For “75% of the index”, the share is 75. For “the index plus 1%”, the margin is 1."
    </small>
    <label>
      "Floor %"
      <input placeholder="None" value={edit @clause.floor} on.input={enter_percent(:floor, value)}/>
    </label>
    <label>
      "Cap %"
      <input
        inputmode="decimal"
        placeholder="None"
        value={edit @clause.cap}
        on.input={enter_percent(:cap, value)}
      />
    </label>
    <label class="span-2">
      "An increase above the cap is"
      <select disabled={@clause.cap.text().is_blank()} value={edit @clause.excess}>
        for excess in Excess.all {
          <option value={excess.name}>{clause_words.fate(excess)}</option>
        }
      </select>
    </label>
    <label class="span-2">
      "Round the index's % change to"
      <select
        disabled={@clause.method.value() is some(:starting_price)}
        value={edit @clause.rounding}
      >
        for rounding in Rounding.all {
          <option value={rounding.name}>{clause_words.precision(rounding)}</option>
        }
      </select>
    </label>
  </div>
}

// Shows a saved percentage as "4", and not as "4.000000".
pub fn shorten_percentages(edit draft: Draft<Clause>) {
  if draft.margin.value() is some(margin) { editing.enter(edit draft.margin, short(margin)) }
  if draft.floor.value() is some(floor) { editing.enter(edit draft.floor, short(floor)) }
  if draft.cap.value() is some(cap) { editing.enter(edit draft.cap, short(cap)) }
}

fn short(rate: Percent) -> Text { without_last_zeros("{rate}") }
