// The dialog in which a second reading of a clause is written.
import editing { Draft }
import widgets/dialog
import ../rules/clause { Clause }
import ../rules/contract { Contract }
import ../state
import ../words/reading_words { differences }
import ../words/refusal_words { late_base }
import ./clause_fields { ClauseFields, shorten_percentages }
import ./parts { OutOfDate }

pub view ReadingForm(contract: Contract, on.save: Clause, on.close) {
  var draft = Draft<Clause>.blank().preset((edit new) => {
    new.set(contract.other_reading else contract.terms.clause)
    shorten_percentages(edit new)
  })

  var readings_at_first = contract.readings()

  live is_out_of_date = contract.readings() != @readings_at_first

  fn has_late_base(clause: Clause) -> Bool { contract.terms_on(clause).has_late_base() }

  fn save(entered: Clause) {
    if @is_out_of_date or has_late_base(entered) { return }

    on.save(entered)
    on.close()
  }

  <dialog.AlertDialog class="roomy" aria-label="The second reading" on.close={on.close()}>
    <form edits={edit @draft} key="reading" on.submit={save(form)}>
      <h2>"The second reading"</h2>
      <ClauseFields clause={edit @draft} start={contract.terms.start}/>
      if @is_out_of_date {
        <OutOfDate what="this contract's readings"/>
      } else if @draft.value() is some(clause) {
        if has_late_base(clause) {
          <p class="alert danger" role="alert">{late_base}</p>
        } else {
          <p class="clause">
            "On this reading, {differences(state.book, contract.terms, clause)}."
          </p>
        }
      }
      <footer>
        <button type="button" on.click={on.close()}>"Cancel"</button>
        <button class="primary">"Compare"</button>
      </footer>
    </form>
  </dialog.AlertDialog>
}
