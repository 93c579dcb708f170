// The dialog that takes a pasted list of months and figures into one base.
import widgets/dialog
import ../rules/amounts { show_figure }
import ../rules/figure_list { FigureList, Replacement, read_list }
import ../rules/index { Series }
import ../state

pub view PasteForm(id: Int, base: Size, series: Series, on.close) {
  var text = ""

  // These were shown when the box was ticked, so the tick covers none that another tab adds.
  var corrections = List<Replacement>()

  live list = read_list(@text)
  live replacements = @list.replacements(series)
  live is_confirmed = @list.is_confirmed(series, @corrections)

  fn save() {
    (pasted, meant) = (copy @list, copy @corrections)
    state.change_series(id, base, saved => pasted.add_to(edit saved, meant))
    on.close()
  }

  <dialog.AlertDialog aria-label="Paste a list of figures" on.close={on.close()}>
    <form on.submit={save()}>
      <h2>"Paste figures on the base {series.name}"</h2>
      <label>
        "A month and its figure on each line"
        <textarea
          autofocus
          placeholder={"Mar 2021  109.4\n2021 APR, 110.3\n2021-05  110.9"}
          value={edit @text}
          on.input={@corrections.clear()}
        ></textarea>
      </label>
      <p role="status" class="muted">{summary(@list, @replacements.size)}</p>
      if @replacements.first() is some(Replacement { month, was, now }) {
        <p class="alert warning" role="alert">
          "For {month.in_full()}, {show_figure(was)} would be replaced by {show_figure(now)}. "
          "Figures on a new base belong under “Restart on a new base”."
        </p>
        <label>
          <input
            type="checkbox"
            checked={@is_confirmed}
            on.change={@corrections = if checked { @replacements } else { [] }}
          />
          "These are corrections"
        </label>
      }
      <footer>
        <button type="button" on.click={on.close()}>"Cancel"</button>
        <button class="primary" disabled={@list.figures.size == 0 or not @is_confirmed}>
          "Add the figures"
        </button>
      </footer>
    </form>
  </dialog.AlertDialog>
}

fn summary(list: FigureList, replaced: Int) -> Text {
  var sentences = List<Text>()
  months = list.figures.keys()
  if months.min() is some(first) and months.max() is some(last) {
    sentences.push("{months.size.with_noun("figure", "figures")}, from {first} to {last}.")
  }

  if replaced > 0 { sentences.push("{replaced} will replace what's there now.") }
  if list.skipped.first() is some(line) {
    skipped = list.skipped.size.with_noun("line", "lines")
    sentences.push("{skipped} will be skipped, beginning with “{line.first_bytes(40)}”.")
  }

  sentences.join(" ")
}
