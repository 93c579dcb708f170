// The dialog that takes a pasted list of months and figures into one base.
import widgets/dialog
import ../rules/figure_list { FigureList, read_list }
import ../rules/index { Series }
import ../state

pub view PasteForm(id: Int, base: Size, series: Series, on.close) {
  var text = ""

  live list = read_list(@text)

  fn save() {
    pasted = copy @list
    state.change_series(id, base, saved => pasted.add_to(edit saved, []))
    on.close()
  }

  <dialog.AlertDialog aria-label="Paste a list of figures" on.close={on.close()}>
    <form on.submit={save()}>
      <h2>"Paste figures on the base {series.name}"</h2>
      <label>
        "A month and its figure on each line"
        <textarea
          autofocus
          placeholder={"Mar 2021  109.4\n2021 APR, 110.3\n2021-05  110.9"}
          value={edit @text}
        ></textarea>
      </label>
      <p role="status" class="muted">{summary(@list, series)}</p>
      <footer>
        <button type="button" on.click={on.close()}>"Cancel"</button>
        <button class="primary" disabled={@list.figures.size == 0}>"Add the figures"</button>
      </footer>
    </form>
  </dialog.AlertDialog>
}

fn summary(list: FigureList, series: Series) -> Text {
  var sentences = List<Text>()
  months = list.figures.keys()
  if months.min() is some(first) and months.max() is some(last) {
    sentences.push("{months.size.with_noun("figure", "figures")}, from {first} to {last}.")
  }

  changed = list.figures.count((month, figure) => (series.figures.get(month) else figure) != figure)
  if changed > 0 { sentences.push("{changed} will replace what's there now.") }
  if list.skipped.first() is some(line) {
    skipped = list.skipped.size.with_noun("line", "lines")
    sentences.push("{skipped} will be skipped, beginning with “{line.first_bytes(40)}”.")
  }

  sentences.join(" ")
}
