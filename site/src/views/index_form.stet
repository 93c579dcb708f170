// The dialog that adds an index, or renames one.
import widgets/dialog
import ../rules/index { Index, Name, Series }
import ../selection
import ../state

// `id` is none for a new index.
pub view IndexForm(id: Int?, on.close) {
  fn add(name: Name, base: Name) {
    index = Index { name: name.trim(), series: [Series { name: base.trim() }] }
    selection.open_index(state.change(book => book.add_index(index)))
    on.close()
  }

  fn rename(known: Int, name: Name) {
    state.change_index(known, index => index.name = name.trim())
    on.close()
  }

  title = if id is none { "Add an index" } else { "Rename the index" }
  name = id.map(known => state.book.index(known).name) else ""

  <dialog.AlertDialog aria-label={title} on.close={on.close()}>
    // allow(unchecked-edit): a new name is meant to replace whichever is there, and nothing else.
    <form on.submit={if id is some(known) { rename(known, form) } else { add(form) }}>
      <h2>{title}</h2>
      <label>
        "Name"
        <input name="name" autofocus required placeholder="Retail Prices Index" value={name}/>
      </label>
      if id is none {
        <label>"Base" <input name="base" required placeholder="2015 = 100"/></label>
        <small class="muted">"If it has had several bases, give the oldest that you need."</small>
      }
      <footer>
        <button type="button" on.click={on.close()}>"Cancel"</button>
        <button class="primary">"Save"</button>
      </footer>
    </form>
  </dialog.AlertDialog>
}
