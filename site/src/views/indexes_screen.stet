// The second screen, where the monthly figures are typed.
import icons { Icon }
import widgets/tabs
import widgets/toasts
import ../selection
import ../state
import ./index_form { IndexForm }
import ./index_panel { IndexPanel }

pub view IndexesScreen() {
  var is_adding = false

  <header>
    <hgroup>
      <h1>"Index figures"</h1>
      <p>
        "Type each month's figure as it was published and press Tab, or paste from a spreadsheet."
      </p>
    </hgroup>
    <div class="row">
      if selection.index_id is some(id) { <IndexTools key={id} id={id}/> }
      <button class="primary" on.click={@is_adding = true}>
        <Icon name={icons.plus}/>"Add index"
      </button>
    </div>
  </header>
  if @is_adding { <IndexForm id={none} on.close={@is_adding = false}/> }
  if selection.index_id is some(id) {
    <tabs.Tabs
      id="indexes"
      aria-label="Indexes"
      items={state.book.indexes.keys()}
      selected={id}
      on.select={selection.open_index(value)}
    >
      view label(each_id) { {state.book.index(each_id).name} }
    </tabs.Tabs>
    <tabs.Panel id="indexes">
      <IndexPanel key={id} id={id} index={state.book.index(id)}/>
    </tabs.Panel>
  } else {
    <div class="empty">
      <h2>"No indexes yet"</h2>
      <p>"Add the index that your contracts name, and then type its monthly figures."</p>
    </div>
  }
}

// Each index has its own, so that a second click or an open dialog can't reach the next one.
view IndexTools(id: Int) {
  var is_renaming = false

  fn delete() {
    (deleted, name) = (id, copy state.book.index(id).name)
    if state.change(book => book.remove_index(deleted)) {
      toasts.show("Deleted {name}. Undo brings it back.")
    } else {
      toasts.show("{name} can't be deleted while a contract goes by it.", kind: :warning)
    }
  }

  <button class="ghost" on.click={@is_renaming = true}>
    <Icon name={icons.pencil}/>"Rename"
  </button>
  <button class="ghost" on.click={delete()}><Icon name={icons.trash_2}/>"Delete"</button>
  if @is_renaming { <IndexForm id={id} on.close={@is_renaming = false}/> }
}
