// The second screen, where the monthly figures are typed.
import widgets/tabs
import ../state
import ./index_panel { IndexPanel }

var chosen_id: Int? = none

pub view IndexesScreen() {
  live ids = state.book.indexes.keys()
  live open_id = @ids.first_where(id => id == @chosen_id) else @ids.first()

  <header>
    <hgroup>
      <h1>"Index figures"</h1>
      <p>"Type each month's figure as it was published, or paste a block from a spreadsheet."</p>
    </hgroup>
  </header>
  if @open_id is some(id) {
    <tabs.Tabs
      id="indexes"
      aria-label="Indexes"
      items={@ids}
      selected={id}
      on.select={@chosen_id = value}
    >
      view label(each_id) { {state.book.index(each_id).name} }
    </tabs.Tabs>
    <tabs.Panel id="indexes">
      <IndexPanel key={id} id={id} index={state.book.index(id)}/>
    </tabs.Panel>
  }
}
