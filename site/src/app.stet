// A grid of contracts and anniversaries that applies inflation clauses, and finds what was billed
// incorrectly.
import icons { Icon }
import router
import site
import widgets/dialog
import widgets/shortcuts
import widgets/toasts
import widgets/tooltips
import ./state
import ./views/contracts_screen { ContractsScreen }
import ./views/file_tools { FileTools }
import ./views/indexes_screen { IndexesScreen }
import ./views/warnings { Warnings }

const config = site.Config { base: "./" }

type Command = undo | redo

const commands = [
  shortcuts.Command { id: Command.undo, label: "Undo", keys: "mod+z" },
  shortcuts.Command { id: Command.redo, label: "Redo", keys: "mod+shift+z" },
]

view Page() {
  var listener = shortcuts.Listener()

  // The screen is in the query and not the path, so that any host can serve the page as one file.
  live shows_indexes = router.query("show") == "indexes"

  <div
    class="shell"
    on.keydown={match @listener.press(event, commands) else return {
      :undo => state.undo()
      :redo => state.redo()
    }}
  >
    <header>
      <span class="brand"><Icon name={icons.scale}/>"Price Index Grid"</span>
      <nav>
        <a href="?show=contracts" aria-current={if not @shows_indexes { "page" }}>
          <Icon name={icons.table_2}/>"Contracts"
        </a>
        <a href="?show=indexes" aria-current={if @shows_indexes { "page" }}>
          <Icon name={icons.trending_up}/>"Index figures"
        </a>
      </nav>
      <div class="row tools">
        <button
          class="ghost icon"
          aria-label="Undo"
          data-tip="Undo"
          disabled={not state.can_undo}
          on.click={state.undo()}
        >
          <Icon name={icons.undo_2}/>
        </button>
        <button
          class="ghost icon"
          aria-label="Redo"
          data-tip="Redo"
          disabled={not state.can_redo}
          on.click={state.redo()}
        >
          <Icon name={icons.redo_2}/>
        </button>
        <FileTools/>
      </div>
    </header>
    <main class="flow">
      <Warnings/>
      if @shows_indexes { <IndexesScreen/> } else { <ContractsScreen/> }
    </main>
    <dialog.ConfirmDialog/>
    <toasts.ToastList/>
    <tooltips.Tooltips/>
  </div>
}
