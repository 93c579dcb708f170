// The header's buttons for the book as a whole: open it, save it, and start again.
import browser
import icons { Icon }
import json
import uploads
import widgets/dialog
import widgets/menus
import widgets/toasts
import ../example
import ../rules/amounts { Currency }
import ../rules/book { Book }
import ../state
import ../words/refusal_words { late_base_warning }
import ../words/spreadsheet

pub view FileTools() {
  <uploads.FileButton
    class="ghost icon"
    aria-label="Open a file"
    data-tip="Open a file"
    accept=".json"
    multiple={false}
    on.files={for file in value { open_file(file) }}
  >
    <Icon name={icons.folder_open}/>
  </uploads.FileButton>
  <menus.Menu class="ghost icon" aria-label="More">
    view label() { <Icon name={icons.ellipsis}/> }
    <menus.MenuItem
      on.click={download("price-index-grid.json", json.pretty(json.encode(state.book)))}
    >
      "Save to a file"
    </menus.MenuItem>
    <menus.MenuItem on.click={download("prices.csv", spreadsheet.prices_csv(state.book))}>
      "Export prices as CSV"
    </menus.MenuItem>
    <menus.Submenu>
      view label() { "Currency" }
      for currency in Currency.all {
        <menus.RadioItem
          checked={currency == state.book.currency}
          on.click={set_currency(currency)}
        >
          {currency.label}
        </menus.RadioItem>
      }
    </menus.Submenu>
    <menus.MenuItem on.click={await replace_book(Book {})}>"Start empty"</menus.MenuItem>
    <menus.MenuItem on.click={await replace_book(example.book())}>
      "Load the example"
    </menus.MenuItem>
  </menus.Menu>
}

pub fn download(name: Str, text: Text) { Files.download(File([text], name)) }

fn set_currency(currency: Currency) { state.change(book => book.currency = currency) }

// A book that has been read from a file, and hasn't yet been taken or turned down.
var opened: Book? = none

action open_file(file: File) {
  queue if running

  text = await Files.read_text(file) else ""
  @opened = json.decode_strict<Book>(text) catch e {
    toasts.show(
      "That file wasn't opened, since it isn't one that this page saves: {e}",
      kind: :error,
    )
    return
  }
}

// The file field is replaced as soon as it has given its file, which declines any question that its
// own handler is asking. So the question comes from here.
task take_opened {
  restart on @opened

  next = copy (@opened else return)
  if await may_open(next) { await replace_book(next) }
  @opened = none
}

// The page once saved late base months itself, so to refuse one outright could lose someone's work.
fn may_open(book: Book) -> Bool {
  warning = late_base_warning(book) else return true
  await dialog.confirm("That file needs correcting", detail: warning, accept: "Open it to correct")
}

// Undo doesn't outlast a reload, so this asks before any work of the person's own is replaced.
pub fn replace_book(next: Book) {
  if state.book != example.book() and state.book != Book {} {
    detail = "Your contracts and index figures will go. To keep them, first save them to a file."
    if not await dialog.confirm(
      "Replace everything?",
      detail: detail,
      accept: "Replace",
      is_destructive: true,
    ) {
      return
    }
  }

  state.change(book => book = next)
}
