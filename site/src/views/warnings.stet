// The warnings above every screen, for when what's shown isn't the person's own, or needs
// correcting.
import ../example
import ../rules/book { Book }
import ../state
import ../words/hold_words
import ../words/refusal_words { late_base_warning }
import ./file_tools { download, replace_book }

pub view Warnings() {
  if state.is_unreadable {
    <div class="alert danger unreadable" role="alert">
      <p>
        if state.book == example.book() {
          "What was saved in this browser can't be read, so the example is shown in its place. "
          "To keep a copy, download it before you change anything."
        } else {
          "What was saved in this browser can't be read, but the book that you had open is still shown. "
          "A reload would lose that book, so save it to a file, or make a change to save it here again. "
          "To keep a copy of what can't be read, download it before you change anything."
        }
      </p>
      <button class="small" on.click={download_unreadable()}>"Download what was saved"</button>
    </div>
  }
  if late_base_warning(state.book) is some(warning) {
    <p class="alert danger" role="alert">{warning}</p>
  }
  for warning in hold_words.warnings(state.entries) {
    <p class="alert warning held" role="alert">{warning}</p>
  }
  if example.is_in(state.book) {
    <p class="example-note">
      "The example's parties and index figures are made up. "
      <button class="link" on.click={await replace_book(Book {})}>"Start with your own"</button>
    </p>
  }
}

fn download_unreadable() {
  download("price-index-grid-unreadable.json", state.saved_text() else return)
}
