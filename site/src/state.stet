// The book, which is saved in the browser, and all that's worked out from it.
import storage
import extra/undo
import ./example
import ./rules/amounts { Money }
import ./rules/book { Book }
import ./rules/contract { Contract }
import ./rules/index { Index, Series }

const storage_key = "price-index-grid"

var history = undo.History<Book>.new(max_steps: 100)

// Undo would erase what another tab has done, so that tab's change ends the history.
live store = storage.slot(storage_key, example.book(), on.outside_change: @history.clear())

pub live book = @store.value
pub live is_unreadable = @store.is_unreadable
pub live can_undo = @history.can_undo()
pub live can_redo = @history.can_redo()
pub live entries = @book.entries()

// Shows an amount in the book's currency.
pub fn money(amount: Money) -> Text { @book.currency.show(amount) }

// The text that's saved in the browser, whether or not it can be read.
pub fn saved_text() -> Text? { Storage.get(:local, storage_key) }

// Every change goes through here, and is one step for Undo.
pub fn change<R: Owned>(make_change: pure fn(edit Book) -> R) -> R {
  before = copy @book
  result = @store.change(make_change)
  if @store.value != before { @history.record(before) }
  result
}

// Does nothing if another tab has deleted the contract.
pub fn change_contract(id: Int, make_change: pure fn(edit Contract)) {
  change(changed => if edit changed.contracts.get(id) is some(contract) {
    make_change(edit contract)
  })
}

pub fn change_index(id: Int, make_change: pure fn(edit Index)) {
  change(changed => if edit changed.indexes.get(id) is some(index) { make_change(edit index) })
}

pub fn change_series(id: Int, base: Size, make_change: pure fn(edit Series)) {
  change_index(id, index => if base < index.series.size { make_change(edit index.series[base]) })
}

pub fn undo() {
  var restored = copy @book
  if @history.undo(edit restored) { @store.set(restored) }
}

pub fn redo() {
  var restored = copy @book
  if @history.redo(edit restored) { @store.set(restored) }
}
