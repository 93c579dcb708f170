// A dialog that has been left open never undoes what another tab has saved since.
import json
import test_tabs { BrowserTab, css }
import ./fixtures/books { month, small_book }
import ./fixtures/page { open_book, saved_book, storage_key }
import ./rules/book { Book }
import ./rules/clause { Clause }
import ./rules/index { Series }

with test_tabs

table Dialog | screen: Str     | button: Str             | field: Str         | submit: Str {
  terms      | "Prices"        | "Edit terms"            | "Cap %"            | "Save"
  reading    | "Two readings"  | "Change it"             | "Cap %"            | "Compare"
  base       | "Index figures" | "Edit 2023 = 100"       | "Name of the base" | "Save"
  new_base   | "Index figures" | "Restart on a new base" | "Name of the base" | "Save"
}

type Change = cap | swap | second_floor | link | add_base | remove_base | figure

fn first_book() -> Book {
  var book = small_book()
  book.contracts[1].other_reading = Clause { index_id: 1, cap: 3 }
  book
}

fn changed_book(change: Change) -> Book {
  var book = first_book()
  match change {
    :cap => book.contracts[1].terms.clause.cap = 4
    :swap => book.contracts[1].swap_readings()
    :second_floor => book.contracts[1].other_reading = Clause { index_id: 1, floor: 2, cap: 3 }
    :link => book.indexes[1].series[1].link.earlier = 113
    :add_base => book.indexes[1] = book.index(1).with_series(Series { name: "Theirs" })
    :remove_base => book.indexes[1].series.truncate(1)
    :figure => book.indexes[1].series[1].enter(month("Feb 2025"), 105)
  }

  book
}

// Opens a dialog and types in it, and submits it after another tab has saved its change.
fn submit_late(dialog: Dialog, change: Change) -> BrowserTab {
  tab = open_book(first_book(), screen: dialog.screen)
  tab.click(dialog.button)
  tab.type(dialog.field, "9")
  if dialog == :new_base { tab.type("On the old base", "120") }

  tab.store(:local, storage_key, json.encode(changed_book(change)))
  tab.click(dialog.submit)
  tab
}

test "a dialog saves nothing if another tab has changed what it's about" {
  set_time_limit(120s)

  (dialog, change): (Dialog, Change) = each(
    (:terms, :cap),
    (:terms, :swap),
    (:reading, :swap),
    (:reading, :second_floor),
    (:base, :link),
    (:base, :remove_base),
    (:new_base, :add_base),
    (:new_base, :remove_base),
  )

  tab = submit_late(dialog, change)
  expect saved_book(tab) == changed_book(change)
  expect tab.count(css("dialog")) == 1
}

test "a figure that another tab has typed doesn't hold up a base, and is kept" {
  var expected = changed_book(:figure)
  expected.indexes[1].series[1].name = "9"
  expect saved_book(submit_late(:base, :figure)) == expected
}
