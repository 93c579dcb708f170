// Two tabs on one book. A form that has been left open never undoes what the other has saved since.
import json
import test_tabs { BrowserTab, css, open_tab }
import ./fixtures/books {
  book_of, book_with_second_base, book_with_spare_indexes, linked_index, month, monthly, plain,
  plain_index, small_book,
}
import ./fixtures/page {
  agree, edit_terms, open_book, prices, saved_book, storage_key, type_figure, type_list,
}
import ./rules/book { Book }
import ./rules/clause { Clause }
import ./rules/index { Series }
import ./words/refusal_words { late_second_base }

with test_tabs

table Dialog | screen: Str     | button: Str             | field: Str         | submit: Str {
  terms      | "Prices"        | "Edit terms"            | "Cap %"            | "Save"
  reading    | "Two readings"  | "Change it"             | "Cap %"            | "Compare"
  base       | "Index figures" | "Edit 2023 = 100"       | "Name of the base" | "Save"
  new_base   | "Index figures" | "Restart on a new base" | "Name of the base" | "Save"
}

type Change = cap | swap | second_floor | link | add_base | remove_base | figure

fn first_book() -> Book {
  var book = small_book()
  book.contracts[1].other_reading = Clause { index_id: 1, cap: 3 }
  book
}

fn changed_book(change: Change) -> Book {
  var book = first_book()
  match change {
    :cap => book.contracts[1].terms.clause.cap = 4
    :swap => book.contracts[1].swap_readings()
    :second_floor => book.contracts[1].other_reading = Clause { index_id: 1, floor: 2, cap: 3 }
    :link => book.indexes[1].series[1].link.earlier = 113
    :add_base => book.indexes[1] = book.index(1).with_series(Series { name: "Theirs" })
    :remove_base => book.indexes[1].series.truncate(1)
    :figure => book.indexes[1].series[1].enter(month("Feb 2025"), 105)
  }

  book
}

// Opens a dialog and types in it, and submits it after another tab has saved its change.
fn submit_late(dialog: Dialog, change: Change) -> BrowserTab {
  tab = open_book(first_book(), screen: dialog.screen)
  tab.click(dialog.button)
  tab.type(dialog.field, "9")
  if dialog == :new_base { tab.type("On the old base", "120") }

  tab.store(:local, storage_key, json.encode(changed_book(change)))
  tab.click(dialog.submit)
  tab
}

test "a dialog saves nothing if another tab has changed what it's about" {
  set_time_limit(120s)

  (dialog, change): (Dialog, Change) = each(
    (:terms, :cap),
    (:terms, :swap),
    (:reading, :swap),
    (:reading, :second_floor),
    (:base, :link),
    (:base, :remove_base),
    (:new_base, :add_base),
    (:new_base, :remove_base),
  )

  tab = submit_late(dialog, change)
  expect saved_book(tab) == changed_book(change)
  expect tab.count(css("dialog")) == 1
}

test "a figure that another tab has typed doesn't hold up a base, and is kept" {
  var expected = changed_book(:figure)
  expected.indexes[1].series[1].name = "9"
  expect saved_book(submit_late(:base, :figure)) == expected
}

// The first press only points out what the other tab has changed.
fn save_past_warning(tab: BrowserTab) {
  tab.click("Save")
  tab.click("Save")
}

test "two tabs that change one contract at once keep both changes" {
  tab = open_book(small_book())
  other = open_tab("/")
  tab.click("Edit terms")
  tab.type("Name", "Head lease")
  edit_terms(other, [("Starting price", "2000")])

  save_past_warning(tab)
  expect other.texts(css(".contract-panel h2")) == ["Head lease"]
  expect prices(other, 1)[0] == "£2,000.00"
  expect other.is_disabled("Undo")
}

test "two tabs can't make a base month late between them" {
  var book = book_with_second_base("Mar 2020")
  book.contracts[1].other_reading = none
  tab = open_book(book)
  tab.click("Edit terms")
  tab.type("First month", "Jun 2019")

  other = open_tab("/")
  other.click("Two readings")
  other.click("Write another reading")
  other.type("Base month", "Dec 2020")
  other.click("Compare")

  save_past_warning(tab)
  expect tab.has_text(css("dialog"), late_second_base)
  expect other.has_text(css(".summary"), "from March 2020")
}

test "two tabs can't put a margin on the starting price between them" {
  tab = open_book(small_book())
  tab.click("Edit terms")
  tab.type("Margin %", "1")

  other = open_tab("/")
  edit_terms(other, [("Method", "from the starting price")])

  save_past_warning(tab)
  expect tab.has_text(css("dialog"), "can't have a margin from the starting price")
  expect prices(other, 1)[3] == "£1,155.66"
}

test "a term that another tab has just made the readings differ on stays" {
  capped = Clause { ..plain, cap: 5 }
  var book = book_of(linked_index(), [
    monthly(years: 5, clause: capped, other_reading: capped, billed: [(2022, 1000)]),
  ])

  tab = open_book(book, screen: "Two readings")
  tab.click("Edit terms")
  tab.type("Cap %", "4")
  tab.type("Floor %", "1")

  other = open_tab("/")
  other.click("Two readings")
  other.click("Change it")
  other.type("Cap %", "6")
  other.click("Compare")

  save_past_warning(tab)
  book.contracts[1].terms.clause = Clause { ..capped, floor: 1, cap: 4 }
  book.contracts[1].other_reading = Clause { ..capped, floor: 1, cap: 6 }
  expect saved_book(other) == book
}

test "terms that were being edited keep a price that another tab agrees, or are refused for it" {
  (years, is_saved) = each(("5", true), ("2", false))
  tab = open_book(book_of(plain_index(), [monthly()]))
  tab.click("Edit terms")
  tab.type("Term in years", years)
  other = open_tab("/")
  agree(other, "January 2023", "1040")

  save_past_warning(tab)
  expect prices(other, 1)[2] == "£1,040.00"
  expect saved_book(tab)?.contracts[1].terms.years == if is_saved { 5 } else { 4 }
}

test "terms that were being edited keep a side that another tab chooses" {
  contracts = ["A", "B"].map(name => monthly(name: name, years: 5, billed: [(2022, 1200)]))
  tab = open_book(book_of(linked_index(), contracts), screen: "Notice")
  tab.click("Edit terms")
  tab.type("Term in years", "6")
  other = open_tab("/")
  other.click("Notice")
  other.type("We act for", "The supplier or landlord")

  save_past_warning(tab)
  expect saved_book(tab)?.contracts[1].terms.years == 6
  expect tab.texts(css(".letter .head span"))[1] == "On behalf of: [the supplier]"
}

test "two tabs that agree different years keep both, and one that's typing the same year is asked" {
  tab = open_book(book_of(plain_index(), [monthly()]))
  other = open_tab("/")
  tab.type("Agreed price", "1040")
  agree(other, "January 2024", "900")
  tab.click("Record it")
  expect prices(other, 1)[1..] == ["£1,040.00", "£1,092.00", "£900.00"]

  tab.type("Agreed price", "1041")
  agree(other, "January 2022", "1042")
  tab.click("Record it")
  expect prices(other, 1)[1] == "£1,042.00"
}

test "a price that another tab removes while it's being retyped is asked about at its field" {
  tab = open_book(book_of(plain_index(), [monthly(agreed: [(2022, 1040)])]))
  tab.type("Agreed price", "1041")
  other = open_tab("/")
  other.click("Remove it")
  tab.click("Record it")
  expect tab.has_text(css(".field-error"), "This changed while you were editing.")
  expect prices(other, 1)[1] == "£1,100.00"
}

test "a new base doesn't replace one that another tab has added meanwhile" {
  tab = open_book(small_book(), screen: "Index figures")
  tab.click("Restart on a new base")
  tab.type("Name of the base", "Mine")
  tab.type("On the old base", "120")

  other = open_tab("/?show=indexes")
  other.click("Restart on a new base")
  other.type("Name of the base", "Theirs")
  other.type("On the old base", "130")
  other.click("Save")

  tab.click("Save")
  expect other.texts(css(".base h2"))[2..] == ["Base Theirs"]
  expect other.texts(css(".linking"))[1] == "100.0 here equals 130.0 above"
  expect tab.has_text(css("dialog"), "Another tab has changed")
}

test "a tick doesn't cover a figure that another tab has typed since" {
  tick = "These are corrections"
  contract = monthly(billed: [(2023, 1155), (2024, 1178.10)])
  tab = open_book(book_of(plain_index(), [contract]), screen: "Index figures")
  type_list(tab, "2015 = 100", "Jan 2024 118\nJan 2022 110")
  tab.click(tick)
  type_figure(open_tab("/?show=indexes"), "2015 = 100", "Jan 2022", "111")
  expect not tab.is_checked(tick) and tab.is_disabled("Add the figures")
  expect tab.has_text(css("dialog .alert"), "For January 2022, 111.0 would be replaced by 110.0.")
}

test "a name that's typed for an index that another tab deletes doesn't go to another index" {
  tab = open_book(book_with_spare_indexes(), screen: "Index figures")
  tab.click("Wages")
  tab.click("Rename")
  tab.type("Name", "Average earnings")

  other = open_tab("/?show=indexes")
  other.click("Wages")
  other.click("Delete")
  expect tab.count(css("dialog")) == 0
  expect tab.texts(css("[role='tab']")) == ["CPI", "Fuel"]
}
