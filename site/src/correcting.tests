// Edit terms corrects both readings wherever they agreed.
import test_tabs { BrowserTab, css, open_tab }
import ./fixtures/books { book_of, januaries, linked_index, month, monthly, plain }
import ./fixtures/page { edit_terms, open_book, rows, saved_book }
import ./rules/book { Book }
import ./rules/clause { Clause }
import ./rules/index { Index }
import ./words/refusal_words { late_second_base }

with test_tabs

const capped = Clause { ..plain, cap: 5 }

fn with_readings(first: Clause, second: Clause) -> Book {
  contract = monthly(years: 5, clause: first, other_reading: second, billed: [(2022, 1000)])
  book_of(linked_index(), [contract])
}

test "a cap that the readings shared is corrected on both, as one step" {
  book = with_readings(capped, Clause { ..capped, excess: :carried_until_used })
  tab = open_book(book, screen: "Two readings")
  edit_terms(tab, [("Cap %", "4")])
  expect tab.texts(css(".stakes strong")) == ["no difference"]
  expect rows(tab, ".comparison")[1..4] == [
    "Jan 2022 | £1,040.00 | £1,040.00 | –",
    "Jan 2023 | £1,060.80 | £1,081.60 | +£20.80",
    "Jan 2024 | £1,092.62 | £1,124.86 | +£32.24",
  ]

  tab.click("Undo")
  expect saved_book(tab) == book
}

test "a cap on which they differed stays, and no floor is put above it" {
  tab = open_book(with_readings(capped, Clause { ..capped, cap: 6 }), screen: "Two readings")
  edit_terms(tab, [("Cap %", "4")])
  expect tab.texts(css(".differences")) == ["On the second reading, the cap is 6%."]
  expect tab.texts(css(".stakes strong")) == ["£240.00 more"]

  before = saved_book(tab)
  edit_terms(tab, [("Cap %", "8"), ("Floor %", "7")])
  expect saved_book(tab) == before
  expect tab.has_text(css("dialog .alert"), "the second reading's floor above its cap")
}

test "a correction to any term leaves the readings with just the difference that they had" {
  set_time_limit(120s)

  (field, text) = each(
    ("Index", "RPI"),
    ("Delay in months", "2"),
    ("Base month", "Nov 2020"),
    ("Method", "from the starting price"),
    ("Share %", "75"),
    ("Margin %", "1"),
    ("Floor %", "1"),
    ("Cap %", ""),
    ("An increase above the cap is", "carried over for one year"),
    ("Round the index's % change to", "4 decimal places"),
  )

  (second, difference) = if field == "Floor %" {
    (Clause { ..capped, cap: 6 }, "the cap is 6%")
  } else {
    (Clause { ..capped, floor: 2 }, "the floor is 2%")
  }

  var book = with_readings(capped, second)
  _ = book.add_index(Index { ..book.index(1), name: "RPI" })
  tab = open_book(book, screen: "Two readings")
  edit_terms(tab, [(field, text)])
  expect saved_book(tab)?.contracts[1].terms.clause != capped
  expect tab.texts(css(".differences")) == ["On the second reading, {difference}."]
}

test "a method that the readings shared is changed on both, as one step" {
  contract = monthly(clause: capped, other_reading: Clause { ..capped, cap: 6 })
  book = book_of(januaries([100, 110, 110, 112.2]), [contract])
  tab = open_book(book, screen: "Two readings")
  edit_terms(tab, [("Method", "from the starting price")])
  expect saved_book(tab)?.contracts[1].readings().map(it => it.method)
    == [:starting_price, :starting_price]
  expect rows(tab, ".comparison")[1..] == [
    "Jan 2022 | £1,050.00 | £1,060.00 | +£10.00",
    "Jan 2023 | £1,050.00 | £1,060.00 | +£10.00",
    "Jan 2024 | £1,071.00 | £1,081.20 | +£10.20",
  ]

  tab.click("Undo")
  expect saved_book(tab) == book
}

test "no correction leaves the second reading with terms that its method refuses" {
  from_start = Clause { ..capped, method: :starting_price }
  to_start = ("Method", "from the starting price")
  one_year = ("An increase above the cap is", "carried over for one year")
  (second, typed, why) = each(
    (Clause { ..capped, excess: :carried_one_year }, to_start, "carry an excess for one year"),
    (Clause { ..capped, margin: 1 }, to_start, "a margin from the starting price"),
    (from_start, one_year, "carry an excess for one year"),
    (from_start, ("Margin %", "1"), "a margin from the starting price"),
  )

  book = with_readings(capped, second)
  tab = open_book(book, screen: "Two readings")
  edit_terms(tab, [typed])
  expect tab.has_text(css("dialog .alert"), why)
  expect saved_book(tab) == book
}

test "a delay that the readings shared can't make the second's base month late" {
  book = with_readings(capped, Clause { ..capped, base_month: month("Nov 2021") })
  tab = open_book(book, screen: "Two readings")
  edit_terms(tab, [("Delay in months", "2")])
  expect tab.texts(css("dialog .alert")) == [late_second_base]
  expect saved_book(tab) == book
}

test "a late base month that was saved on both readings is corrected on both" {
  late = Clause { ..capped, base_month: month("Jan 2022") }
  tab = open_book(with_readings(late, Clause { ..late, cap: 6 }), screen: "Two readings")
  edit_terms(tab, [("Base month", "")])
  expect saved_book(tab) == with_readings(capped, Clause { ..capped, cap: 6 })
}

test "editing the second reading never changes the first" {
  tab = open_book(with_readings(capped, Clause { ..capped, floor: 2 }), screen: "Two readings")
  tab.click("Change it")
  tab.type("Cap %", "4")
  tab.click("Compare")
  expect saved_book(tab) == with_readings(capped, Clause { ..capped, floor: 2, cap: 4 })
}
