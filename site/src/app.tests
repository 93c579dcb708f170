import test_tabs { css, open_blank_tab, open_tab, wait }
import ./fixtures/books { book_with_spare_indexes, small_book }
import ./fixtures/page { findings, open_book, saved_book }
import ./rules/clause { Clause }
import ./rules/index { Index, Series }

with test_tabs

test "each screen has its own address, and Back returns" {
  tab = open_tab("/?show=indexes")
  expect tab.texts(css("h1")) == ["Index figures"]
  tab.click("Contracts")
  expect tab.texts(css("h1")) == ["Contracts"]
  tab.back()
  expect tab.texts(css("h1")) == ["Index figures"]
}

test "the keys undo a change even when the button that made it has gone" {
  tab = open_book(small_book())
  tab.click("Delete")
  tab.press("ctrl+z")
  expect findings(tab) == ["£240.52", "£230.00", "£69.21"]
}

test "a double click on anything that removes is just one step for Undo" {
  set_time_limit(120s)

  // Each has another of its kind to take its place.
  var book = book_with_spare_indexes()
  for _, edit index in book.indexes { index = index.with_series(Series { name: "2026 = 100" }) }
  for _, edit contract in book.contracts {
    contract.terms.clause.index_id = 3
    contract.other_reading = contract.terms.clause
  }

  (screen, button) = each(
    ("Prices", "Delete"),
    ("Invoices", "Remove Apr 2021 to Jan 2022"),
    ("Two readings", "Drop it"),
    ("Index figures", "Remove 2026 = 100"),
    ("Index figures", "Delete"),
  )

  tab = open_book(book, screen: screen)
  tab.double_click(button)
  expect saved_book(tab) != book
  tab.click("Undo")
  expect saved_book(tab) == book
}

test "a page that's been open since last month shows what a fresh one does" {
  set_time_limit(120s)

  // In April, the lease has another invoice due, and March's figure is overdue.
  var book = small_book()
  book.contracts[1].other_reading = Clause { index_id: 1, delay: 1 }
  screen = each("Invoices", "Notice", "Index figures")

  // The browser's clock starts on 1 March, with its first tab.
  _ = open_blank_tab()
  wait(24h * 30)

  tab = open_book(book, screen: screen)
  in_march = tab.screen()
  wait(24h)
  in_april = tab.screen()
  expect in_april != in_march

  tab.reload()
  tab.click(screen)
  expect tab.screen() == in_april
}

test "every screen fits a phone" {
  set_time_limit(120s)

  tab = open_tab("/")
  tab.resize(360, 740)
  for screen in ["Prices", "Invoices", "Two readings", "Notice", "Index figures"].list() {
    tab.click(screen)
    expect not tab.overflows_horizontally(css("html"))
  }
}

test "nothing that's done at random breaks the page" {
  set_time_limit(120s)

  // After a reload, the page holds its scroll position until a person scrolls. A random step's own
  // scrolling doesn't count as that, so the window is tall enough not to need any.
  tab = open_book(small_book())
  tab.resize(1280, 3000)
  tab.visit(each("/", "/?show=indexes"))
  tab.run_random_steps(60)
}
