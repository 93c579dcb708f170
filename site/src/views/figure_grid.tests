import test_tabs { BrowserTab, css }
import ../fixtures/books { book_of, januaries, month, monthly, restart, small_book }
import ../fixtures/page { findings, open_book, prices, saved_book, type_figure }
import ../rules/amounts { Points }

with test_tabs

test "each base has its figures, and those that are missing are asked for" {
  tab = open_book(small_book(), screen: "Index figures")
  expect tab.texts(css(".base h2")) == ["Base 2015 = 100", "Base 2023 = 100"]
  expect tab.texts(css("[data-month^='Feb']"))
    == ["100.0", "110.0", "112.2", "", "103.0", "needed", "107.12", "needed"]
  expect tab.texts(css(".overdue li")) == ["February 2025, for Lease", "February 2027, for Lease"]
}

// The old base has only January 2021, and the new one is empty. 2022 was billed correctly.
fn open_restarted(link_month: Month?) -> BrowserTab {
  var index = restart(januaries([100]), "Jan 2023", 115.5, [])
  index.series[1].link_month = link_month
  open_book(book_of(index, [monthly(billed: [(2022, 1100)])]), screen: "Index figures")
}

// The years whose January is marked as needed, on the old base and on the new.
fn needed(tab: BrowserTab) -> List<List<Int>> {
  ["2015 = 100", "2023 = 100"].map(base => [2021, 2022, 2023, 2024].filter(year => {
    tab.texts(css("[aria-label='Base {base}'] [data-month='Jan {year}']")) == ["needed"]
  }))
}

test "across a link with no month, a figure is needed on each base that it could belong on" {
  tab = open_restarted(none)
  expect needed(tab) == [[2022, 2023, 2024], [2022, 2023, 2024]]
  expect tab.texts(css(".overdue li"))
    == ["January 2022, for A", "January 2023, for A", "January 2024, for A"]
  expect tab.count(css(".which-base")) == 2
  expect tab.has_text(css(".base:first-of-type"), "the page can't tell which it belongs on")
  expect tab.has_text(css(".base:last-of-type"), "only on the base that it was published on")

  type_figure(tab, "2015 = 100", "Jan 2022", "110")
  expect needed(tab) == [[2023, 2024], [2023, 2024]]
  tab.click("Contracts")
  expect findings(tab) == ["£0.00", "£0.00", "£0.00"]

  tab.click("Index figures")
  type_figure(tab, "2023 = 100", "Jan 2023", "100")
  expect needed(tab) == [[], [2024]]
  expect tab.count(css(".which-base")) == 0
  type_figure(tab, "2023 = 100", "Jan 2024", "102")
  tab.click("Contracts")
  expect prices(tab, 1)[1..] == ["£1,100.00", "£1,155.00", "£1,178.10"]
}

test "across a link with a month, a figure is needed on just one base" {
  tab = open_restarted(month("Jan 2023"))
  expect needed(tab) == [[2022, 2023], [2024]]
  expect tab.count(css(".which-base")) == 0
}

test "many contracts that wait for one figure are counted, and not listed" {
  var book = small_book()
  for _ in 0..2 { _ = book.add_contract(book.contracts[1]) }

  tab = open_book(book, screen: "Index figures")
  expect tab.texts(css(".overdue li")).first() == "February 2025, for 3 contracts"
}

test "Tab keeps a figure, and moves on to the next month" {
  tab = open_book(small_book(), screen: "Index figures")
  tab.click(css("[data-month='Mar 2021']"))
  for key in ["7", "tab", "8", "tab"].list() { tab.press(key) }

  expect tab.texts(css("[data-month$='2021']"))[1..5] == ["100.0", "7.0", "8.0", ""]
}

test "Tab goes on from December to the next January" {
  tab = open_book(small_book(), screen: "Index figures")
  tab.click(css("[data-month='Dec 2021']"))
  for key in ["7", "tab", "8", "tab"].list() { tab.press(key) }

  expect tab.texts(css("[data-month='Dec 2021'], [data-month='Jan 2022']")) == ["7.0", "8.0"]
}

test "Tab stays in December if what's typed there isn't a figure" {
  tab = open_book(small_book(), screen: "Index figures")
  tab.click(css("[data-month='Dec 2021']"))
  for key in ["x", "tab"].list() { tab.press(key) }

  expect tab.value(css(".figures input")) == "x"
  expect tab.is_focused(css(".figures input"))
}

test "figures that are typed one after another are all kept, each in its own month" {
  set_time_limit(120s)

  // The first base's rows end with 2023.
  (key, months_on) = each(("tab", 1), ("enter", 12))
  start = month(each("Mar 2022", "Nov 2022", "Dec 2022", "Nov 2023"))
  tab = open_book(small_book(), screen: "Index figures")
  tab.click(css("[aria-label='Base 2015 = 100'] [data-month='{start}']"))

  var expected = small_book()
  for at in 0..3 {
    tab.press("{at + 1}")
    tab.press(key)
    expected.indexes[1].series[0].enter(start.plus(at * months_on), Points.units(1000 * (at + 1)))
  }

  expect saved_book(tab) == expected
}

test "typing a missing figure makes the prices that were built on it final" {
  tab = open_book(small_book(), screen: "Index figures")
  type_figure(tab, "2023 = 100", "Feb 2025", "105.06")
  expect tab.texts(css(".overdue li")) == ["February 2027, for Lease"]

  // The index rose by 2%, and then by 1.96%. April 2025's invoice is now 80.78 short.
  tab.click("Contracts")
  expect prices(tab, 1)[4..6] == ["£1,180.78", "£1,203.92"]
  expect tab.texts(css(".price.provisional .amount")) == ["£1,215.96"]
  expect findings(tab) == ["£321.30", "£230.00", "£0.00"]
}

test "a click on a grid that's partly out of the window stays on its cell" {
  tab = open_book(small_book(), screen: "Index figures")
  tab.resize(1280, 620)
  tab.click(css("[data-month='Feb 2025']"))
  tab.press("7")
  tab.press("enter")
  expect tab.texts(css("[data-month^='Feb']"))[5..] == ["7.0", "107.12", "needed"]
}

test "clearing a figure makes every price from then on provisional" {
  tab = open_book(small_book(), screen: "Index figures")
  tab.click(css("[data-month='Feb 2022']"))
  tab.press("delete")
  tab.click("Contracts")
  expect tab.count(css("[data-cell^='1-'].provisional")) == 6
  expect findings(tab)[..2] == ["£0.00", "£0.00"]
}

test "what isn't a figure is refused" {
  tab = open_book(small_book(), screen: "Index figures")
  for text in ["0", "-3", "lots", "1.2345"].list() {
    type_figure(tab, "2015 = 100", "Feb 2022", text)
    tab.press("escape")
  }

  expect tab.texts(css("[data-month='Feb 2022']")) == ["110.0"]
  expect tab.is_disabled("Undo")
}

test "a block from a spreadsheet is pasted in one step, into a year that has been added" {
  tab = open_book(small_book(), screen: "Index figures")
  tab.click("Add 2020")
  tab.click(css("[data-month='Nov 2020']"))
  tab.paste(css("[aria-label='Base 2015 = 100'] [role='grid']"), "98.5\t99\n108\t109.25")
  months = ["Nov 2020", "Dec 2020", "Nov 2021", "Dec 2021"].list()
  expect months.flat_map(name => tab.texts(css("[data-month='{name}']")))
    == ["98.5", "99.0", "108.0", "109.25"]

  tab.click("Undo")
  expect tab.texts(css("[data-month='Dec 2021']")) == [""]
  expect tab.is_disabled("Undo")
}

fn paste_at_year(tab: BrowserTab, year: Str, text: Str) {
  tab.click(css("[aria-label='Base 2015 = 100'] td.row-year", text: year))
  tab.paste(css("[aria-label='Base 2015 = 100'] [role='grid']"), text)
}

test "a table that's pasted with its years doesn't go into other years" {
  tab = open_book(small_book(), screen: "Index figures")
  paste_at_year(tab, "2021", "2019\t90\t91\n2020\t95\t96")
  expect tab.texts(css("[data-month='Feb 2021']")) == ["100.0"]
  expect tab.has_text(css("[aria-label='Base 2015 = 100']"), "must be the year of its row")
}

test "what's pasted over the years is taken only if every row has its own year" {
  set_time_limit(120s)

  (first, second) = (each("2021", "2020", "99.5", ""), each("2022", "2023"))
  tab = open_book(small_book(), screen: "Index figures")
  paste_at_year(tab, "2021", "{first}\t90\n{second}\t95")

  var expected = small_book()
  if (first, second) == ("2021", "2022") {
    expected.indexes[1].series[0].enter(month("Jan 2021"), 90)
    expected.indexes[1].series[0].enter(month("Jan 2022"), 95)
  }

  expect saved_book(tab) == expected
}

test "only the figures that a contract goes by are in bold" {
  tab = open_book(small_book(), screen: "Index figures")
  type_figure(tab, "2015 = 100", "Jan 2022", "109")
  expect tab.texts(css(".read:not(.wanted)")).filter(text => text != "")
    == ["100.0", "110.0", "112.2", "103.0", "107.12"]
}

test "a delay that reaches back before 1900 can't make the book unreadable" {
  var book = small_book()
  book.contracts[1].terms.start = month("Jan 1900")
  tab = open_book(book, screen: "Index figures")
  expect tab.texts(css("td.row-year")).first() == "1900"
  expect tab.is_disabled("Add 1899")

  type_figure(tab, "2015 = 100", "Jan 1900", "9")
  tab.reload()
  expect tab.count(css("[role='alert'].danger")) == 0
}
