import test_tabs { BrowserTab, css, open_tab }
import ../fixtures/books { backward_book, book_with_second_base, small_book }
import ../fixtures/page {
  choose, findings, open_book, open_saved, open_stored, prices, storage_key,
}

with test_tabs

test "a saved file brings everything back in another browser" {
  tab = open_book(small_book())
  choose(tab, "Save to a file")
  other = open_tab("/", browser: "laptop")
  open_saved(other, tab.downloads()[0].body)
  expect findings(other) == ["£240.52", "£230.00", "£69.21"]
  expect json.try_decode<Book>(other.stored(:local, storage_key) else "") == small_book()
}

// The page itself wrote these. The first is from before a clause had a method, a share or a margin.
const saved_before_methods: [u8] = embed "saved_before_methods.json"
const saved_before_agreed_prices: [u8] = embed "saved_before_agreed_prices.json"

// Tries both ways of getting work back.
fn open_from_browser_or_file(saved: [u8]) -> BrowserTab {
  if each(true, false) { return open_stored(saved.utf8_lossy()) }

  tab = open_stored(none)
  open_saved(tab, saved)
  tab
}

test "work from before the newer terms opens as it was, from the browser or from a file" {
  tab = open_from_browser_or_file(saved_before_methods)
  expect prices(tab, 1)[..5] == ["£1,000.00", "£1,050.00", "£1,102.50", "£1,157.63", "£1,169.21"]
  expect prices(tab, 2) == ["£500.00", "£510.00", "£525.30"]
  expect findings(tab) == ["£240.52", "£230.00", "£69.21"]
  tab.click("Two readings")
  expect tab.texts(css(".stakes strong")) == ["£88.20 less"]
}

test "work from before agreed prices opens as it was, from the browser or from a file" {
  tab = open_from_browser_or_file(saved_before_agreed_prices)
  expect prices(tab, 1) == ["£1,000.00", "£1,000.00", "£1,077.50", "£1,089.05"]
  expect findings(tab) == ["£146.55", "£10.00", "£10.00"]
  tab.click("Two readings")
  expect tab.texts(css(".comparison td:nth-child(3)"))[1..]
    == ["provisional£1,010.00", "provisional£1,060.50", "provisional£1,113.53"]
  tab.click("Notice")
  expect tab.value("We act for") == ""
}

test "a file that isn't a book, or that breaks a rule, changes nothing" {
  saved = json.encode(small_book())
  text = each(
    "not JSON",
    `{"name": "another program's"}`,
    saved.replace(`"floor":1.0`, `"floor":9.0`),
    saved.replace(`"share":100`, `"share":0`),
    saved.replace("last_price", "starting_price").replace(`"margin":0.0`, `"margin":1.0`),
    saved.replace("last_price", "starting_price").replace("until_used", "one_year"),
    saved.replace("Feb 2021", "Feb 99999"),
    saved.replace(`"agreed":{}`, `"agreed":{"Apr 2021":900.00}`),
  )

  tab = open_book(small_book())
  open_saved(tab, text.bytes)
  expect tab.has_text(css("body"), "That file wasn't opened")
  expect tab.is_disabled("Undo")
}

test "the example goes at once, but the person's own work only after a question" {
  first_visit = open_tab("/", browser: "new")
  first_visit.click("Start with your own")
  expect first_visit.is_visible("No contracts yet")
  expect first_visit.count(css(".example-note")) == 0

  tab = open_book(small_book())
  choose(tab, "Load the example")
  tab.click("Cancel")
  expect tab.count(css(".contract")) == 2
  choose(tab, "Start empty")
  tab.click("Replace")
  expect tab.is_visible("No contracts yet")
  tab.click("Undo")
  expect tab.count(css(".contract")) == 2
}

test "the currency changes the sign, and no amount" {
  tab = open_book(small_book())
  choose(tab, "Currency")
  tab.click("€ Euros")
  expect findings(tab) == ["€240.52", "€230.00", "€69.21"]
}

test "the CSV has a row for each price" {
  tab = open_book(small_book())
  choose(tab, "Export prices as CSV")
  lines = tab.downloads()[0].text().lines()
  expect lines.size == 1 + 8 + 3
  expect lines[1..6] == [
    "Lease,2021-04,,,,1000.00,final,0.00,0.00,",
    "Lease,2022-04,10,5,5,1050.00,final,0.00,200.00,",
    "Lease,2023-04,2,5,2,1102.50,final,10.00,0.00,",
    "Lease,2024-04,3,5,0,1157.63,final,230.52,0.00,",
    "Lease,2025-04,0,1,0,1169.21,provisional,0.00,0.00,",
  ]
}

test "a file replaces the person's own work only after a question" {
  saved = json.encode(Book { ..small_book(), currency: :euro })
  tab = open_book(small_book())
  open_saved(tab, saved.bytes)
  tab.click("Cancel")
  expect findings(tab)[0] == "£240.52"

  open_saved(tab, saved.bytes)
  tab.click("Replace")
  expect findings(tab)[0] == "€240.52"
}

test "a file with a late base month on either reading is only opened to be corrected" {
  saved = json.encode(each(backward_book(), book_with_second_base("Jun 2019")))
  tab = open_book(small_book())
  open_saved(tab, saved.bytes)
  expect tab.has_text(css("dialog"), "A reading of Storage has a base month that's too late")
  tab.click("Cancel")
  expect tab.is_disabled("Undo")

  open_saved(tab, saved.bytes)
  tab.click("Open it to correct")
  tab.click("Replace")
  expect tab.has_text(css("[role='alert'].danger"), "A reading of Storage")
}
