import test_tabs { BrowserTab, css, open_blank_tab, open_tab }
import ../fixture { findings, open_book, small_book, storage_key }

with test_tabs

fn choose(tab: BrowserTab, item: Str) {
  tab.click("More")
  tab.click(item)
}

fn open_saved(tab: BrowserTab, contents: [u8]) {
  tab.add_file("saved.json", "application/json", contents)
  tab.type(css("input[type='file']"), "saved.json")
}

test "a saved file brings everything back in another browser" {
  tab = open_book(small_book())
  choose(tab, "Save to a file")
  other = open_tab("/", browser: "laptop")
  open_saved(other, tab.downloads()[0].body)
  expect findings(other) == ["£240.52", "£230.00", "£69.21"]
  expect json.try_decode<Book>(other.stored(:local, storage_key) else "") == small_book()
}

test "a file that isn't a book, or that breaks a rule, changes nothing" {
  saved = json.encode(small_book())
  text = each(
    "not JSON",
    `{"name": "another program's"}`,
    saved.replace(`"floor":1.0`, `"floor":9.0`),
    saved.replace("Feb 2021", "Feb 99999"),
  )

  tab = open_book(small_book())
  open_saved(tab, text.bytes)
  expect tab.has_text(css("body"), "That file wasn't opened")
  expect tab.is_disabled("Undo")
}

test "the example goes at once, but the person's own work only after a question" {
  first_visit = open_tab("/", browser: "new")
  first_visit.click("Start with your own")
  expect first_visit.is_visible("No contracts yet")
  expect first_visit.count(css(".example-note")) == 0

  tab = open_book(small_book())
  choose(tab, "Load the example")
  tab.click("Cancel")
  expect tab.count(css(".contract")) == 2
  choose(tab, "Start empty")
  tab.click("Replace")
  expect tab.is_visible("No contracts yet")
  tab.click("Undo")
  expect tab.count(css(".contract")) == 2
}

test "the currency changes the sign, and no amount" {
  tab = open_book(small_book())
  choose(tab, "Currency")
  tab.click("€ Euros")
  expect findings(tab) == ["€240.52", "€230.00", "€69.21"]
}

test "the CSV has a row for each price" {
  tab = open_book(small_book())
  choose(tab, "Export prices as CSV")
  lines = tab.downloads()[0].text().lines()
  expect lines.size == 1 + 8 + 3
  expect lines[1..6] == [
    "Lease,2021-04,,,,1000.00,final,0.00,0.00",
    "Lease,2022-04,10,5,5,1050.00,final,0.00,200.00",
    "Lease,2023-04,2,5,2,1102.50,final,10.00,0.00",
    "Lease,2024-04,3,5,0,1157.63,final,230.52,0.00",
    "Lease,2025-04,0,1,0,1169.21,provisional,0.00,0.00",
  ]
}

test "saved text that can't be read is pointed out, and isn't thrown away" {
  tab = open_blank_tab()
  tab.store(:local, storage_key, "damaged")
  tab.visit("/")
  expect tab.has_text(css("[role='alert'].danger"), "can't be read")
  tab.click("Start with your own")
  expect tab.stored(:local, "{storage_key}.unread") == "damaged"
}

test "a file replaces the person's own work only after a question" {
  saved = json.encode(Book { ..small_book(), currency: :euro })
  tab = open_book(small_book())
  open_saved(tab, saved.bytes)
  tab.click("Cancel")
  expect findings(tab)[0] == "£240.52"

  open_saved(tab, saved.bytes)
  tab.click("Replace")
  expect findings(tab)[0] == "€240.52"
}
