import json
import test_tabs { css }
import ../fixtures/books { backward_book, book_with_second_base, small_book }
import ../fixtures/page {
  choose, edit_terms, findings, open_book, open_stored, prices, rows, storage_key,
}

with test_tabs

test "a late base month that's in the browser gives no price, until it's corrected" {
  tab = open_book(backward_book())
  expect tab.has_text(css("[role='alert'].danger"), "A reading of Storage")
  expect prices(tab, 1) == ["£100.00"]
  expect tab.texts(css(".price.danger small")) == ["Check the base month"]
  expect tab.texts(css(".price-grid .verdict")) == ["Prices are missing"]
  expect findings(tab) == ["£0.00", "£0.00", "£0.00"]

  edit_terms(tab, [("Base month", "")])
  expect prices(tab, 1) == ["£100.00", "£104.00"]
  expect tab.count(css("[role='alert'].danger")) == 0
}

test "a second reading that was saved with a late base month gives no price, and stays second" {
  tab = open_book(book_with_second_base("Jun 2019"), screen: "Two readings")
  expect rows(tab, ".comparison")[1] == "Jun 2020 | £104.00 | No price | "
  expect tab.texts(css(".stakes strong")) == ["not yet known"]
  expect tab.is_disabled("Swap the readings")

  tab.click("Drop it")
  expect tab.count(css("[role='alert'].danger")) == 0
}

test "saved text that can't be read is pointed out, and isn't thrown away" {
  tab = open_stored("damaged")
  expect tab.has_text(css("[role='alert'].danger"), "can't be read")
  tab.click("Start with your own")
  expect tab.stored(:local, "{storage_key}.unread") == "damaged"
}

test "saved text that can't be read can be downloaded from its warning" {
  tab = open_stored("damaged")
  tab.click(css("[role='alert'].danger button"))
  expect tab.downloads().map(file => file.text()) == ["damaged"]
  expect tab.stored(:local, storage_key) == "damaged"
}

test "the download has just the text that's saved now, whatever is wrong with it" {
  set_time_limit(120s)

  saved = json.encode(small_book())
  text = each(
    saved.first_bytes(200),
    saved.replace(`"floor":1.0`, `"floor":9.0`),
    "\u{feff} £ “€” 😀\r\n\r\t\u{0}\n",
    "",
  )

  // Another tab replaces the text that the page opened with.
  tab = open_stored("earlier")
  tab.store(:local, storage_key, text)
  tab.click(css("[role='alert'].danger button"))
  expect tab.downloads().map(file => file.body) == [text.bytes.list()]
}

test "a book that's open when another tab damages it isn't called the example, until a reload" {
  tab = open_book(small_book())
  tab.store(:local, storage_key, "oops")
  expect findings(tab) == ["£240.52", "£230.00", "£69.21"]
  expect not tab.has_text(css(".unreadable"), "example")
  tab.click("Download what was saved")
  expect tab.downloads().map(file => file.text()) == ["oops"]

  tab.reload()
  expect tab.is_visible("Open Harbour Street lease")
  expect tab.has_text(css(".unreadable"), "the example is shown")
}

test "however the page came by the book that it shows, the warning says which that is" {
  set_time_limit(120s)

  saved: Text? = each(none, "damaged", json.encode(small_book()), json.encode(example.book()))
  tab = open_stored(saved)

  is_changed = each(false, true)
  if is_changed { tab.click("Delete") }
  shown = tab.texts(css(".contract strong"))

  tab.store(:local, storage_key, "oops")
  is_example = shown == example.book().contracts.values().map(contract => contract.name)
  expect tab.texts(css(".contract strong")) == shown
  expect tab.has_text(css(".unreadable"), "the example is shown") == is_example
  expect tab.has_text(css(".unreadable"), "the book that you had open is still shown") != is_example
}

test "a change saves the book that's still shown, and ends the warning" {
  tab = open_book(small_book())
  tab.store(:local, storage_key, "oops")
  choose(tab, "Currency")
  tab.click("€ Euros")
  expect tab.count(css(".unreadable")) == 0
  tab.reload()
  expect findings(tab) == ["€240.52", "€230.00", "€69.21"]
}
