import test_tabs { BrowserTab, css }
import ../fixtures/books { small_book }
import ../fixtures/page { open_book }

with test_tabs

// Reads a line's heights back off the axis, to the nearest whole number, without any repeats.
fn heights(tab: BrowserTab, style: Str) -> List<Int> {
  labels = tab.texts(css(".chart .level")).filter_map(text => text.replace(",", "").to_float())
  (some(low), some(high)) = (labels.first(), labels.last()) else return []

  var found = List<Int>()
  path = tab.attribute(css(".chart > svg .style-{style}"), "d") else ""
  for place in path.replace("h0", "").replace("M", "L").split('L') {
    y = (place.cut(' ').1 else continue).to_float() else continue
    height = (high - (y - 10) / 186 * (high - low)).round().to_int_clamped(0, 1_000_000)
    if found.last() != height { found.push(height) }
  }

  found
}

test "a contract's chart has its final and provisional prices, and what was billed" {
  var book = small_book()
  book.contracts[1].terms.price = 900
  tab = open_book(book)
  expect tab.texts(css(".chart figcaption span")) == ["Due", "Provisional", "Billed"]
  expect heights(tab, "main") == [900, 945, 992, 1042]
  expect heights(tab, "provisional") == [1052, 1094, 1105, 1116]
  expect heights(tab, "other") == [1000, 1100]
}

test "the chart of two readings has a line for each" {
  var book = small_book()
  book.contracts[1].terms.price = 900
  tab = open_book(book, screen: "Two readings")
  tab.click(css(".doubts li:first-child button"))
  expect heights(tab, "main") == [900, 945, 992, 1042]
  expect heights(tab, "other") == [900, 945, 964, 993]
  expect tab.texts(css(".chart figcaption span")) == [
    "First reading",
    "First reading, provisional",
    "Second reading",
    "Second reading, provisional",
  ]
}

test "an index's chart carries on across a change of base" {
  tab = open_book(small_book(), screen: "Index figures")

  // 103 and 107.12 on the new base are 115.566 and 120.189 on the old.
  expect heights(tab, "main") == [100, 110, 112, 116, 120]
  expect heights(tab, "other") == [103, 107]
}
