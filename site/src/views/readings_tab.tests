import test_tabs { BrowserTab, css }
import ../fixtures/books { small_book }
import ../fixtures/page { findings, open_book, prices, rows }

with test_tabs

test "the usual doubts are offered, each with what it's worth" {
  tab = open_book(small_book(), screen: "Two readings")
  expect tab.texts(css(".doubts span")) == [
    "What if an increase above the cap is lost?",
    "What if an increase above the cap is carried over for one year?",
    "What if there is no floor?",
    "What if the base month is April 2021?",
    "What if the delay is 3 months, and the base month is January 2021?",
    "What if the change is rounded to 1 decimal place?",
    "What if each price is worked out from the starting price?",
  ]

  // With one year's carry-over, the third increase is 3% and not 5%, which is 4 × 22.05.
  // From the starting price, the third is 1,155.66 and not 1,157.63, which is 4 × 1.97.
  expect tab.texts(css(".doubts strong")) == [
    "£344.00 less", "£88.20 less", "no difference", "not yet known", "not yet known",
    "no difference", "£7.88 less",
  ]
}

test "two readings are set side by side, and the grid keeps to the first" {
  tab = open_book(small_book(), screen: "Two readings")
  tab.click(css(".doubts li:first-child button"))
  expect rows(tab, ".comparison")[1..5] == [
    "Apr 2022 | £1,050.00 | £1,050.00 | –",
    "Apr 2023 | £1,102.50 | £1,071.00 | −£31.50",
    "Apr 2024 | £1,157.63 | £1,103.13 | −£54.50",
    "Apr 2025 | provisional£1,169.21 | provisional£1,114.16 | −£55.05",
  ]
  expect tab.texts(css(".stakes dd"))
    == ["£40.52 under", "£303.48 over", "£344.00 less leaving out 1 invoice without a final price"]
  expect findings(tab) == ["£240.52", "£230.00", "£69.21"]
}

test "swapping makes the second reading set the prices" {
  tab = open_book(small_book(), screen: "Two readings")
  tab.click(css(".doubts li:first-child button"))
  tab.click("Swap the readings")
  expect prices(tab, 1)[2] == "£1,071.00"
  expect tab.texts(css(".differences"))
    == ["On the second reading, an increase above the cap is carried over until it is used."]
  expect tab.texts(css(".stakes strong")) == ["£344.00 more"]

  tab.click("Drop it")
  expect tab.is_visible("Write another reading")
  expect prices(tab, 1)[2] == "£1,071.00"
}

test "a reading can be written by hand, and a change that's canceled leaves it" {
  tab = open_book(small_book(), screen: "Two readings")
  tab.click("Write another reading")
  tab.type("Cap %", "8")
  tab.click("Compare")
  expect rows(tab, ".comparison")[1] == "Apr 2022 | £1,050.00 | £1,080.00 | +£30.00"

  tab.click("Change it")
  expect tab.value("Cap %") == "8"
  tab.type("Base month", "Mar 2022")
  tab.click("Compare")
  tab.click("Cancel")
  expect tab.texts(css(".differences")) == ["On the second reading, the cap is 8%."]
}

test "a second reading can differ on the method and the share, but not with a margin" {
  tab = open_book(small_book(), screen: "Two readings")
  tab.click("Write another reading")
  tab.type("Method", "from the starting price")
  tab.type("Share %", "40%")
  tab.type("Margin %", "1")
  tab.click("Compare")
  expect tab.has_text(css("dialog"), "can't have a margin from the starting price")

  tab.type("Margin %", "0")
  tab.click("Compare")
  expect rows(tab, ".comparison")[1] == "Apr 2022 | £1,050.00 | £1,040.00 | −£10.00"
}

test "a difference is provisional if either price is" {
  tab = open_book(small_book(), screen: "Two readings")
  tab.click(css(".doubts button", showing: "the base month is April 2021"))
  expect rows(tab, ".comparison")[1] == "Apr 2022 | £1,050.00 | provisional£1,050.00 | –"
  expect tab.count(css(".comparison td:last-child .estimate")) == 7
}
