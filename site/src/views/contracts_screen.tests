import test_tabs { BrowserTab, css }
import ../fixture { january_book, monthly, open_book }

with test_tabs

fn header(tab: BrowserTab) -> List<Text> { tab.texts(css(".findings > div")) }

test "one contract's provisional overbilling doesn't hide another's underbilling" {
  tab = open_book(january_book([monthly("A", [(2025, 1105.66)]), monthly("B", [(2025, 1205.66)])]))
  expect header(tab) == [
    "Underbilled £0.00",
    "Overbilled £0.00",
    "Provisionally underbilled £600.00",
    "Provisionally overbilled £600.00",
  ]
}
