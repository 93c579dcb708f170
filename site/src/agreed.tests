// Prices that the parties agreed, from the form to the notice.
import test_tabs { css }
import ./fixture { csv_lines, four_year_book, open_book, rows }
import ./rules/amounts { Figure, Price }
import ./rules/book { Book }
import ./rules/clause { Clause }
import ./rules/helpers { month }

with test_tabs

const plain = Clause { index_id: 1 }
const carrying = Clause { ..plain, cap: 5, excess: :carried_until_used }
const figures: List<Figure?> = [100, 110, 115.5, 117.81]

fn with_agreed(take book: Book, name: Str, price: Price) -> Book {
  book.contracts[1].terms.agreed[month(name)] = price
  book
}

test "an agreed price is marked, and has no Index or Applied" {
  (clause, row, line): (Clause, Text, Text) = each(
    (carrying, "5% | –", "5"),
    (Clause { ..carrying, excess: :carried_one_year }, "– | 5%", "0"),
    (Clause { ..carrying, method: :starting_price }, "– | –", "0"),
  )

  tab = open_book(with_agreed(four_year_book(figures, clause, []), "Jan 2023", 1060))
  expect tab.texts(css("[data-cell='1-2023'] small")) == ["agreed"]
  expect rows(tab, ".anniversaries")[2] == "Jan 2023 |  |  | {row} | agreed£1,060.00"
  expect csv_lines(tab)[3] == "A,2023-01,,,{line},1060.00,agreed,0.00,0.00,"
}

test "a provisional excess is shown as one beside an agreed price, and holds up the next" {
  book =
    four_year_book([100, none, 115.5, 117.81], Clause { ..carrying, margin: 7 }, [(2024, 1000)])
  tab = open_book(with_agreed(book, "Jan 2023", 1060))
  expect tab.texts(css(".anniversaries tr:nth-child(3) .estimate")).has("2%")
  expect tab.texts(css(".price.provisional .amount")) == ["£1,050.00", "£1,113.00"]

  tab.click("Jan 2024")
  expect tab.is_visible("It's provisional until the index has January 2022.")
  tab.click("Notice")
  expect tab.is_visible("There's nothing to give notice of")
}
