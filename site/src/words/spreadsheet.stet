// Every price in the book, as CSV for a spreadsheet.
import csv
import ../rules/amounts { Percent, without_last_zeros }
import ../rules/book { Audit, Book }
import ./hold_words
import ./percentages { percentages }

const headings: List<Text> = [
  "Contract", "From", "Index %", "Applied %", "Carried over %", "Price", "Status", "Underbilled",
  "Overbilled", "Note",
]

// Excel needs this to show letters that aren't ASCII.
const byte_order_mark = "\u{feff}"

pub fn prices_csv(book: Book) -> Text {
  var sheet = csv.Writer.for_people(',', [:words])
  sheet.write_row(headings)
  for _, contract in book.contracts {
    audit = book.audit(contract, contract.terms.clause)
    for number in audit.priced_years() { sheet.write_row(row(contract.name, audit, number)) }
  }

  byte_order_mark + sheet.take_text()
}

fn row(name: Str, audit: Audit, number: Int) -> List<Text> {
  anniversary = audit.anniversary(number) else panic("the number is an anniversary's")
  month = audit.terms.month_of(number)
  totals = audit.totals_in(number)
  shown = percentages(audit, anniversary)

  [
    name,
    "{month.year()}-{month.number().zero_pad(2)}",
    plain(shown.index),
    plain(shown.applied),
    plain(shown.carried),
    "{anniversary.price}",
    audit.status(number).label,
    totals.map(it => "{it.under}") else "",
    totals.map(it => "{it.over}") else "",
    hold_words.reason(audit).map(why => "Held because {why}.") else "",
  ]
}

fn plain(rate: Percent?) -> Text { without_last_zeros("{rate else return ""}") }
