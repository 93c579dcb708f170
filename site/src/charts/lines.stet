// The lines that the charts draw.
import ../rules/amounts { Money, Points }
import ../rules/book { Audit, Status }
import ../rules/contract { Contract }
import ../rules/index { Index, Lookup }
import ./plot { Line, Point, Style }

fn money_value(amount: Money) -> F64 { F64(amount.units) / 100 }

// The prices that are final, and then those that aren't.
pub fn due(audit: Audit) -> List<Line> {
  [
    prices(audit, "Due", :main, it => it.is_sure()),
    prices(audit, "Provisional", :provisional, it => it == :provisional),
    prices(audit, "Doubtful", :doubtful, it => it.is_doubtful),
  ]
}

// The same for each of two readings.
pub fn readings(first: Audit, second: Audit) -> List<Line> {
  [
    prices(first, "First reading", :main, it => it.is_sure()),
    prices(first, "First reading, provisional", :provisional, it => it == :provisional),
    prices(first, "First reading, doubtful", :doubtful, it => it.is_doubtful),
    prices(second, "Second reading", :other, it => it.is_sure()),
    prices(second, "Second reading, provisional", :faint, it => it == :provisional),
    prices(second, "Second reading, doubtful", :other_doubtful, it => it.is_doubtful),
  ]
}

fn prices(audit: Audit, label: Str, style: Style, is_drawn: fn(Status) -> Bool) -> Line {
  var line = Line { label, style, strokes: [] }
  for number in 0..audit.terms.years {
    year = audit.year(number) else continue
    if not is_drawn(audit.status(number)) { continue }

    (from, until) = (audit.terms.month_of(number), audit.terms.month_of(number + 1))
    line.add_step(from, until, money_value(year.price))
  }

  line
}

pub fn billed(contract: Contract, audit: Audit) -> Line {
  var line = Line { label: "Billed", style: :other, strokes: [] }
  for invoice in audit.invoices {
    until = invoice.month.plus(contract.period.months)
    line.add_step(invoice.month, until, money_value(invoice.billed))
  }

  line
}

fn figure_value(figure: Points) -> F64 { F64(figure.units) / 1000 }

// The index on its first base, and then the figures of any later bases as they were typed.
pub fn of_index(index: Index) -> List<Line> {
  var linked = Line { label: "On the base {index.series[0].name}", style: :main, strokes: [] }
  for month in Set.of(index.months()).keys().sorted() {
    linked.add_month(month, on_first_base(index.published(month) else continue))
  }

  var typed = Line { label: "As published on a later base", style: :other, strokes: [] }
  for series in index.series[1..] {
    for month in series.figures.keys().sorted() {
      typed.add_month(month, figure_value(series.figures[month]))
    }
  }

  [linked, typed]
}

fn on_first_base(lookup: Lookup) -> F64 {
  var value = figure_value(lookup.figure)
  for link in lookup.links {
    value *= figure_value(link.earlier) / figure_value(link.later)
  }

  value
}
