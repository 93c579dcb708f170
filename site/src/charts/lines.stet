// The lines that the charts draw.
import ../rules/amounts { Money }
import ../rules/book { Audit }
import ../rules/contract { Contract }
import ./plot { Line, Style }

fn money_value(amount: Money) -> F64 { F64(amount.units) / 100 }

// The prices that are final, and then those that are provisional.
pub fn due(audit: Audit, label: Str) -> List<Line> {
  [
    prices(audit, label, :main, is_provisional: false),
    prices(audit, "Provisional", :provisional, is_provisional: true),
  ]
}

// The same for a second reading.
pub fn alternative(audit: Audit) -> List<Line> {
  [
    prices(audit, "Second reading", :other, is_provisional: false),
    prices(audit, "Provisional", :faint, is_provisional: true),
  ]
}

fn prices(audit: Audit, label: Str, style: Style, is_provisional: Bool = false) -> Line {
  var line = Line { label, style, strokes: [] }
  for number in 0..audit.terms.years {
    year = audit.year(number) else break
    if year.is_provisional != is_provisional { continue }

    (from, until) = (audit.terms.month_of(number), audit.terms.month_of(number + 1))
    line.add_step(from, until, money_value(year.price))
  }

  line
}

pub fn billed(contract: Contract, audit: Audit) -> Line {
  var line = Line { label: "Billed", style: :other, strokes: [] }
  for invoice in audit.invoices {
    until = invoice.month.plus(contract.period.months)
    line.add_step(invoice.month, until, money_value(invoice.billed))
  }

  line
}
