import ./amounts { Figure }
import ./index { Index, Series }
import ./month { Month }

pub fn month(text: Str) -> Month { Month.read(text) else panic("that isn't a month") }

// An index that has only ever had one base.
pub fn index_of(figures: [(Text, Figure)]) -> Index {
  var series = Series { name: "2015 = 100" }
  for (name, figure) in figures { series.figures[month(name)] = figure }

  Index { name: "CPI", series: [series] }
}
