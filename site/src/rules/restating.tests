// The proofs suppose that one index restates another. These tests build such pairs from figures.
import ./amounts { Figure, Points }
import ./clause { Clause, Excess }
import ./level { Link, Rounding }
import ./schedule { schedule }

type Tenths = Int where 500 <= it <= 3000
type Factor = Int where 1 <= it <= 40

const start = Month.of(2000, 1)

// A contract on each form of clause.
fn terms(excess: Excess, rounding: Rounding) -> Terms {
  limited = Clause { index_id: 1, floor: 0, cap: 30, excess, rounding }
  clause = each(
    limited,
    Clause { ..limited, share: 75, margin: 1 },
    Clause { index_id: 1, method: :starting_price, share: 60 },
    Clause {
      ..limited,
      method: :starting_price,
      excess: if excess == :lost { :lost } else { :carried_until_used },
    },
  )

  Terms { start, years: 8, price: 1234.56, clause }
}

fn figure(thousandths: Int) -> Figure { Points.units(thousandths) }

// Has the Januaries from `first` up to `last`, each multiplied by `factor`.
fn scaled_series(figures: [Tenths?], first: Int, last: Int, factor: Factor, link: Link) -> Series {
  var series = Series { name: "", link }
  for at, tenths in figures {
    if tenths is some(known) and first <= at < last {
      series.figures[start.plus(12 * at)] = figure(known * factor)
    }
  }

  series
}

fn outcomes(terms: Terms, series: List<Series>) -> List<Year?> {
  found = schedule(terms, Index { name: "", series })
  List.filled_by(found.size, number => year(terms, found, number))
}

test "an index that's restarted twice gives the prices that it would have on one base" (
  figures: [Tenths?; 8],
  a: Factor,
  b: Factor,
  c: Factor,
  excess: Excess,
  rounding: Rounding,
) {
  unbroken = [scaled_series(figures, 0, 8, 1, Link {})]
  restarted = [
    scaled_series(figures, 0, 3, a, Link {}),
    scaled_series(figures, 3, 5, b, Link { earlier: figure(a), later: figure(b) }),
    scaled_series(figures, 5, 8, c, Link { earlier: figure(b), later: figure(c) }),
  ]

  // The proof's condition is one that real figures can meet.
  claim is_in_proportion(
    Index { name: "", series: unbroken },
    [a * b * c],
    Index { name: "", series: restarted },
    [b * c, a * c, a * b],
  )

  lease = terms(excess, rounding)
  expect outcomes(lease, restarted) == outcomes(lease, unbroken)
}

test "restated history changes nothing, however wrongly it's rounded or linked" (
  figures: [Tenths; 8],
  restated: [Tenths?; 8],
  link: Link,
  excess: Excess,
) {
  original = scaled_series(figures.map(it => some(it)), 0, 8, 1, Link {})
  history = scaled_series(restated, 0, 8, 1, link)

  lease = terms(excess, :six_places)
  expect outcomes(lease, [original, history]) == outcomes(lease, [original])
}
