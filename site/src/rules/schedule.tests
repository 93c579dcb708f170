import ../fixtures/books { februaries, index_of, month, plain }
import ./amounts { Figure, Price }
import ./clause { Clause, Excess }

// It starts in April 2021 and reads the index two months back, so it goes by each February.
fn lease(clause: Clause) -> Terms {
  Terms { start: month("Apr 2021"), years: 4, price: 1000, clause: Clause { ..clause, delay: 2 } }
}

// These two leave out the start.
fn prices(terms: Terms, index: Index) -> List<Price> {
  schedule(terms, index)[1..].filter_map(it => it?.price)
}

fn provisional(terms: Terms, index: Index) -> List<Bool> {
  schedule(terms, index)[1..].filter_map(it => it?.is_provisional)
}

test "each price is built on the one before" {
  // The index moves by 10%, 1% and −2%.
  index = februaries([100, 110, 111.1, 108.878])
  expect prices(lease(plain), index) == [1100, 1111, 1088.78]
  expect provisional(lease(plain), index) == [false, false, false]

  capped = Clause { ..plain, floor: 0, cap: 5, excess: :carried_until_used }
  expect prices(lease(capped), index) == [1050, 1102.50, 1102.50]
}

const from_start = Clause { ..plain, method: :starting_price }

test "from the starting price, what a floor added isn't charged again" {
  index = februaries([100, 95, 100, 103])
  expect prices(lease(from_start), index) == [950, 1000, 1030]
  expect prices(lease(Clause { ..from_start, floor: 0 }), index) == [1000, 1000, 1030]
}

test "from the starting price, a capped price catches up only if the excess carries" {
  index = februaries([100, 110, 110, 112.2])
  capped = Clause { ..from_start, cap: 5, excess: :carried_until_used }
  expect prices(lease(capped), index) == [1050, 1100, 1122]
  expect prices(lease(Clause { ..capped, excess: :lost }), index) == [1050, 1050, 1071]
}

test "a price that just reaches the cap hasn't been lowered, so it doesn't start afresh" {
  // From 1,050 and 110, the last price would be 1,002.27.
  half = Clause { ..from_start, cap: 5, share: 50 }
  expect prices(lease(half), februaries([100, 110, 110, 100])) == [1050, 1050, 1000]
}

test "a named base month replaces only the first figure" {
  index = index_of([("Oct 2020", 80), ("Feb 2021", 90), ("Feb 2022", 100), ("Feb 2023", 102)])
  terms = lease(Clause { ..plain, base_month: month("Oct 2020") })
  expect prices(terms, index)[..2] == [1250, 1275]
}

test "a base month gives prices only if it's before the first anniversary's month" {
  (base, count) = each(("Jan 2022", 3), ("Feb 2022", 0), ("Feb 2023", 0))
  terms = lease(Clause { ..each(plain, from_start), base_month: month(base) })
  expect prices(terms, februaries([100, 110, 121, 121])).size == count
}

test "a missing figure makes its price provisional, and every later one" {
  index = februaries([100, 110, none, 121])
  expect provisional(lease(plain), index) == [false, true, true]

  // The second year stands still, and the third catches up.
  expect prices(lease(plain), index) == [1100, 1100, 1210]
}

test "a missing base figure makes every price provisional" {
  index = februaries([none, 110, 121, 121])
  expect provisional(lease(plain), index) == [true, true, true]
  expect prices(lease(plain), index) == [1000, 1100, 1100]
}

test "from the starting price, only a floor or a cap builds a price on a provisional one" {
  index = februaries([100, none, 112, 115])
  expect provisional(lease(from_start), index) == [true, false, false]
  expect provisional(lease(from_start), februaries([none, 110, 112, 115])) == [true, true, true]

  limited = each(Clause { ..from_start, floor: 0 }, Clause { ..from_start, cap: 50 })
  expect provisional(lease(limited), index) == [true, true, true]
}

test "a price that's built on no other outlasts one that's too large" {
  index = februaries([100, 9_000_000, 112, 115])
  expect schedule(lease(from_start), index).map(it => it?.price) == [1000, none, 1120, 1150]
  expect prices(lease(Clause { ..from_start, floor: 0 }), index) == []
}

test "a one-year contract has no anniversaries, and a long one has them all" {
  expect prices(Terms { ..lease(plain), years: 1 }, februaries([100, 110])) == []
  expect prices(Terms { ..lease(plain), years: 99 }, februaries([])).size == 98
}

test "the schedule stops where a figure is absurd" {
  expect prices(lease(plain), februaries([0.001, 0.001, 9_000_000, 1])) == [1000]
}

// The lease, with the price of one anniversary agreed.
fn agreed(clause: Clause, number: Int, price: Price) -> Terms {
  var terms = lease(clause)
  terms.agreed[terms.month_of(number)] = price
  terms
}

// It moves by 10%, 5% and 2%.
fn rising() -> Index { februaries([100, 110, 115.5, 117.81]) }

test "later prices go on from an agreed one, and from its anniversary's figure" {
  expect prices(agreed(plain, 1, 1040), rising()) == [1040, 1092, 1113.84]

  half = Clause { ..from_start, share: 50 }
  expect prices(lease(half), rising()) == [1050, 1077.50, 1089.05]
  expect prices(agreed(half, 1, 1040), rising()) == [1040, 1066, 1076.92]
}

test "an agreed price keeps to no floor or cap, but the next price does" {
  var terms = agreed(Clause { ..each(plain, from_start), floor: 1, cap: 4 }, 1, 1200)
  terms.agreed[month("Apr 2024")] = 900
  expect prices(terms, rising()) == [1200, 1248, 900]
}

test "what was carried over never goes past an agreed price" {
  clause = Clause { ..plain, cap: 5, excess: each(Excess.all) }
  expect prices(agreed(clause, 2, 1060), rising()) == [1050, 1060, 1081.20]
}

const carrying = Clause { ..plain, cap: 5, excess: :carried_until_used }

test "nothing is carried over from several agreed prices in a row" {
  var terms = Terms { ..agreed(carrying, 2, 1060), years: 5 }
  terms.agreed[month("Apr 2024")] = 1000
  expect prices(terms, februaries([100, 107, 150, 200, 202])) == [1050, 1060, 1000, 1010]
}

test "from the starting price, an agreed price leaves nothing to catch up" {
  clause = Clause { ..carrying, method: :starting_price }
  expect prices(agreed(clause, 2, 1060), rising()) == [1050, 1060, 1081.20]
}

test "an agreed price is final, and so is the next" {
  clause = each(
    plain,
    from_start,
    Clause { ..carrying, method: :starting_price },
    Clause { ..carrying, excess: :carried_one_year },
    Clause { ..carrying, cap: none },
    carrying,
  )

  expect provisional(agreed(clause, 2, 1150), februaries([100, none, 115.5, 117.81]))
    == [true, false, false]
  expect provisional(agreed(clause, 1, 1150), februaries([none, 110, 115.5, 117.81]))
    == [false, false, false]
}

test "the prices after an agreed one wait for its anniversary's figure" {
  terms = agreed(each(plain, from_start), 1, 1040)
  expect provisional(terms, februaries([100, none, 115.5, 117.81])) == [false, true, true]
}

test "an agreed price outlasts one that's too large, and so do those after it" {
  index = februaries([0.001, 110, 115.5, 117.81])
  expect schedule(agreed(plain, 2, 1150), index).map(it => it?.price) == [1000, none, 1150, 1173]
  expect schedule(agreed(carrying, 2, 1150), index).map(it => it?.price) == [1000, none, 1150, 1173]
}

test "a base month that's too late gives no price, even where one is agreed" {
  late = Clause { ..each(plain, from_start), base_month: month("Feb 2022") }
  expect prices(agreed(late, each(1, 2), 1040), rising()) == []
}
