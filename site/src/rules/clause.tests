fn collar(excess: Excess) -> Clause { Clause { index_id: 1, floor: 1, cap: 4, excess } }

// What's applied in each year, as the index moves by these percentages.
fn applied(clause: Clause, changes: [Change]) -> List<Percent> {
  var rates = List<Percent>(), brought: Percent = 0
  for change in changes {
    increase = clause.increase(change, brought)
    rates.push(increase.applied)
    brought = increase.carried
  }

  rates
}

test "an increase above the cap returns only as the clause says" {
  changes: List<Change> = [9, 2, 2, 2, 2]
  expect applied(collar(:lost), changes) == [4, 2, 2, 2, 2]
  expect applied(collar(:carried_one_year), changes) == [4, 4, 2, 2, 2]
  expect applied(collar(:carried_until_used), changes) == [4, 4, 4, 3, 2]
}

test "a one-year carry lapses if the next year has no room for it" {
  expect applied(collar(:carried_one_year), [9, 5, 2, 2]) == [4, 4, 3, 2]
  expect collar(:carried_one_year).increase(5, 5)
    == Increase { change: 5, adjusted: 5, brought: 5, applied: 4, top_up: 0, carried: 1, lost: 5 }
}

test "a fall in the index uses up what was carried, before the floor is applied" {
  expect applied(collar(:carried_until_used), [7, -5, 2]) == [4, 1, 2]
}

test "with no floor and no cap, the price follows the index both ways" {
  expect applied(Clause { index_id: 1 }, [12.5, -3]) == [12.5, -3]
}

test "a share is rounded to six places, with a half going away from zero" {
  half = Clause { index_id: 1, share: 50 }
  expect applied(half, [0.000001, -0.000001, 2.000003]) == [0.000001, -0.000001, 1.000002]
  expect applied(Clause { ..half, share: 49 }, [0.000001, -0.000001]) == [0, 0]
}

test "the margin is added after the share, and takes no change below −100%" {
  expect applied(Clause { index_id: 1, share: 50, margin: -3 }, [10, 0]) == [2, -3]
  expect applied(Clause { index_id: 1, margin: -20 }, [-90]) == [-100]
}

test "what carries for one year is the adjusted change's excess" {
  clause = Clause { ..collar(:carried_one_year), share: 50, margin: 1 }
  expect applied(clause, [8, 2, 2]) == [4, 3, 2]
}

expect raise(1000, 2.35) == 1023.50
expect raise(0.50, 1) == 0.51
expect raise(0.49, 1) == 0.49
expect raise(1000, -100) == 0
expect raise(1_000_000_000_000, 1) is none

test "an index price is kept between the last price's floor and its cap, each to the cent" {
  expect collar(:lost).limit(900, 1000.50) == 1010.51
  expect collar(:lost).limit(1020, 1000.50) == 1020
  expect collar(:lost).limit(1100, 1000.50) == 1040.52
  expect Clause { index_id: 1 }.limit(5, 1000) == 5
}

test "a cap that's past the largest price stops nothing, but a floor does" {
  expect Clause { index_id: 1, cap: 4 }.limit(7, 1_000_000_000_000) == 7
  expect collar(:lost).limit(7, 1_000_000_000_000) is none
}
