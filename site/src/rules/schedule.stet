// The price at each of a contract's anniversaries.
import ./amounts { Percent, Price, whole }
import ./clause {
  Clause, Increase, adjusted_change, bounded, is_raised, keeps_limits, rises_at_most,
}
import ./index { Index, Reading }
import ./level { Change, Rounding }
import ./month { Month }

pub const max_years = 99

pub type Years = Int where 1 <= it <= max_years, "must be from 1 to 99"

// All that a contract's prices depend on, apart from the index. `price` is for the first year.
pub data Terms { start: Month, years: Years, price: Price, clause: Clause }

// The month of an anniversary. Number 0 is the start.
pub fn Terms.month_of(self, number: Int) -> Month {
  claim result.count == @start.count + 12 * number

  @start.plus(12 * number)
}

// The number of the last anniversary up to a month, which is negative before the start.
pub fn Terms.number_at(self, month: Month) -> Int { (month.count - @start.count).floor_div(12) }

// The month whose index figure an anniversary goes by. Number 0 has the base month.
pub fn Terms.index_month(self, number: Int) -> Month {
  claim if number >= 1 { result.count == @start.count + 12 * number - @clause.delay }
  claim if number == 0 {
    result.count == (@clause.base_month?.count else (@start.count - @clause.delay))
  }

  if number == 0 and @clause.base_month is some(base_month) { return base_month }
  @month_of(number).plus(-@clause.delay)
}

// A base month that's as late as the first anniversary's figure would measure the index backward.
pub fn Terms.has_late_base(self) -> Bool {
  claim result
    == (@clause.base_month is some(base) and base.count >= @start.count + 12 - @clause.delay)

  @index_month(0) >= @index_month(1)
}

// What one year of a contract hands on to the next.
pub data Year { price: Price, carried: Percent, is_provisional: Bool }

// An anniversary, with its working. A reading is none if the index has no figure that early.
pub data Anniversary {
  number: Int,
  from: Reading?,
  to: Reading?,
  price_before: Price,
  increase: Increase,
  price: Price,
  is_provisional: Bool,
}

// Whether its two figures are on different sides of the link that leads to a base.
pub fn Anniversary.crosses_link(self, base: Size) -> Bool {
  (some(from), some(to)) = (@from, @to) else return false
  min(from.base, to.base) < base <= max(from.base, to.base)
}

// The year that begins at anniversary `number`, or none if that has no price.
pub fn year(terms: Terms, anniversaries: [Anniversary?], number: Int) -> Year? {
  claim if number == 0 {
    result == Year { price: terms.price, carried: 0, is_provisional: false }
  } else if anniversaries.get(number - 1) is some(some(found)) {
    result is some(begun)
      and begun.price == found.price
      and begun.carried == found.increase.carried
      and begun.is_provisional == found.is_provisional
  } else {
    result is none
  }

  if number == 0 {
    return Year { price: terms.price, carried: 0, is_provisional: false }
  }

  Anniversary { price, increase, is_provisional, .. } = try (try anniversaries.get(number - 1))
  Year { price, carried: increase.carried, is_provisional }
}

// Works out one anniversary from the year before it. It's none if a number is absurdly large, or if
// the base month is too late. The forms refuse such a month, but a saved book may have one.
pub fn review(terms: Terms, index: Index, number: Int, before: Year) -> Anniversary? {
  spec earlier = terms.index_month(number - 1)
  spec later = terms.index_month(number)
  spec moved = index_change(index, earlier, later, terms.clause.rounding)

  claim if result is some(found) {
    found.number == number
      and found.from == index.reading(earlier)
      and found.to == index.reading(later)
      and found.increase.change.units == moved
      and found.increase == terms.clause.increase(found.increase.change, before.carried)
      and found.price_before == before.price
      and is_raised(before.price, found.increase.applied, found.price)
  }

  // There's an answer unless the change is over a million percent, or the price over a trillion.
  claim if result is none and earlier.count < later.count and moved <= 10_000 * whole {
    wanted = adjusted_change(terms.clause, moved) + before.carried.units
    before.price.units * (whole + bounded(terms.clause, wanted)) > 100_000_000_000_000 * whole
  }

  (from_month, to_month) = (terms.index_month(number - 1), terms.index_month(number))
  if from_month >= to_month { return none }

  (from, to) = (index.reading(from_month), index.reading(to_month))
  increase = terms.clause.increase(try change_between(from, to, terms.clause), before.carried)

  Anniversary {
    number,
    from,
    to,
    price_before: before.price,
    increase,
    price: try clause.raise(before.price, increase.applied),
    is_provisional: before.is_provisional or not (index.has(from_month) and index.has(to_month)),
  }
}

// With nothing to stand in for a missing figure, the index is taken not to have moved.
pub fn change_between(from: Reading?, to: Reading?, clause: Clause) -> Change? {
  (some(earlier), some(later)) = (from, to) else return 0
  level.change(earlier.level(), later.level(), clause.rounding)
}

// How far the index moved between two months, in a Percent's units.
pub spec fn index_change(index: Index, earlier: Month, later: Month, rounding: Rounding) -> Int {
  (some(from), some(to)) = (index.reading(earlier), index.reading(later)) else return 0
  level.movement(from.level(), to.level(), rounding)
}

// Every anniversary within the contract's term. One is none if `review` has no answer for it, or
// for the one that it's built on.
pub fn schedule(terms: Terms, index: Index) -> List<Anniversary?> {
  claim is_schedule(terms, index, result)

  // Each change is measured between the clause's two months for that anniversary.
  claim every at in 0..result.size {
    if result[at] is some(anniversary) {
      anniversary.number == at + 1
        and anniversary.increase.change.units == index_change(
          index,
          terms.index_month(at),
          terms.index_month(at + 1),
          terms.clause.rounding,
        )
    }
  }

  // What's applied is the share of that change, the margin and what was carried in, between the
  // floor and the cap.
  claim every at in 0..result.size {
    if result[at] is some(anniversary) {
      Increase { change, brought, applied, .. } = anniversary.increase
      applied.units
        == bounded(terms.clause, adjusted_change(terms.clause, change.units) + brought.units)
    }
  }

  // Each price is the last one, raised by just what was applied.
  claim every at in 0..result.size {
    if result[at] is some(anniversary) {
      anniversary.price_before == year(terms, result, at)?.price
        and is_raised(anniversary.price_before, anniversary.increase.applied, anniversary.price)
    }
  }

  // No price ever rises by more than the cap, or by less than the floor, but for half a cent.
  claim every at in 0..result.size {
    if result[at] is some(anniversary) {
      keeps_limits(terms.clause, anniversary.price_before, anniversary.price)
    }
  }

  // If what's above the cap is lost, it can't come back through the price either: none rises by
  // more than that year's adjusted change, unless the floor says so.
  claim every at in 0..result.size {
    if result[at] is some(anniversary) { keeps_lost_excess_out(terms.clause, anniversary) }
  }

  // The index is never measured backward, whatever has been typed or saved.
  claim every at in 0..result.size {
    result[at] is none or terms.index_month(at).count < terms.index_month(at + 1).count
  }

  // A price is provisional just when a figure is missing for it, or for any price before it.
  claim every at in 0..result.size {
    if result[at] is some(anniversary) {
      anniversary.is_provisional
        == any number in 0..=at + 1 { not index.has(terms.index_month(number)) }
    }
  }

  // An anniversary gets just what the one before it carried, which is nothing unless the clause
  // says so.
  claim every at in 0..result.size {
    if result[at] is some(anniversary) {
      anniversary.increase.brought == year(terms, result, at)?.carried
        and if terms.clause.excess == :lost { anniversary.increase.brought == 0 }
    }
  }

  // No percentage point is charged twice. One that's carried is charged on a higher price, though.
  claim charged(result) <= earned(result)

  var found = List<Anniversary?>()
  for number in 1..terms.years {
    invariant found.size == number - 1 and follow_on(terms, index, found)
    invariant charged(found) + (year(terms, found, found.size)?.carried.units else 0)
      <= earned(found)

    found.push(next(terms, index, found, number))
  }

  found
}

fn next(terms: Terms, index: Index, found: [Anniversary?], number: Int) -> Anniversary? {
  review(terms, index, number, try year(terms, found, number - 1))
}

// Whether these are all of a contract's anniversaries.
pub spec fn is_schedule(terms: Terms, index: Index, found: [Anniversary?]) -> Bool {
  found.size == terms.years - 1 and follow_on(terms, index, found)
}

spec fn follow_on(terms: Terms, index: Index, found: [Anniversary?]) -> Bool {
  every at in 0..found.size {
    next(terms, index, found, at + 1) returns _ and next(terms, index, found, at + 1) == found[at]
  }
}

spec fn charged(found: [Anniversary?]) -> Int { found.sum(it => it?.increase.applied.units else 0) }

spec fn earned(found: [Anniversary?]) -> Int {
  found.sum(it => (it?.increase.adjusted.units else 0) + (it?.increase.top_up.units else 0))
}

spec fn keeps_lost_excess_out(clause: Clause, anniversary: Anniversary) -> Bool {
  change = adjusted_change(clause, anniversary.increase.change.units)
  if clause.excess == :lost {
    rises_at_most(
      anniversary.price_before,
      anniversary.price,
      max(change, clause.floor?.units else change),
    )
  }
}
