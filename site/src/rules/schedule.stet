// The price at each of a contract's anniversaries.
import ./amounts { Percent, Price }
import ./clause { Clause, Increase }
import ./index { Index, Reading }
import ./level { Change }
import ./month { Month }

pub const max_years = 99

pub type Years = Int where 1 <= it <= max_years, "must be from 1 to 99"

// All that a contract's prices depend on, apart from the index. `price` is for the first year.
pub data Terms { start: Month, years: Years, price: Price, clause: Clause }

// The month of an anniversary. Number 0 is the start.
pub fn Terms.month_of(self, number: Int) -> Month { @start.plus(12 * number) }

// The month whose index figure an anniversary goes by. Number 0 has the base month.
pub fn Terms.index_month(self, number: Int) -> Month {
  claim if number >= 1 { result.count == @start.count + 12 * number - @clause.delay }

  if number == 0 and @clause.base_month is some(base_month) { return base_month }
  @month_of(number).plus(-@clause.delay)
}

// A base month that's as late as the first anniversary's figure would measure the index backward.
pub fn Terms.has_late_base(self) -> Bool { @index_month(0) >= @index_month(1) }

// What one year of a contract hands on to the next.
pub data Year { price: Price, carried: Percent, is_provisional: Bool }

// An anniversary, with its working. A reading is none if the index has no figure that early.
pub data Anniversary {
  number: Int,
  from: Reading?,
  to: Reading?,
  price_before: Price,
  increase: Increase,
  price: Price,
  is_provisional: Bool,
}

// The year that begins at anniversary `number`, given the anniversaries up to that one.
pub fn year(terms: Terms, anniversaries: [Anniversary], number: Size) -> Year {
  if number == 0 {
    return Year { price: terms.price, carried: 0, is_provisional: false }
  }

  Anniversary { price, increase, is_provisional, .. } = anniversaries[number - 1]
  Year { price, carried: increase.carried, is_provisional }
}

// Works out one anniversary from the year before it. It's none if a number is absurdly large, or if
// the base month is too late. The forms refuse such a month, but a saved book may have one.
pub fn review(terms: Terms, index: Index, number: Int, before: Year) -> Anniversary? {
  (from_month, to_month) = (terms.index_month(number - 1), terms.index_month(number))
  if from_month >= to_month { return none }

  (from, to) = (index.reading(from_month), index.reading(to_month))
  increase = terms.clause.increase(try change_between(from, to, terms.clause), before.carried)

  Anniversary {
    number,
    from,
    to,
    price_before: before.price,
    increase,
    price: try clause.raise(before.price, increase.applied),
    is_provisional: before.is_provisional or not (index.has(from_month) and index.has(to_month)),
  }
}

// With nothing to stand in for a missing figure, the index is taken not to have moved.
pub fn change_between(from: Reading?, to: Reading?, clause: Clause) -> Change? {
  (some(earlier), some(later)) = (from, to) else return 0
  level.change(earlier.level(), later.level(), clause.rounding)
}

// Every anniversary within the contract's term. The list stops short only at one that `review`
// has no answer for.
pub fn schedule(terms: Terms, index: Index) -> List<Anniversary> {
  claim is_schedule(terms, index, result)

  // The index is never measured backward, whatever has been typed or saved.
  claim every at in 0..result.size {
    terms.index_month(at).count < terms.index_month(at + 1).count
  }

  // A price is provisional just when a figure is missing for it, or for any price before it.
  claim every at, anniversary in result {
    anniversary.is_provisional
      == any number in 0..=at + 1 { not index.has(terms.index_month(number)) }
  }

  // An anniversary gets just what the one before it carried, which is nothing unless the clause
  // says so.
  claim every at, anniversary in result {
    anniversary.increase.brought == if at == 0 { 0 } else { result[at - 1].increase.carried }
  }

  claim if terms.clause.excess == :lost {
    every anniversary in result { anniversary.increase.brought == 0 }
  }

  // No increase is charged twice, so a customer never pays more than the index and the floor gave.
  claim charged(result) <= earned(result)

  var found = List<Anniversary>()
  for number in 1..terms.years {
    invariant found.size == number - 1 and follow_on(terms, index, found)
    invariant charged(found) + year(terms, found, found.size).carried.units <= earned(found)

    found.push(review(terms, index, number, year(terms, found, number - 1)) else break)
  }

  found
}

// Whether these are all of a contract's anniversaries.
pub spec fn is_schedule(terms: Terms, index: Index, found: [Anniversary]) -> Bool {
  follow_on(terms, index, found)
    and found.size < terms.years
    and (found.size == terms.years - 1 or gives_next(terms, index, found, found.size))
}

spec fn follow_on(terms: Terms, index: Index, found: [Anniversary]) -> Bool {
  every at in 0..found.size { gives_next(terms, index, found, at) }
}

// Whether what's at position `at`, or the lack of anything there, comes from the year before it.
spec fn gives_next(terms: Terms, index: Index, found: [Anniversary], at: Size) -> Bool {
  before = year(terms, found, at)
  review(terms, index, at + 1, before) returns _
    and review(terms, index, at + 1, before) == found.get(at)
}

spec fn charged(found: [Anniversary]) -> Int { found.sum(it => it.increase.applied.units) }

spec fn earned(found: [Anniversary]) -> Int {
  found.sum(it => it.increase.change.units + it.increase.top_up.units)
}
