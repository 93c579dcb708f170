// Works out one anniversary's price, on either method.
import ./amounts { Price, whole }
import ./anniversary { Anniversary, Route, Target, Year }
import ./clause { Clause, adjusted_change, bounded, is_limited, is_raised, raise }
import ./index { Index, Lookup }
import ./level { Change, Rounding }
import ./month { Month }
import ./terms { Terms }

// Works out one anniversary from the year that it's built on. It's none if a number is absurdly
// large, or if the base month is too late. The forms refuse such a month, but a saved book may have
// one.
pub fn review(terms: Terms, index: Index, number: Int, before: Year) -> Anniversary? {
  spec earlier = terms.index_month(before.anchor.number)
  spec later = terms.index_month(number)
  spec moved = index_change(index, earlier, later, terms.clause.change_rounding())
  spec cents = index_cents(index, earlier, later, before.anchor.price, terms.clause.share)

  claim if result is some(found) {
    found.number == number
      and found.from == index.look_up(earlier)
      and found.to == index.look_up(later)
      and match found.route {
        :from_last(built_on, increase) => terms.clause.method == :last_price
          and built_on == before.price
          and increase.change.units == moved
          and increase == terms.clause.increase(increase.change, before.carried)
          and is_raised(before.price, increase.applied, found.price)
        :from_start(built_on, target) => terms.clause.method == :starting_price
          and built_on == before.price
          and target.anchor == before.anchor
          and target.change.units == moved
          and target.index_price.units == cents
          and is_limited(terms.clause, target.index_price, before.price, found.price)
        :start | :agreed => false
      }
  }

  claim if result is some(found) { rises_only_with_index(terms.clause, found) }

  // There's an answer unless the change is over a million percent, or a price over a trillion.
  claim if result is none
      and not terms.has_late_base()
      and earlier.count < later.count
      and moved <= 10_000 * whole {
    if terms.clause.method == :last_price {
      wanted = adjusted_change(terms.clause, moved) + before.carried.units
      is_too_large(before.price, bounded(terms.clause, wanted))
    } else {
      cents > 100_000_000_000_000
        or (terms.clause.floor is some(floor) and is_too_large(before.price, floor.units))
    }
  }

  (from_month, to_month) = (terms.index_month(before.anchor.number), terms.index_month(number))
  if terms.has_late_base() or from_month >= to_month { return none }

  (from, to) = (index.look_up(from_month), index.look_up(to_month))
  change = try change_between(from, to, terms.clause)
  (route, price) = match terms.clause.method {
    :last_price => try from_last(terms.clause, change, before)
    :starting_price => try from_start(terms.clause, from, to, change, before)
  }

  is_provisional = before.is_provisional or not (index.has(from_month) and index.has(to_month))
  Anniversary { number, from, to, route, price, is_provisional }
}

// The last price, raised by what the clause makes of the change and of what was carried over.
fn from_last(clause: Clause, change: Change, before: Year) -> (Route, Price)? {
  increase = clause.increase(change, before.carried)
  (:from_last(before.price, increase), try raise(before.price, increase.applied))
}

// The index price, kept between the floor and the cap.
fn from_start(
  clause: Clause,
  from: Lookup?,
  to: Lookup?,
  change: Change,
  before: Year,
) -> (Route, Price)? {
  index_price = try price_between(from, to, before.anchor.price, clause)
  target = Target { anchor: before.anchor, change, index_price }
  (:from_start(before.price, target), try clause.limit(index_price, before.price))
}

// With nothing to stand in for a missing figure, the index is taken not to have moved.
pub fn change_between(from: Lookup?, to: Lookup?, clause: Clause) -> Change? {
  (some(earlier), some(later)) = (from, to) else return 0
  level.change(earlier.level(), later.level(), clause.change_rounding())
}

// The same goes for an index price.
pub fn price_between(from: Lookup?, to: Lookup?, price: Price, clause: Clause) -> Price? {
  (some(earlier), some(later)) = (from, to) else return price
  level.index_price(price, clause.share, earlier.level(), later.level())
}

// How far the index moved between two months, in a Percent's units.
pub spec fn index_change(index: Index, earlier: Month, later: Month, rounding: Rounding) -> Int {
  (some(from), some(to)) = (index.look_up(earlier), index.look_up(later)) else return 0
  level.movement(from.level(), to.level(), rounding)
}

// What a price comes to, in cents, once it has followed its share of that movement.
pub spec fn index_cents(
  index: Index,
  earlier: Month,
  later: Month,
  price: Price,
  share: Int,
) -> Int {
  (some(from), some(to)) = (index.look_up(earlier), index.look_up(later)) else return price.units
  level.followed(price, share, from.level(), to.level())
}

spec fn is_too_large(price: Price, rate: Int) -> Bool {
  price.units * (whole + rate) > 100_000_000_000_000 * whole
}

pub spec fn rises_only_with_index(clause: Clause, anniversary: Anniversary) -> Bool {
  Anniversary { from, to, route, price, .. } = anniversary
  if route is :from_start(built_on, target) and price > target.anchor.price {
    (from is some(earlier) and to is some(later) and level.is_rise(earlier.level(), later.level()))
      or (clause.floor is some(floor) and is_raised(built_on, floor, price))
  }
}
