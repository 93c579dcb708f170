// What the claims of `schedule` mean. None of this is part of the page.
//
// It restates rules that the code works out, such as what a price is built on, so that a slip in
// one can't change the other.
import ./amounts { Percent }
import ./anniversary { Anchor, Anniversary, Target }
import ./clause {
  Clause, adjusted_change, bounded, is_limited, is_raised, keeps_limits, rises_at_most,
}
import ./index { Index }
import ./review { index_cents, index_change, review }
import ./schedule { basis, year }
import ./terms { Terms }

// Whether these are all of a contract's anniversaries.
pub spec fn is_schedule(terms: Terms, index: Index, found: [Anniversary?]) -> Bool {
  found.size == terms.years and follow_on(terms, index, found)
}

pub spec fn follow_on(terms: Terms, index: Index, found: [Anniversary?]) -> Bool {
  every number in 0..found.size { gives_next(terms, index, found, number) }
}

// Whether an anniversary, or the lack of one, is the start, was agreed or comes from what
// it's built on. Each `returns` tells a proof that the call doesn't panic.
pub spec fn gives_next(terms: Terms, index: Index, found: [Anniversary?], number: Size) -> Bool {
  if number == 0 {
    return found[0] == Anniversary { number, route: :start, price: terms.price }
  }

  if not (terms.has_late_base() returns _) { return false }
  if terms.has_late_base() { return found[number] is none }
  if not (terms.agreed_price(number) returns _) { return false }
  if terms.agreed_price(number) is some(price) {
    return found[number] == Anniversary { number, route: :agreed, price }
  }

  if not (basis(terms, found, number) returns _) { return false }
  before = basis(terms, found, number) else return found[number] is none
  review(terms, index, number, before) returns _
    and review(terms, index, number, before) == found[number]
}

pub spec fn follows_method(
  terms: Terms,
  index: Index,
  found: [Anniversary?],
  number: Size,
) -> Bool {
  if found[number] is some(anniversary) and not terms.is_agreed(number) {
    anniversary.number == number and match terms.clause.method {
      :last_price => goes_from_last(terms, index, found, number, anniversary)
      :starting_price => goes_from_start(terms, index, found, number, anniversary)
    }
  }
}

// Whether an anniversary has the last price, raised as the clause says.
spec fn goes_from_last(
  terms: Terms,
  index: Index,
  found: [Anniversary?],
  number: Size,
  anniversary: Anniversary,
) -> Bool {
  :from_last(built_on, increase) = anniversary.route else return false
  last = year(terms, found, number - 1) else return false
  (earlier, later) = (terms.index_month(number - 1), terms.index_month(number))
  wanted = adjusted_change(terms.clause, increase.change.units) + increase.brought.units

  // It gets just what was carried over to it, which is nothing unless the clause says so.
  increase.change.units == index_change(index, earlier, later, terms.clause.rounding)
    and increase.brought == carried_from(found[number - 1])
    and (if terms.clause.excess == :lost { increase.brought == 0 })
    and increase.applied.units == bounded(terms.clause, wanted)
    and built_on == last.price
    and is_raised(last.price, increase.applied, anniversary.price)
}

// What an anniversary hands on to the next. The start and an agreed price hand on nothing.
pub spec fn carried_from(anniversary: Anniversary?) -> Percent {
  if anniversary?.route is some(:from_last(_, increase)) { increase.carried } else { 0 }
}

// Whether it has its index price, except where the floor or the cap requires another.
spec fn goes_from_start(
  terms: Terms,
  index: Index,
  found: [Anniversary?],
  number: Size,
  anniversary: Anniversary,
) -> Bool {
  :from_start(built_on, Target { anchor, index_price, .. }) = anniversary.route else return false
  (earlier, later) = (terms.index_month(anchor.number), terms.index_month(number))

  is_anchor(terms, found, number, anchor)
    and index_price.units == index_cents(index, earlier, later, anchor.price, terms.clause.share)
    and if terms.clause.builds_on_last() {
      year(terms, found, number - 1) is some(last)
        and built_on == last.price
        and is_limited(terms.clause, index_price, last.price, anniversary.price)
    } else {
      anniversary.price == index_price
    }
}

// Whether it's the latest anniversary before `number` to have been agreed or to have lost an
// excess, or else the start.
pub spec fn is_anchor(terms: Terms, found: [Anniversary?], number: Size, anchor: Anchor) -> Bool {
  0 <= anchor.number < number
    and year(terms, found, anchor.number)?.price == anchor.price
    and (anchor.number == 0 or starts_afresh(terms, found, anchor.number))
    and every since in anchor.number + 1..number { not starts_afresh(terms, found, since) }
}

spec fn starts_afresh(terms: Terms, found: [Anniversary?], number: Size) -> Bool {
  terms.is_agreed(number) or loses_excess(terms.clause, found[number])
}

spec fn loses_excess(clause: Clause, anniversary: Anniversary?) -> Bool {
  clause.excess == :lost
    and anniversary is some(Anniversary { route: :from_start(_, target), price, .. })
    and price < target.index_price
}

pub spec fn is_within_limits(terms: Terms, found: [Anniversary?], number: Size) -> Bool {
  if found[number] is some(anniversary)
      and terms.clause.builds_on_last()
      and not terms.is_agreed(number) {
    year(terms, found, number - 1) is some(last)
      and keeps_limits(terms.clause, last.price, anniversary.price)
  }
}

pub spec fn is_rightly_marked(
  terms: Terms,
  index: Index,
  found: [Anniversary?],
  number: Size,
) -> Bool {
  if found[number] is some(anniversary) {
    anniversary.is_provisional == lacks_figure(terms, index, number)
  }
}

spec fn lacks_figure(terms: Terms, index: Index, number: Int) -> Bool {
  if terms.is_agreed(number) { return false }
  if not terms.clause.builds_on_last() {
    return lacks_either(terms, index, terms.last_agreed(number), number)
  }

  any needed in 0..=number {
    not index.has(terms.index_month(needed))
      and every since in needed + 1..number { not terms.is_agreed(since) }
  }
}

spec fn lacks_either(terms: Terms, index: Index, from: Int, to: Int) -> Bool {
  not index.has(terms.index_month(from)) or not index.has(terms.index_month(to))
}

pub spec fn charged(anniversary: Anniversary?) -> Int {
  if anniversary?.route is some(:from_last(_, increase)) { increase.applied.units } else { 0 }
}

pub spec fn earned(anniversary: Anniversary?) -> Int {
  some(:from_last(_, increase)) = anniversary?.route else return 0
  increase.adjusted.units + increase.top_up.units
}

pub spec fn keeps_lost_excess_out(clause: Clause, anniversary: Anniversary) -> Bool {
  if clause.excess == :lost and anniversary.route is :from_last(built_on, increase) {
    change = adjusted_change(clause, increase.change.units)
    rises_at_most(built_on, anniversary.price, max(change, clause.floor?.units else change))
  }
}
