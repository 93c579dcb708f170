// What the claims of `schedule` mean. None of this is part of the page.
//
// It restates rules that the code works out, such as what a price is built on, so that a slip in
// one can't change the other.
import ./amounts { Percent }
import ./anniversary { Anchor, Anniversary, Target }
import ./clause {
  Clause, adjusted_change, bounded, is_limited, is_raised, keeps_limits, rises_at_most,
}
import ./index { Index }
import ./review { index_cents, index_change, review }
import ./schedule { basis, year }
import ./terms { Terms }

// Whether these are all of a contract's anniversaries.
pub spec fn is_schedule(terms: Terms, index: Index, found: [Anniversary?]) -> Bool {
  found.size == terms.years - 1 and follow_on(terms, index, found)
}

pub spec fn follow_on(terms: Terms, index: Index, found: [Anniversary?]) -> Bool {
  every at in 0..found.size { gives_next(terms, index, found, at) }
}

// Whether what's at position `at`, or the lack of anything there, was agreed or comes from what
// it's built on. Each `returns` tells a proof that the call doesn't panic.
pub spec fn gives_next(terms: Terms, index: Index, found: [Anniversary?], at: Size) -> Bool {
  if not (terms.has_late_base() returns _) { return false }
  if terms.has_late_base() { return found[at] is none }
  if not (terms.agreed_price(at + 1) returns _) { return false }
  if terms.agreed_price(at + 1) is some(price) {
    return found[at] == Anniversary.agreed(at + 1, price)
  }

  if not (basis(terms, found, at + 1) returns _) { return false }
  before = basis(terms, found, at + 1) else return found[at] is none
  review(terms, index, at + 1, before) returns _
    and review(terms, index, at + 1, before) == found[at]
}

pub spec fn follows_method(terms: Terms, index: Index, found: [Anniversary?], at: Size) -> Bool {
  if found[at] is some(anniversary) and not terms.is_agreed(at + 1) {
    anniversary.number == at + 1 and match terms.clause.method {
      :last_price => goes_from_last(terms, index, found, at, anniversary)
      :starting_price => goes_from_start(terms, index, found, at, anniversary)
    }
  }
}

// Whether the anniversary at position `at` has the last price, raised as the clause says.
spec fn goes_from_last(
  terms: Terms,
  index: Index,
  found: [Anniversary?],
  at: Size,
  anniversary: Anniversary,
) -> Bool {
  :from_last(increase) = anniversary.route else return false
  last = year(terms, found, at) else return false
  (earlier, later) = (terms.index_month(at), terms.index_month(at + 1))
  wanted = adjusted_change(terms.clause, increase.change.units) + increase.brought.units

  // It gets just what was carried over to it, which is nothing unless the clause says so.
  increase.change.units == index_change(index, earlier, later, terms.clause.rounding)
    and increase.brought == carried_to(found, at)
    and (if terms.clause.excess == :lost { increase.brought == 0 })
    and increase.applied.units == bounded(terms.clause, wanted)
    and anniversary.price_before == last.price
    and is_raised(last.price, increase.applied, anniversary.price)
}

// What reaches the anniversary at position `at`. An agreed price hands on nothing.
pub spec fn carried_to(found: [Anniversary?], at: Size) -> Percent {
  some(some(before)) = found.get(at - 1) else return 0
  if before.route is :from_last(increase) { increase.carried } else { 0 }
}

// Whether it has its index price, except where the floor or the cap requires another.
spec fn goes_from_start(
  terms: Terms,
  index: Index,
  found: [Anniversary?],
  at: Size,
  anniversary: Anniversary,
) -> Bool {
  :from_start(Target { anchor, index_price, .. }) = anniversary.route else return false
  (earlier, later) = (terms.index_month(anchor.number), terms.index_month(at + 1))

  is_anchor(terms, found, at, anchor)
    and index_price.units == index_cents(index, earlier, later, anchor.price, terms.clause.share)
    and if terms.clause.builds_on_last() {
      year(terms, found, at) is some(last)
        and anniversary.price_before == last.price
        and is_limited(terms.clause, index_price, last.price, anniversary.price)
    } else {
      anniversary.price == index_price
    }
}

// Whether it's the latest of the first `count` anniversaries to have been agreed or to have lost an
// excess, or else the start.
pub spec fn is_anchor(terms: Terms, found: [Anniversary?], count: Size, anchor: Anchor) -> Bool {
  0 <= anchor.number <= count
    and year(terms, found, anchor.number)?.price == anchor.price
    and (anchor.number == 0 or starts_afresh(terms, found, anchor.number - 1))
    and every since in anchor.number..count { not starts_afresh(terms, found, since) }
}

spec fn starts_afresh(terms: Terms, found: [Anniversary?], at: Size) -> Bool {
  terms.is_agreed(at + 1) or loses_excess(terms.clause, found[at])
}

spec fn loses_excess(clause: Clause, anniversary: Anniversary?) -> Bool {
  clause.excess == :lost
    and anniversary is some(Anniversary { route: :from_start(target), price, .. })
    and price < target.index_price
}

pub spec fn is_within_limits(terms: Terms, found: [Anniversary?], at: Size) -> Bool {
  if found[at] is some(anniversary)
      and terms.clause.builds_on_last()
      and not terms.is_agreed(at + 1) {
    year(terms, found, at) is some(last)
      and keeps_limits(terms.clause, last.price, anniversary.price)
  }
}

pub spec fn is_rightly_marked(terms: Terms, index: Index, found: [Anniversary?], at: Size) -> Bool {
  if found[at] is some(anniversary) {
    anniversary.is_provisional == lacks_figure(terms, index, at + 1)
  }
}

spec fn lacks_figure(terms: Terms, index: Index, number: Int) -> Bool {
  if terms.is_agreed(number) { return false }
  if not terms.clause.builds_on_last() {
    return lacks_either(terms, index, terms.last_agreed(number), number)
  }

  any needed in 0..=number {
    not index.has(terms.index_month(needed))
      and every since in needed + 1..number { not terms.is_agreed(since) }
  }
}

spec fn lacks_either(terms: Terms, index: Index, from: Int, to: Int) -> Bool {
  not index.has(terms.index_month(from)) or not index.has(terms.index_month(to))
}

pub spec fn charged(anniversary: Anniversary?) -> Int {
  if anniversary?.route is some(:from_last(increase)) { increase.applied.units } else { 0 }
}

pub spec fn earned(anniversary: Anniversary?) -> Int {
  some(:from_last(increase)) = anniversary?.route else return 0
  increase.adjusted.units + increase.top_up.units
}

pub spec fn keeps_lost_excess_out(clause: Clause, anniversary: Anniversary) -> Bool {
  if clause.excess == :lost and anniversary.route is :from_last(increase) {
    change = adjusted_change(clause, increase.change.units)
    rises_at_most(
      anniversary.price_before,
      anniversary.price,
      max(change, clause.floor?.units else change),
    )
  }
}
