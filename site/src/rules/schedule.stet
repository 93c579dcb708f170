// The price at each of a contract's anniversaries.
import ./amounts { Percent, Price, whole }
import ./clause {
  Clause, Increase, adjusted_change, bounded, is_limited, is_raised, keeps_limits, rises_at_most,
}
import ./index { Index, Lookup }
import ./level { Change, Rounding }
import ./month { Month }
import ./terms { Terms }

// A price that the index moves from, with the number of the anniversary whose figure goes with it.
pub data Anchor { number: Int, price: Price }

// What one year of a contract hands on to the next.
pub data Year { price: Price, carried: Percent, anchor: Anchor, is_provisional: Bool }

// Where the index would take a price, but for the floor and the cap. `change` is only for show.
pub data Target { anchor: Anchor, change: Change, index_price: Price }

// How a price was reached: on one of the methods, or by agreement.
pub type Route = from_last(Increase) | from_start(Target) | agreed

// An anniversary, with its working. A lookup is none if the index has no figure that early.
// `price_before` is that of the year that it's built on.
pub data Anniversary {
  number: Int,
  from: Lookup?,
  to: Lookup?,
  price_before: Price,
  route: Route,
  price: Price,
  is_provisional: Bool,
}

// An agreed price reads no figure, and is built on nothing but itself.
fn Anniversary.agreed(number: Int, price: Price) -> Anniversary {
  Anniversary {
    number,
    from: none,
    to: none,
    price_before: price,
    route: :agreed,
    price,
    is_provisional: false,
  }
}

pub fn Anniversary.is_agreed(self) -> Bool { @route is :agreed }

// Whether its two figures are on different sides of the link that leads to a base.
pub fn Anniversary.crosses_link(self, base: Size) -> Bool {
  (some(from), some(to)) = (@from, @to) else return false
  min(from.base, to.base) < base <= max(from.base, to.base)
}

// The year that begins at anniversary `number`, or none if that has no price.
pub fn year(terms: Terms, anniversaries: [Anniversary?], number: Int) -> Year? {
  claim if number == 0 {
    result is some(first)
      and first.price == terms.price
      and first.carried == 0
      and not first.is_provisional
  } else if anniversaries.get(number - 1) is some(some(found)) {
    result is some(begun)
      and begun.price == found.price
      and begun.is_provisional == found.is_provisional
  } else {
    result is none
  }

  if number == 0 {
    anchor = Anchor { number, price: terms.price }
    return Year { price: terms.price, carried: 0, anchor, is_provisional: false }
  }

  Anniversary { price, route, is_provisional, .. } = try (try anniversaries.get(number - 1))
  own = Anchor { number, price }
  match route {
    :from_last(increase) => Year { price, carried: increase.carried, anchor: own, is_provisional }
    :from_start(target) => {
      // To start afresh from a price that the cap has lowered is what loses the excess.
      is_lost = terms.clause.excess == :lost and price < target.index_price
      Year { price, carried: 0, anchor: if is_lost { own } else { target.anchor }, is_provisional }
    }
    :agreed => Year { price, carried: 0, anchor: own, is_provisional }
  }
}

// What anniversary `number` is built on, or none if that has no price.
pub fn basis(terms: Terms, anniversaries: [Anniversary?], number: Int) -> Year? {
  claim if result is none and number >= 1 {
    last_built_on = if terms.clause.builds_on_last() {
      number - 1
    } else {
      terms.last_agreed(number)
    }

    year(terms, anniversaries, last_built_on) is none
  }

  claim if number >= 1
      and every earlier in 1..number { anniversaries.get(earlier - 1) is some(some(_)) } {
    result is not none
  }

  year(terms, anniversaries, terms.footing(number).last)
}

// Works out one anniversary from the year that it's built on. It's none if a number is absurdly
// large, or if the base month is too late. The forms refuse such a month, but a saved book may have
// one.
pub fn review(terms: Terms, index: Index, number: Int, before: Year) -> Anniversary? {
  spec earlier = terms.index_month(before.anchor.number)
  spec later = terms.index_month(number)
  spec moved = index_change(index, earlier, later, terms.clause.change_rounding())
  spec cents = index_cents(index, earlier, later, before.anchor.price, terms.clause.share)

  claim if result is some(found) {
    found.number == number
      and found.from == index.look_up(earlier)
      and found.to == index.look_up(later)
      and found.price_before == before.price
      and match found.route {
        :from_last(increase) => terms.clause.method == :last_price
          and increase.change.units == moved
          and increase == terms.clause.increase(increase.change, before.carried)
          and is_raised(before.price, increase.applied, found.price)
        :from_start(target) => terms.clause.method == :starting_price
          and target.anchor == before.anchor
          and target.change.units == moved
          and target.index_price.units == cents
          and is_limited(terms.clause, target.index_price, before.price, found.price)
        :agreed => false
      }
  }

  claim if result is some(found) { rises_only_with_index(terms.clause, found) }

  // There's an answer unless the change is over a million percent, or a price over a trillion.
  claim if result is none
      and not terms.has_late_base()
      and earlier.count < later.count
      and moved <= 10_000 * whole {
    if terms.clause.method == :last_price {
      wanted = adjusted_change(terms.clause, moved) + before.carried.units
      is_too_large(before.price, bounded(terms.clause, wanted))
    } else {
      cents > 100_000_000_000_000
        or (terms.clause.floor is some(floor) and is_too_large(before.price, floor.units))
    }
  }

  (from_month, to_month) = (terms.index_month(before.anchor.number), terms.index_month(number))
  if terms.has_late_base() or from_month >= to_month { return none }

  (from, to) = (index.look_up(from_month), index.look_up(to_month))
  change = try change_between(from, to, terms.clause)
  (route, price): (Route, Price) = match terms.clause.method {
    :last_price => {
      increase = terms.clause.increase(change, before.carried)
      (:from_last(increase), try clause.raise(before.price, increase.applied))
    }
    :starting_price => {
      index_price = try price_between(from, to, before.anchor.price, terms.clause)
      target = Target { anchor: before.anchor, change, index_price }
      (:from_start(target), try terms.clause.limit(index_price, before.price))
    }
  }

  Anniversary {
    number,
    from,
    to,
    price_before: before.price,
    route,
    price,
    is_provisional: before.is_provisional or not (index.has(from_month) and index.has(to_month)),
  }
}

spec fn is_too_large(price: Price, rate: Int) -> Bool {
  price.units * (whole + rate) > 100_000_000_000_000 * whole
}

// With nothing to stand in for a missing figure, the index is taken not to have moved.
pub fn change_between(from: Lookup?, to: Lookup?, clause: Clause) -> Change? {
  (some(earlier), some(later)) = (from, to) else return 0
  level.change(earlier.level(), later.level(), clause.change_rounding())
}

// The same goes for an index price.
pub fn price_between(from: Lookup?, to: Lookup?, price: Price, clause: Clause) -> Price? {
  (some(earlier), some(later)) = (from, to) else return price
  level.index_price(price, clause.share, earlier.level(), later.level())
}

// How far the index moved between two months, in a Percent's units.
pub spec fn index_change(index: Index, earlier: Month, later: Month, rounding: Rounding) -> Int {
  (some(from), some(to)) = (index.look_up(earlier), index.look_up(later)) else return 0
  level.movement(from.level(), to.level(), rounding)
}

// What a price comes to, in cents, once it has followed its share of that movement.
pub spec fn index_cents(
  index: Index,
  earlier: Month,
  later: Month,
  price: Price,
  share: Int,
) -> Int {
  (some(from), some(to)) = (index.look_up(earlier), index.look_up(later)) else return price.units
  level.followed(price, share, from.level(), to.level())
}

// The anniversary that follows those before it. One that's agreed needs none of them.
fn next(terms: Terms, index: Index, earlier: [Anniversary?], number: Int) -> Anniversary? {
  if terms.has_late_base() { return none }
  if terms.agreed_price(number) is some(price) { return Anniversary.agreed(number, price) }
  review(terms, index, number, try basis(terms, earlier, number))
}

// Every anniversary within the contract's term. One is none if `review` has no answer for it, or
// for one that it's built on.
pub fn schedule(terms: Terms, index: Index) -> List<Anniversary?> {
  claim is_schedule(terms, index, result)

  // An agreed price is that year's price, and is final, whatever has become of the other years.
  claim every at in 0..result.size {
    if terms.agreed.get(terms.month_of(at + 1)) is some(price) and not terms.has_late_base() {
      result[at] is some(anniversary)
        and anniversary.number == at + 1
        and anniversary.is_agreed()
        and anniversary.price == price
        and not anniversary.is_provisional
    }
  }

  // Each other price is reached by the clause's method.
  claim every at in 0..result.size { follows_method(terms, index, result, at) }

  // Unless it's agreed, no price rises by more than the cap, or by less than the floor, but for
  // half a cent.
  claim every at in 0..result.size { is_within_limits(terms, result, at) }

  // If what's above the cap is lost, it can't come back through the price either: none rises by
  // more than that year's adjusted change, unless the floor says so.
  claim every at in 0..result.size {
    if result[at] is some(anniversary) { keeps_lost_excess_out(terms.clause, anniversary) }
  }

  // An agreed price settles whatever was carried over to it, so nothing is brought to the next.
  claim every at in 0..result.size {
    if terms.is_agreed(at) and result[at]?.route is some(:from_last(increase)) {
      increase.brought == 0
    }
  }

  // From the starting price, what was lost can't come back either: a price is above the one that
  // was last agreed or lowered by the cap only if the index has risen since, or the floor says so.
  claim every at in 0..result.size {
    if result[at] is some(anniversary) { rises_only_with_index(terms.clause, anniversary) }
  }

  // The index is never measured backward, whatever has been typed or saved.
  claim every at in 0..result.size { result[at] is none or not terms.has_late_base() }

  // A price is provisional just when a figure is missing for it, or for any that it's built on.
  claim every at in 0..result.size { is_rightly_marked(terms, index, result, at) }

  // No percentage point is charged twice. One that's carried is charged on a higher price, though.
  claim result.sum(charged) <= result.sum(earned)

  var found = List<Anniversary?>()
  for number in 1..terms.years {
    invariant found.size == number - 1 and follow_on(terms, index, found)

    found.push(next(terms, index, found, number))
  }

  prove every at in 0..found.size { follows_method(terms, index, found, at) } by {
    each_follows_method(terms, index, found, at)
  }

  prove every at in 0..found.size { is_within_limits(terms, found, at) } by {
    each_is_within_limits(terms, index, found, at)
  }

  proof all_are_rightly_marked(terms, index, found, found.size)
  proof nothing_is_charged_twice(terms, index, found, found.size)
  found
}

proof fn each_follows_method(terms: Terms, index: Index, found: [Anniversary?], at: Size) {
  require is_schedule(terms, index, found), at < found.size
  claim follows_method(terms, index, found, at)

  prove gives_next(terms, index, found, at)

  if found[at] is none or terms.is_agreed(at + 1) { return }

  if terms.clause.method == :starting_price {
    hands_on_anchor(terms, index, found, at)
  } else if at > 0 {
    prove gives_next(terms, index, found, at - 1)
  }
}

proof fn each_is_within_limits(terms: Terms, index: Index, found: [Anniversary?], at: Size) {
  require at < found.size, follows_method(terms, index, found, at)
  claim is_within_limits(terms, found, at)
}

proof fn hands_on_anchor(terms: Terms, index: Index, found: [Anniversary?], at: Size) {
  require is_schedule(terms, index, found), at < found.size, terms.clause.method == :starting_price
  claim if basis(terms, found, at + 1) is some(before) {
    is_anchor(terms, found, at, before.anchor)
  }

  if at > 0 { hands_on_anchor(terms, index, found, at - 1) }
}

proof fn all_are_rightly_marked(terms: Terms, index: Index, found: [Anniversary?], count: Size) {
  require is_schedule(terms, index, found), count <= found.size
  claim every at in 0..count { is_rightly_marked(terms, index, found, at) }

  if count == 0 { return }

  all_are_rightly_marked(terms, index, found, count - 1)
  next_is_rightly_marked(terms, index, found, count - 1)
}

proof fn next_is_rightly_marked(terms: Terms, index: Index, found: [Anniversary?], at: Size) {
  require is_schedule(terms, index, found), at < found.size
  require every earlier in 0..at { is_rightly_marked(terms, index, found, earlier) }
  claim is_rightly_marked(terms, index, found, at)

  prove gives_next(terms, index, found, at)

  if found[at] is none or terms.is_agreed(at + 1) { return }

  if terms.clause.builds_on_last() and at > 0 { prove gives_next(terms, index, found, at - 1) }
}

proof fn nothing_is_charged_twice(terms: Terms, index: Index, found: [Anniversary?], count: Size) {
  require is_schedule(terms, index, found), count <= found.size
  claim found[..count].sum(charged) + carried_to(found, count).units <= found[..count].sum(earned)
  claim carried_to(found, count) >= 0

  if count == 0 { return }

  at = count - 1
  nothing_is_charged_twice(terms, index, found, at)
  prove gives_next(terms, index, found, at)
  prove charged(found[at]) + carried_to(found, count).units
    <= earned(found[at]) + carried_to(found, at).units
}

// Whether these are all of a contract's anniversaries.
pub spec fn is_schedule(terms: Terms, index: Index, found: [Anniversary?]) -> Bool {
  found.size == terms.years - 1 and follow_on(terms, index, found)
}

spec fn follow_on(terms: Terms, index: Index, found: [Anniversary?]) -> Bool {
  every at in 0..found.size { gives_next(terms, index, found, at) }
}

// Whether what's at position `at`, or the lack of anything there, was agreed or comes from what
// it's built on. Each `returns` tells a proof that the call doesn't panic.
spec fn gives_next(terms: Terms, index: Index, found: [Anniversary?], at: Size) -> Bool {
  if not (terms.has_late_base() returns _) { return false }
  if terms.has_late_base() { return found[at] is none }
  if not (terms.agreed_price(at + 1) returns _) { return false }
  if terms.agreed_price(at + 1) is some(price) {
    return found[at] == Anniversary.agreed(at + 1, price)
  }

  if not (basis(terms, found, at + 1) returns _) { return false }
  before = basis(terms, found, at + 1) else return found[at] is none
  review(terms, index, at + 1, before) returns _
    and review(terms, index, at + 1, before) == found[at]
}

spec fn follows_method(terms: Terms, index: Index, found: [Anniversary?], at: Size) -> Bool {
  if found[at] is some(anniversary) and not terms.is_agreed(at + 1) {
    anniversary.number == at + 1 and match terms.clause.method {
      :last_price => goes_from_last(terms, index, found, at, anniversary)
      :starting_price => goes_from_start(terms, index, found, at, anniversary)
    }
  }
}

// Whether the anniversary at position `at` has the last price, raised as the clause says.
spec fn goes_from_last(
  terms: Terms,
  index: Index,
  found: [Anniversary?],
  at: Size,
  anniversary: Anniversary,
) -> Bool {
  :from_last(increase) = anniversary.route else return false
  last = year(terms, found, at) else return false
  (earlier, later) = (terms.index_month(at), terms.index_month(at + 1))
  wanted = adjusted_change(terms.clause, increase.change.units) + increase.brought.units

  // It gets just what was carried over to it, which is nothing unless the clause says so.
  increase.change.units == index_change(index, earlier, later, terms.clause.rounding)
    and increase.brought == carried_to(found, at)
    and (if terms.clause.excess == :lost { increase.brought == 0 })
    and increase.applied.units == bounded(terms.clause, wanted)
    and anniversary.price_before == last.price
    and is_raised(last.price, increase.applied, anniversary.price)
}

// What reaches the anniversary at position `at`. An agreed price hands on nothing.
spec fn carried_to(found: [Anniversary?], at: Size) -> Percent {
  some(some(before)) = found.get(at - 1) else return 0
  if before.route is :from_last(increase) { increase.carried } else { 0 }
}

// Whether it has its index price, except where the floor or the cap requires another.
spec fn goes_from_start(
  terms: Terms,
  index: Index,
  found: [Anniversary?],
  at: Size,
  anniversary: Anniversary,
) -> Bool {
  :from_start(Target { anchor, index_price, .. }) = anniversary.route else return false
  (earlier, later) = (terms.index_month(anchor.number), terms.index_month(at + 1))

  is_anchor(terms, found, at, anchor)
    and index_price.units == index_cents(index, earlier, later, anchor.price, terms.clause.share)
    and if terms.clause.builds_on_last() {
      year(terms, found, at) is some(last)
        and anniversary.price_before == last.price
        and is_limited(terms.clause, index_price, last.price, anniversary.price)
    } else {
      anniversary.price == index_price
    }
}

// Whether it's the latest of the first `count` anniversaries to have been agreed or to have lost an
// excess, or else the start.
spec fn is_anchor(terms: Terms, found: [Anniversary?], count: Size, anchor: Anchor) -> Bool {
  0 <= anchor.number <= count
    and year(terms, found, anchor.number)?.price == anchor.price
    and (anchor.number == 0 or starts_afresh(terms, found, anchor.number - 1))
    and every since in anchor.number..count { not starts_afresh(terms, found, since) }
}

spec fn starts_afresh(terms: Terms, found: [Anniversary?], at: Size) -> Bool {
  terms.is_agreed(at + 1) or loses_excess(terms.clause, found[at])
}

spec fn loses_excess(clause: Clause, anniversary: Anniversary?) -> Bool {
  clause.excess == :lost
    and anniversary is some(Anniversary { route: :from_start(target), price, .. })
    and price < target.index_price
}

spec fn is_within_limits(terms: Terms, found: [Anniversary?], at: Size) -> Bool {
  if found[at] is some(anniversary)
      and terms.clause.builds_on_last()
      and not terms.is_agreed(at + 1) {
    year(terms, found, at) is some(last)
      and keeps_limits(terms.clause, last.price, anniversary.price)
  }
}

spec fn is_rightly_marked(terms: Terms, index: Index, found: [Anniversary?], at: Size) -> Bool {
  if found[at] is some(anniversary) {
    anniversary.is_provisional == lacks_figure(terms, index, at + 1)
  }
}

spec fn lacks_figure(terms: Terms, index: Index, number: Int) -> Bool {
  if terms.is_agreed(number) { return false }
  if not terms.clause.builds_on_last() {
    return lacks_either(terms, index, terms.last_agreed(number), number)
  }

  any needed in 0..=number {
    not index.has(terms.index_month(needed))
      and every since in needed + 1..number { not terms.is_agreed(since) }
  }
}

spec fn lacks_either(terms: Terms, index: Index, from: Int, to: Int) -> Bool {
  not index.has(terms.index_month(from)) or not index.has(terms.index_month(to))
}

spec fn charged(anniversary: Anniversary?) -> Int {
  if anniversary?.route is some(:from_last(increase)) { increase.applied.units } else { 0 }
}

spec fn earned(anniversary: Anniversary?) -> Int {
  some(:from_last(increase)) = anniversary?.route else return 0
  increase.adjusted.units + increase.top_up.units
}

spec fn keeps_lost_excess_out(clause: Clause, anniversary: Anniversary) -> Bool {
  if clause.excess == :lost and anniversary.route is :from_last(increase) {
    change = adjusted_change(clause, increase.change.units)
    rises_at_most(
      anniversary.price_before,
      anniversary.price,
      max(change, clause.floor?.units else change),
    )
  }
}

spec fn rises_only_with_index(clause: Clause, anniversary: Anniversary) -> Bool {
  Anniversary { from, to, price_before, route, price, .. } = anniversary
  if route is :from_start(target) and price > target.anchor.price {
    (from is some(earlier) and to is some(later) and level.is_rise(earlier.level(), later.level()))
      or (clause.floor is some(floor) and is_raised(price_before, floor, price))
  }
}
