// The price at each of a contract's anniversaries.
//
// A schedule is a list that begins with the start, so each anniversary's position is its number.
import ./anniversary { Anniversary, Year }
import ./index { Index }
import ./review { review, rises_only_with_index }
import ./schedule_proofs {
  all_are_rightly_marked, each_follows_method, each_is_within_limits, nothing_is_charged_twice,
}
import ./schedule_spec {
  charged, earned, follow_on, follows_method, is_rightly_marked, is_schedule, is_within_limits,
  keeps_lost_excess_out,
}
import ./terms { Terms }

// The year that begins at anniversary `number`, or none if that has no price.
pub fn year(terms: Terms, anniversaries: [Anniversary?], number: Int) -> Year? {
  claim if anniversaries.get(number) is some(some(found)) {
    result is some(begun)
      and begun.price == found.price
      and begun.is_provisional == found.is_provisional
  } else {
    result is none
  }

  (try (try anniversaries.get(number))).year(terms.clause)
}

// What anniversary `number` is built on, or none if that has no price.
pub fn basis(terms: Terms, anniversaries: [Anniversary?], number: Int) -> Year? {
  claim if result is none and number >= 1 {
    last_built_on = if terms.clause.builds_on_last() {
      number - 1
    } else {
      terms.last_agreed(number)
    }

    year(terms, anniversaries, last_built_on) is none
  }

  claim if number >= 1
      and every earlier in 0..number { anniversaries.get(earlier) is some(some(_)) } {
    result is not none
  }

  year(terms, anniversaries, terms.footing(number).last)
}

// The anniversary that follows those before it. One that's agreed needs none of them.
fn next(terms: Terms, index: Index, earlier: [Anniversary?], number: Int) -> Anniversary? {
  if number == 0 {
    return Anniversary { number, route: :start, price: terms.price }
  }

  if terms.has_late_base() { return none }
  if terms.agreed_price(number) is some(price) {
    return Anniversary { number, route: :agreed, price }
  }

  review(terms, index, number, try basis(terms, earlier, number))
}

// The start, and every anniversary within the contract's term. One is none if `review` has no
// answer for it, or for one that it's built on.
pub fn schedule(terms: Terms, index: Index) -> List<Anniversary?> {
  claim is_schedule(terms, index, result)

  // The first year has the starting price, which is final, and hands on no excess.
  claim year(terms, result, 0) is some(first)
    and first.price == terms.price
    and first.carried == 0
    and not first.is_provisional

  // An agreed price is that year's price, and is final, whatever has become of the other years.
  claim every number in 1..result.size {
    if terms.agreed.get(terms.month_of(number)) is some(price) and not terms.has_late_base() {
      result[number] is some(anniversary)
        and anniversary.number == number
        and anniversary.is_agreed()
        and anniversary.price == price
        and not anniversary.is_provisional
    }
  }

  // Each other price is reached by the clause's method.
  claim every number in 1..result.size { follows_method(terms, index, result, number) }

  // Unless it's agreed, no price rises by more than the cap, or by less than the floor, but for
  // half a cent.
  claim every number in 1..result.size { is_within_limits(terms, result, number) }

  // If what's above the cap is lost, it can't come back through the price either: none rises by
  // more than that year's adjusted change, unless the floor says so.
  claim every number in 1..result.size {
    if result[number] is some(anniversary) { keeps_lost_excess_out(terms.clause, anniversary) }
  }

  // An agreed price settles whatever was carried over to it, so nothing is brought to the next.
  claim every number in 1..result.size {
    if terms.is_agreed(number - 1) and result[number]?.route is some(:from_last(_, increase)) {
      increase.brought == 0
    }
  }

  // From the starting price, what was lost can't come back either: a price is above the one that
  // was last agreed or lowered by the cap only if the index has risen since, or the floor says so.
  claim every number in 1..result.size {
    if result[number] is some(anniversary) { rises_only_with_index(terms.clause, anniversary) }
  }

  // The index is never measured backward, whatever has been typed or saved.
  claim every number in 1..result.size { result[number] is none or not terms.has_late_base() }

  // A price is provisional just when a figure is missing for it, or for any that it's built on.
  claim every number in 1..result.size { is_rightly_marked(terms, index, result, number) }

  // No percentage point is charged twice. One that's carried is charged on a higher price, though.
  claim result.sum(charged) <= result.sum(earned)

  var found = List<Anniversary?>()
  for number in 0..terms.years {
    invariant found.size == number and follow_on(terms, index, found)

    found.push(next(terms, index, found, number))
  }

  prove every number in 1..found.size { follows_method(terms, index, found, number) } by {
    each_follows_method(terms, index, found, number)
  }

  prove every number in 1..found.size { is_within_limits(terms, found, number) } by {
    each_is_within_limits(terms, index, found, number)
  }

  proof all_are_rightly_marked(terms, index, found, found.size - 1)
  proof nothing_is_charged_twice(terms, index, found, found.size - 1)
  found
}
