// The lemmas by which `schedule` proves its claims. None of this is part of the page.
import ./anniversary { Anniversary }
import ./index { Index }
import ./schedule { basis }
import ./schedule_spec {
  carried_from, charged, earned, follows_method, gives_next, is_anchor, is_rightly_marked,
  is_schedule, is_within_limits,
}
import ./terms { Terms }

pub proof fn each_follows_method(terms: Terms, index: Index, found: [Anniversary?], number: Size) {
  require is_schedule(terms, index, found), 1 <= number < found.size
  claim follows_method(terms, index, found, number)

  prove gives_next(terms, index, found, number)

  if found[number] is none or terms.is_agreed(number) { return }

  if terms.clause.method == :starting_price {
    hands_on_anchor(terms, index, found, number)
  } else {
    prove gives_next(terms, index, found, number - 1)
  }
}

pub proof fn each_is_within_limits(
  terms: Terms,
  index: Index,
  found: [Anniversary?],
  number: Size,
) {
  require 1 <= number < found.size, follows_method(terms, index, found, number)
  claim is_within_limits(terms, found, number)
}

proof fn hands_on_anchor(terms: Terms, index: Index, found: [Anniversary?], number: Size) {
  require is_schedule(terms, index, found), 1 <= number < found.size
  require terms.clause.method == :starting_price
  claim if basis(terms, found, number) is some(before) {
    is_anchor(terms, found, number, before.anchor)
  }

  if number > 1 { hands_on_anchor(terms, index, found, number - 1) }
}

pub proof fn all_are_rightly_marked(terms: Terms, index: Index, found: [Anniversary?], last: Size) {
  require is_schedule(terms, index, found), last < found.size
  claim every number in 1..=last { is_rightly_marked(terms, index, found, number) }

  if last == 0 { return }

  all_are_rightly_marked(terms, index, found, last - 1)
  next_is_rightly_marked(terms, index, found, last)
}

proof fn next_is_rightly_marked(terms: Terms, index: Index, found: [Anniversary?], number: Size) {
  require is_schedule(terms, index, found), 1 <= number < found.size
  require every earlier in 1..number { is_rightly_marked(terms, index, found, earlier) }
  claim is_rightly_marked(terms, index, found, number)

  prove gives_next(terms, index, found, number)

  if found[number] is none or terms.is_agreed(number) { return }

  if terms.clause.builds_on_last() { prove gives_next(terms, index, found, number - 1) }
}

pub proof fn nothing_is_charged_twice(
  terms: Terms,
  index: Index,
  found: [Anniversary?],
  last: Size,
) {
  require is_schedule(terms, index, found), last < found.size

  spec so_far = found[..last + 1]
  claim so_far.sum(charged) + carried_from(found[last]).units <= so_far.sum(earned)
  claim carried_from(found[last]) >= 0

  prove gives_next(terms, index, found, last)

  if last == 0 { return }

  nothing_is_charged_twice(terms, index, found, last - 1)
  prove charged(found[last]) + carried_from(found[last]).units
    <= earned(found[last]) + carried_from(found[last - 1]).units
}
