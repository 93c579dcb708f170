// The lemmas by which `schedule` proves its claims. None of this is part of the page.
import ./anniversary { Anniversary }
import ./index { Index }
import ./schedule { basis }
import ./schedule_spec {
  carried_to, charged, earned, follows_method, gives_next, is_anchor, is_rightly_marked,
  is_schedule, is_within_limits,
}
import ./terms { Terms }

pub proof fn each_follows_method(terms: Terms, index: Index, found: [Anniversary?], at: Size) {
  require is_schedule(terms, index, found), at < found.size
  claim follows_method(terms, index, found, at)

  prove gives_next(terms, index, found, at)

  if found[at] is none or terms.is_agreed(at + 1) { return }

  if terms.clause.method == :starting_price {
    hands_on_anchor(terms, index, found, at)
  } else if at > 0 {
    prove gives_next(terms, index, found, at - 1)
  }
}

pub proof fn each_is_within_limits(terms: Terms, index: Index, found: [Anniversary?], at: Size) {
  require at < found.size, follows_method(terms, index, found, at)
  claim is_within_limits(terms, found, at)
}

proof fn hands_on_anchor(terms: Terms, index: Index, found: [Anniversary?], at: Size) {
  require is_schedule(terms, index, found), at < found.size, terms.clause.method == :starting_price
  claim if basis(terms, found, at + 1) is some(before) {
    is_anchor(terms, found, at, before.anchor)
  }

  if at > 0 { hands_on_anchor(terms, index, found, at - 1) }
}

pub proof fn all_are_rightly_marked(
  terms: Terms,
  index: Index,
  found: [Anniversary?],
  count: Size,
) {
  require is_schedule(terms, index, found), count <= found.size
  claim every at in 0..count { is_rightly_marked(terms, index, found, at) }

  if count == 0 { return }

  all_are_rightly_marked(terms, index, found, count - 1)
  next_is_rightly_marked(terms, index, found, count - 1)
}

proof fn next_is_rightly_marked(terms: Terms, index: Index, found: [Anniversary?], at: Size) {
  require is_schedule(terms, index, found), at < found.size
  require every earlier in 0..at { is_rightly_marked(terms, index, found, earlier) }
  claim is_rightly_marked(terms, index, found, at)

  prove gives_next(terms, index, found, at)

  if found[at] is none or terms.is_agreed(at + 1) { return }

  if terms.clause.builds_on_last() and at > 0 { prove gives_next(terms, index, found, at - 1) }
}

pub proof fn nothing_is_charged_twice(
  terms: Terms,
  index: Index,
  found: [Anniversary?],
  count: Size,
) {
  require is_schedule(terms, index, found), count <= found.size
  claim found[..count].sum(charged) + carried_to(found, count).units <= found[..count].sum(earned)
  claim carried_to(found, count) >= 0

  if count == 0 { return }

  at = count - 1
  nothing_is_charged_twice(terms, index, found, at)
  prove gives_next(terms, index, found, at)
  prove charged(found[at]) + carried_to(found, count).units
    <= earned(found[at]) + carried_to(found, at).units
}
