// What a change to a contract's terms does to its second reading.
import ./clause { Clause, Delay, allows_excess, allows_margin, is_in_order }
import ./contract { Contract }
import ./month { Month }
import ./terms { Terms }

pub type Refusal =
  | late_base
  | late_second_base
  | second_floor_above_cap
  | second_margin
  | second_one_year_carry
  | stranded_price(Month)

// The contract to save, once `entered` has been typed over `saved`. It keeps the side that we act
// for.
pub fn correct(saved: Contract, entered: Contract) -> Contract {
  claim if succeeds {
    identical(result, Contract {
      ..entered,
      other_reading: result.other_reading,
      client: saved.client,
    }) and not result.has_late_base()
  }

  claim if succeeds {
    if saved.other_reading is some(second) {
      result.other_reading is some(new_second)
        and follows(saved.terms, second, entered.terms, new_second)
    } else {
      result.other_reading is none
    }
  }

  claim if succeeds {
    every month, _ in result.terms.agreed { result.terms.is_anniversary(month) }
  }

  // It's only refused if there's no such second reading, a base month would be too late, or an
  // agreed price would be on no anniversary.
  claim if fails and not entered.terms.has_late_base() and entered.terms.stranded() is none {
    saved.other_reading is some(second) and every new_second: Clause {
      not follows(saved.terms, second, entered.terms, new_second)
        or Terms { ..entered.terms, clause: new_second }.has_late_base()
    }
  }

  if entered.terms.has_late_base() { fail Refusal.late_base }
  if entered.terms.stranded() is some(month) { fail Refusal.stranded_price(month) }

  var corrected = Contract { ..entered, other_reading: none, client: saved.client }
  second = saved.other_reading else return corrected
  corrected.other_reading = follow(saved.terms, second, entered.terms)
  if corrected.has_late_second_base() { fail Refusal.late_second_base }
  corrected
}

// The second reading, once the terms that were `was` have become `now`.
fn follow(was: Terms, second: Clause, now: Terms) -> Clause {
  (first, new_first) = (was.clause, now.clause)
  floor = follow_term(first.floor, second.floor, new_first.floor)
  cap = follow_term(first.cap, second.cap, new_first.cap)
  if not is_in_order(floor, cap) { fail Refusal.second_floor_above_cap }

  method = follow_term(first.method, second.method, new_first.method)
  margin = follow_term(first.margin, second.margin, new_first.margin)
  excess = follow_term(first.excess, second.excess, new_first.excess)
  if not allows_margin(method, margin) { fail Refusal.second_margin }
  if not allows_excess(method, cap, excess) { fail Refusal.second_one_year_carry }

  delay = follow_term(first.delay, second.delay, new_first.delay)
  Clause {
    index_id: follow_term(first.index_id, second.index_id, new_first.index_id),
    base_month: follow_base(was, second, now, delay),
    delay,
    floor,
    cap,
    excess,
    rounding: follow_term(first.rounding, second.rounding, new_first.rounding),
    method,
    share: follow_term(first.share, second.share, new_first.share),
    margin,
  }
}

fn follow_term<T: Equal + Copy>(first: T, second: T, new_first: T) -> T {
  if first == second { new_first } else { second }
}

// `delay` is the second reading's new one.
fn follow_base(was: Terms, second: Clause, now: Terms, delay: Delay) -> Month? {
  if was.clause.base_month == second.base_month { return now.clause.base_month }
  if was.index_month(0) != Terms { ..was, clause: second }.index_month(0) {
    return second.base_month
  }

  shared = now.index_month(0)
  if not shared.can_be_saved() { return now.clause.base_month }
  if second.base_month is none and now.start.plus(-delay) == shared { none } else { shared }
}

// Whether the readings still agree on each term that they did, and the second has kept the rest.
spec fn follows(was: Terms, second: Clause, now: Terms, new_second: Clause) -> Bool {
  (first, new_first) = (was.clause, now.clause)
  is_kept(first.index_id, second.index_id, new_first.index_id, new_second.index_id)
    and is_kept(first.delay, second.delay, new_first.delay, new_second.delay)
    and is_kept(first.floor, second.floor, new_first.floor, new_second.floor)
    and is_kept(first.cap, second.cap, new_first.cap, new_second.cap)
    and is_kept(first.excess, second.excess, new_first.excess, new_second.excess)
    and is_kept(first.rounding, second.rounding, new_first.rounding, new_second.rounding)
    and is_kept(first.method, second.method, new_first.method, new_second.method)
    and is_kept(first.share, second.share, new_first.share, new_second.share)
    and is_kept(first.margin, second.margin, new_first.margin, new_second.margin)
    and is_base_kept(was, second, now, new_second)
}

spec fn is_kept<T: Equal>(first: T, second: T, new_first: T, new_second: T) -> Bool {
  if first == second { new_first == new_second } else { new_second == second }
}

// Readings also agree on the base month if one names the month that the other leaves unsaid. They
// then go on having the same one, or if that's too early to be named, they both leave it unsaid.
spec fn is_base_kept(was: Terms, second: Clause, now: Terms, new_second: Clause) -> Bool {
  if was.clause.base_month == second.base_month {
    new_second.base_month == now.clause.base_month
  } else if was.index_month(0) != Terms { ..was, clause: second }.index_month(0) {
    new_second.base_month == second.base_month
  } else if now.index_month(0).can_be_saved() {
    Terms { ..now, clause: new_second }.index_month(0) == now.index_month(0)
  } else {
    new_second.base_month == now.clause.base_month
  }
}
