// What a change to a contract's terms does to its second reading.
import ./clause { Clause }
import ./contract { Contract }
import ./schedule { Terms }

pub type Refusal = late_base | late_second_base

// The contract to save, once `entered` has been typed over `saved`.
pub fn correct(saved: Contract, entered: Contract) -> Contract {
  claim if succeeds {
    identical(result, Contract { ..entered, other_reading: result.other_reading })
      and not result.has_late_base()
  }

  claim if succeeds {
    if saved.other_reading is some(second) {
      result.other_reading is some(new_second)
        and follows(saved.terms, second, entered.terms, new_second)
    } else {
      result.other_reading is none
    }
  }

  // It's only refused if there's no such second reading, or a base month would be too late.
  claim if fails and not entered.terms.has_late_base() {
    saved.other_reading is some(second) and every new_second: Clause {
      not follows(saved.terms, second, entered.terms, new_second)
        or Terms { ..entered.terms, clause: new_second }.has_late_base()
    }
  }

  if entered.terms.has_late_base() { fail Refusal.late_base }
  if entered.has_late_second_base() { fail Refusal.late_second_base }
  entered
}

// Whether the readings still agree on each term that they did, and the second has kept the rest.
spec fn follows(was: Terms, second: Clause, now: Terms, new_second: Clause) -> Bool {
  (first, new_first) = (was.clause, now.clause)
  is_kept(first.index_id, second.index_id, new_first.index_id, new_second.index_id)
    and is_kept(first.delay, second.delay, new_first.delay, new_second.delay)
    and is_kept(first.floor, second.floor, new_first.floor, new_second.floor)
    and is_kept(first.cap, second.cap, new_first.cap, new_second.cap)
    and is_kept(first.excess, second.excess, new_first.excess, new_second.excess)
    and is_kept(first.rounding, second.rounding, new_first.rounding, new_second.rounding)
    and is_base_kept(was, second, now, new_second)
}

spec fn is_kept<T: Equal>(first: T, second: T, new_first: T, new_second: T) -> Bool {
  if first == second { new_first == new_second } else { new_second == second }
}

// Readings also agree on the base month if one names the month that the other leaves unsaid. They
// then go on having the same one, or if that's too early to be named, they both leave it unsaid.
spec fn is_base_kept(was: Terms, second: Clause, now: Terms, new_second: Clause) -> Bool {
  if was.clause.base_month == second.base_month {
    new_second.base_month == now.clause.base_month
  } else if was.index_month(0) != Terms { ..was, clause: second }.index_month(0) {
    new_second.base_month == second.base_month
  } else if now.index_month(0).can_be_saved() {
    Terms { ..now, clause: new_second }.index_month(0) == now.index_month(0)
  } else {
    new_second.base_month == now.clause.base_month
  }
}
