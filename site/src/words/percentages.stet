// The percentages that are shown beside a price. No price is worked out from these.
import ../rules/amounts { Money, Percent, Price }
import ../rules/anniversary { Anniversary, Target }
import ../rules/book { Audit, Status }
import ../rules/clause { Increase }

// Why a price isn't just what the index gave.
pub type Cause = floor | cap | carry

// From the starting price, all but `index` are percentages of the last price, and may be none. An
// agreed price has no `index` or `applied`, and the start has none at all.
pub data Percentages {
  index: Percent?,
  applied: Percent?,
  carried: Percent?,
  lost: Percent?,
  cause: Cause?,
}

pub fn percentages(audit: Audit, anniversary: Anniversary) -> Percentages {
  match anniversary.route {
    :start => Percentages { index: none, applied: none, carried: none, lost: none, cause: none }
    :agreed => agreed(audit, anniversary.number)
    :from_last(_, increase) => from_last(increase)
    :from_start(built_on, target) => from_start(audit, anniversary, built_on, target)
  }
}

// What the cap carries over from one year to the next. It can be too little to show as a
// percentage, so `is_any` may be true while `percent` is 0.
pub data Carry { is_any: Bool = false, percent: Percent? = 0 }

pub fn carry_from(audit: Audit, number: Int) -> Carry {
  clause = audit.terms.clause

  // What a year with no price would have carried is unknown, unless nothing is ever built on it.
  anniversary = audit.anniversary(number)
    else return Carry { percent: if clause.builds_on_last() { none } else { 0 } }

  match anniversary.route {
    :start | :agreed => Carry {}
    :from_last(_, increase) => Carry { is_any: increase.carried > 0, percent: increase.carried }
    :from_start(_, _) if clause.excess == :lost => Carry {}
    :from_start(last, target) => Carry {
      is_any: anniversary.price < target.index_price,
      percent: excess(last, target, anniversary.price),
    }
  }
}

// An agreed price settles what was carried over to it, so that is lost.
fn agreed(audit: Audit, number: Int) -> Percentages {
  lost = carry_from(audit, number - 1).percent
  Percentages { index: none, applied: none, carried: 0, lost, cause: none }
}

// An agreed price is sure, but what it loses is only as sure as the year that carried it over.
pub fn status_of_lost(audit: Audit, anniversary: Anniversary) -> Status {
  audit.status(if anniversary.is_agreed() { anniversary.number - 1 } else { anniversary.number })
}

fn from_last(increase: Increase) -> Percentages {
  Increase { change, adjusted, applied, top_up, carried, lost, .. } = increase
  cause: Cause? = if top_up > 0 {
    :floor
  } else if applied < adjusted {
    :cap
  } else if applied > adjusted {
    :carry
  } else {
    none
  }

  Percentages { index: change, applied, carried, lost, cause }
}

fn from_start(
  audit: Audit,
  anniversary: Anniversary,
  built_on: Price,
  target: Target,
) -> Percentages {
  Anniversary { number, price, .. } = anniversary
  cause: Cause? = if price > target.index_price {
    :floor
  } else if price < target.index_price {
    :cap
  } else if carry_from(audit, number - 1).is_any {
    :carry
  } else {
    none
  }

  // With no floor or cap, the last price isn't the one that this is built on, and may be missing.
  last = audit.year(number - 1)?.price
  Percentages {
    index: target.change,
    applied: if last is some(known) { of_last(Money(price) - known, known) } else { none },
    carried: carry_from(audit, number).percent,
    lost: if audit.terms.clause.excess == :lost { excess(built_on, target, price) } else { 0 },
    cause,
  }
}

// How far the cap keeps a price below its index price, as a percentage of the last price.
fn excess(last: Price, target: Target, price: Price) -> Percent? {
  of_last(max(Money(target.index_price) - price, 0), last)
}

type Rounded = Decimal(2)

// It's none if the last price is too near zero to take a percentage of.
fn of_last(amount: Money, last: Price) -> Percent? {
  if amount == 0 { return 0 }

  rounded = try Rounded.from_ratio(amount.units * 100, last.units, :half_up)
  Percent.from_decimal(rounded, :half_up)
}
