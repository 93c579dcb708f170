// The percentages that are shown beside a price. No price is worked out from these.
import ../rules/amounts { Money, Percent, Price }
import ../rules/anniversary { Anniversary, Target }
import ../rules/book { Audit }
import ../rules/clause { Increase }

// Why a price isn't just what the index gave.
pub type Cause = floor | cap | carry

// From the starting price, all but `index` are percentages of the last price, and may be none. An
// agreed price has no `index` or `applied`, and the start has none at all.
pub data Percentages {
  index: Percent?,
  applied: Percent?,
  carried: Percent?,
  lost: Percent?,
  cause: Cause?,
}

pub fn percentages(audit: Audit, anniversary: Anniversary) -> Percentages {
  match anniversary.route {
    :start => Percentages { index: none, applied: none, carried: none, lost: none, cause: none }
    :agreed => agreed(audit, anniversary.number)
    :from_last(_, increase) => from_last(increase)
    :from_start(_, target) => from_start(audit, anniversary, target)
  }
}

// An agreed price settles what the year before it shows as carried over.
fn agreed(audit: Audit, number: Int) -> Percentages {
  lost: Percent? = if audit.anniversary(number - 1) is some(before)
      and before.route is not :start | :agreed {
    percentages(audit, before).carried
  } else if audit.basis(number) is none {
    none
  } else {
    0
  }

  Percentages { index: none, applied: none, carried: 0, lost, cause: none }
}

// Whether the cap held anything back for an anniversary, even too little to show as a percentage.
pub fn is_carried_to(audit: Audit, number: Int) -> Bool {
  before = audit.anniversary(number - 1) else return false
  if before.route is :from_last(_, increase) { return increase.carried > 0 }
  audit.terms.clause.excess != :lost and held_back(before) > 0
}

fn from_last(increase: Increase) -> Percentages {
  Increase { change, adjusted, applied, top_up, carried, lost, .. } = increase
  cause: Cause? = if top_up > 0 {
    :floor
  } else if applied < adjusted {
    :cap
  } else if applied > adjusted {
    :carry
  } else {
    none
  }

  Percentages { index: change, applied, carried, lost, cause }
}

fn from_start(audit: Audit, anniversary: Anniversary, target: Target) -> Percentages {
  last = audit.year(anniversary.number - 1)?.price
  excess = of_last(held_back(anniversary), last)
  is_lost = audit.terms.clause.excess == :lost
  cause: Cause? = if anniversary.price > target.index_price {
    :floor
  } else if anniversary.price < target.index_price {
    :cap
  } else if not is_lost
      and audit.anniversary(anniversary.number - 1) is some(before)
      and held_back(before) > 0 {
    :carry
  } else {
    none
  }

  Percentages {
    index: target.change,
    applied: if last is some(price) {
      of_last(Money(anniversary.price) - price, price)
    } else {
      none
    },
    carried: if is_lost { 0 } else { excess },
    lost: if is_lost { excess } else { 0 },
    cause,
  }
}

// How far the cap keeps a price below its index price.
fn held_back(anniversary: Anniversary) -> Money {
  :from_start(_, target) = anniversary.route else return 0
  max(Money(target.index_price) - anniversary.price, 0)
}

type Rounded = Decimal(2)

// It's none if there's no last price, or it's too near zero to take a percentage of.
fn of_last(amount: Money, last: Price?) -> Percent? {
  if amount == 0 { return 0 }

  rounded = try Rounded.from_ratio(amount.units * 100, (try last).units, :half_up)
  Percent.from_decimal(rounded, :half_up)
}
