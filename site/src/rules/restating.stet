// The proofs that restating an index never changes a price. None of this is part of the page.
//
// Each compares two schedules of one contract, which `schedule` has made from different indexes.
import ./amounts { Price }
import ./anniversary { Anniversary, Year }
import ./index {
  Index, Series, is_correction, is_typed_in, new_base_keeps_figures, typing_keeps_figures,
}
import ./level
import ./month { Month }
import ./review { change_between, price_between, review }
import ./schedule { basis, year }
import ./schedule_spec { is_schedule }
import ./terms { Terms }

// Whether `restated` has the figures and links of `index`, in exact proportion. Each of the two
// lists says what a point on each of that index's bases is worth, in a unit that they share. The
// two may have different numbers of bases, and change from one to the next in different months.
spec fn is_in_proportion(index: Index, worth: [Int], restated: Index, new_worth: [Int]) -> Bool {
  level.links_agree(index.series[1..].map(series => series.link), worth)
    and level.links_agree(restated.series[1..].map(series => series.link), new_worth)
    and every month: Month {
      restated.has(month) == index.has(month)
        and if index.published(month) is some(was) and restated.published(month) is some(now) {
          was.figure.units * worth[was.base] == now.figure.units * new_worth[now.base]
        }
    }
}

// Restating the figures and the links in proportion changes no price, whether final or provisional.
pub proof fn restating_figures_keeps_every_price(
  terms: Terms,
  index: Index,
  worth: [Int],
  restated: Index,
  new_worth: [Int],
  was: [Anniversary?],
  now: [Anniversary?],
) {
  require is_in_proportion(index, worth, restated, new_worth)
  require is_schedule(terms, index, was), is_schedule(terms, restated, now)
  claim every number in 0..was.size { has_same_outcome(was[number], now[number]) }

  levels_are_in_proportion(index, worth, restated, new_worth)
  prove every number in 0..was.size { has_same_outcome(was[number], now[number]) } by {
    restating_keeps_every_price(terms, index, restated, worth[0], new_worth[0], was, now, number)
  }
}

proof fn levels_are_in_proportion(index: Index, worth: [Int], restated: Index, new_worth: [Int]) {
  require is_in_proportion(index, worth, restated, new_worth)
  claim is_restatement(index, restated, worth[0], new_worth[0])

  prove every month: Month {
    has_rescaled_level(index, restated, worth[0], new_worth[0], month)
  } by {
    level_is_in_proportion(index, worth, restated, new_worth, month)
  }
}

proof fn level_is_in_proportion(
  index: Index,
  worth: [Int],
  restated: Index,
  new_worth: [Int],
  month: Month,
) {
  require is_in_proportion(index, worth, restated, new_worth)
  claim has_rescaled_level(index, restated, worth[0], new_worth[0], month)

  if index.published(month) is some(was)
      and restated.published(month) is some(now)
      and was.level() returns old_level
      and now.level() returns new_level {
    level.linking_keeps_worth(old_level, was.figure, was.links, worth)
    level.linking_keeps_worth(new_level, now.figure, now.links, new_worth)
  }
}

// Whether `restated` has the same months as `index`, with each level `times / per` as large. The
// two may be split into series quite differently.
spec fn is_restatement(index: Index, restated: Index, times: Int, per: Int) -> Bool {
  every month: Month {
    restated.has(month) == index.has(month)
      and has_rescaled_level(index, restated, times, per, month)
  }
}

spec fn has_rescaled_level(
  index: Index,
  restated: Index,
  times: Int,
  per: Int,
  month: Month,
) -> Bool {
  (some(was), some(now)) = (index.published(month), restated.published(month)) else return true
  if was.level() returns old_level and now.level() returns new_level {
    level.is_rescaled(old_level, new_level, times, per)
  }
}

// The two may have read different figures, but nothing that came of them differs.
spec fn has_same_outcome(was: Anniversary?, now: Anniversary?) -> Bool {
  (some(a), some(b)) = (was, now) else return was is none and now is none
  a.price == b.price and a.route == b.route and a.is_provisional == b.is_provisional
}

// Stating every figure on another base changes no price, whether it's final or provisional.
pub proof fn restating_keeps_every_price(
  terms: Terms,
  index: Index,
  restated: Index,
  times: Int,
  per: Int,
  was: [Anniversary?],
  now: [Anniversary?],
  number: Size,
) {
  require is_restatement(index, restated, times, per)
  require is_schedule(terms, index, was), is_schedule(terms, restated, now), number < was.size
  claim every done in 0..=number { has_same_outcome(was[done], now[done]) }

  if number == 0 { return }

  restating_keeps_every_price(terms, index, restated, times, per, was, now, number - 1)
  if not terms.has_late_base() and not terms.is_agreed(number) {
    prove basis(terms, now, number) == basis(terms, was, number)
    if basis(terms, now, number) is some(before) {
      same_review(terms, index, restated, times, per, number, before)
    }
  }
}

proof fn same_review(
  terms: Terms,
  index: Index,
  restated: Index,
  times: Int,
  per: Int,
  number: Int,
  before: Year,
) {
  require is_restatement(index, restated, times, per)
  claim if review(terms, index, number, before) returns was
      and review(terms, restated, number, before) returns now {
    has_same_outcome(was, now)
  }

  same_change(
    terms,
    index,
    restated,
    times,
    per,
    terms.index_month(before.anchor.number),
    terms.index_month(number),
    before.anchor.price,
  )
}

proof fn same_change(
  terms: Terms,
  index: Index,
  restated: Index,
  times: Int,
  per: Int,
  from: Month,
  to: Month,
  price: Price,
) {
  require is_restatement(index, restated, times, per)
  claim change_between(restated.look_up(from), restated.look_up(to), terms.clause)
    == change_between(index.look_up(from), index.look_up(to), terms.clause)
  claim price_between(restated.look_up(from), restated.look_up(to), price, terms.clause)
    == price_between(index.look_up(from), index.look_up(to), price, terms.clause)

  same_lookup(index, restated, times, per, from)
  same_lookup(index, restated, times, per, to)
  if index.look_up(from) is some(a)
      and index.look_up(to) is some(b)
      and restated.look_up(from) is some(new_a)
      and restated.look_up(to) is some(new_b) {
    level.base_is_irrelevant(
      a.level(),
      b.level(),
      new_a.level(),
      new_b.level(),
      times,
      per,
      terms.clause.change_rounding(),
      price,
      terms.clause.share,
    )
  }
}

proof fn same_lookup(index: Index, restated: Index, times: Int, per: Int, month: Month) {
  require is_restatement(index, restated, times, per)
  claim (restated.look_up(month) is none) == (index.look_up(month) is none)
  claim if index.look_up(month) is some(was) and restated.look_up(month) is some(now) {
    level.is_rescaled(was.level(), now.level(), times, per)
  }
}

// Starting a new base changes no final price, whatever its link is, and however the office has
// rounded or revised the history that it restates.
pub proof fn new_base_keeps_final_prices(
  terms: Terms,
  index: Index,
  series: Series,
  was: [Anniversary?],
  now: [Anniversary?],
  number: Size,
) {
  require is_schedule(terms, index, was), is_schedule(terms, index.with_series(series), now)
  require number < was.size, was[number]?.is_provisional == false
  claim now[number] == was[number]

  restarted = index.with_series(series)

  prove every month: Month { keeps_figure(index, restarted, month) } by {
    // The older bases come first, so every figure that a final price used is still the one used.
    if index.has(month) { new_base_keeps_figures(index, series, month) }
  }

  same_final_prices(terms, index, restarted, was, now, number)
}

// Nor does a figure that's typed afterward, whether it restates a month that an older base has, or
// supplies one that was missing.
pub proof fn typing_keeps_final_prices(
  terms: Terms,
  index: Index,
  typed: Index,
  base: Size,
  month: Month,
  was: [Anniversary?],
  now: [Anniversary?],
  number: Size,
) {
  require is_typed_in(index, typed, base, month), not is_correction(index, base, month)
  require is_schedule(terms, index, was), is_schedule(terms, typed, now)
  require number < was.size, was[number]?.is_provisional == false
  claim now[number] == was[number]

  prove every kept: Month { keeps_figure(index, typed, kept) } by {
    // What's typed displaces no figure that a final price used.
    if index.has(kept) { typing_keeps_figures(index, typed, base, month, kept) }
  }

  same_final_prices(terms, index, typed, was, now, number)
}

spec fn keeps_figure(index: Index, changed: Index, month: Month) -> Bool {
  if not index.has(month) { return true }

  changed.has(month)
    and if index.published(month) returns was and changed.published(month) returns now {
      now == was
    }
}

// A final price stays as long as the figures that the index had do.
proof fn same_final_prices(
  terms: Terms,
  index: Index,
  changed: Index,
  was: [Anniversary?],
  now: [Anniversary?],
  number: Size,
) {
  require every month: Month { keeps_figure(index, changed, month) }
  require is_schedule(terms, index, was), is_schedule(terms, changed, now)
  require number < was.size
  claim every done in 0..=number {
    if was[done]?.is_provisional == false { now[done] == was[done] }
  }

  if number == 0 { return }

  same_final_prices(terms, index, changed, was, now, number - 1)
  if was[number]?.is_provisional != false { return }

  if not terms.is_agreed(number) and basis(terms, was, number) is some(before) {
    prove not before.is_provisional
    prove basis(terms, now, number) == before
    same_final_review(terms, index, changed, number, before)
  }
}

proof fn same_final_review(terms: Terms, index: Index, changed: Index, number: Int, before: Year) {
  require every month: Month { keeps_figure(index, changed, month) }
  claim if review(terms, index, number, before) returns some(was)
      and not was.is_provisional
      and review(terms, changed, number, before) returns now {
    now == was
  }
}
