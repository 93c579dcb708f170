// A clause, in plain sentences.
import ../rules/amounts { show_percent, without_last_zeros }
import ../rules/clause { Clause, Delay, Excess, Margin, Method }
import ../rules/level { Rounding }
import ../rules/terms { Terms }

pub fn describe(terms: Terms, index_name: Str) -> Text {
  clause = terms.clause
  method = if clause.method == :last_price {
    ""
  } else {
    "is worked out from the starting price, and "
  }

  measure =
    "On each anniversary the price {method}follows the {index_name} {when_read(clause.delay)}"
  base = "starting from its figure for {terms.index_month(0).in_full()}"
  "{measure}, {base}.{share_and_margin(clause)} {limits(clause)}"
}

// It's empty if the price just follows the index.
fn share_and_margin(clause: Clause) -> Text {
  if clause.share == 100 and clause.margin == 0 { return "" }

  share = if clause.share == 100 { "" } else { "{clause.share}% of " }
  margin = if clause.margin == 0 { "" } else { ", {added(clause.margin)}" }
  " It moves by {share}the index's change{margin}."
}

// Such as "plus 1.5 percentage points".
pub fn added(margin: Margin) -> Text {
  noun = if margin.abs() == 1 { "point" } else { "points" }
  "{if margin < 0 { "minus" } else { "plus" }} {without_last_zeros("{margin.abs()}")} percentage {noun}"
}

fn when_read(delay: Delay) -> Text {
  if delay == 0 { "for that month" } else { "of {delay.with_noun("month", "months")} before" }
}

fn limits(clause: Clause) -> Text {
  change = if clause.method == :last_price {
    "The change"
  } else {
    "The change from the last price"
  }

  match (clause.floor, clause.cap) {
    (none, none) => "There is no floor or cap."
    (some(floor), none) => "{change} is at least {show_percent(floor)}, with no cap."
    (none, some(cap)) => "{change} is at most {show_percent(cap)}, with no floor. {excess(clause)}"
    (some(floor), some(cap)) =>
      "{change} is at least {show_percent(floor)} and at most {show_percent(cap)}. {excess(clause)}"
  }
}

fn excess(clause: Clause) -> Text {
  restart = if clause.method == :starting_price and clause.excess == :lost {
    ", so a price that the cap has lowered, and its figure, replace the starting ones"
  } else {
    ""
  }

  "An increase above the cap is {fate(clause.excess)}{restart}."
}

pub table origin(method: Method) -> Str {
  :last_price     => "from the last price"
  :starting_price => "from the starting price"
}

pub table fate(treatment: Excess) -> Str {
  :lost               => "lost"
  :carried_one_year   => "carried over for one year"
  :carried_until_used => "carried over until it is used"
}

// What's rounded on the way to a price.
pub fn rounding(clause: Clause) -> Text {
  if clause.method == :starting_price {
    return "The index's change is not rounded. Each price is rounded once, to 2 decimal places."
  }

  share = if clause.share == 100 { "" } else { " the share of it to 6 decimal places," }
  "The index's percentage change is rounded to {precision(clause.rounding)},{share} and each "
    + "price to 2 decimal places."
}

pub fn precision(rounded: Rounding) -> Text {
  rounded.places.with_noun("decimal place", "decimal places")
}
