// A clause, in plain sentences.
import ../rules/amounts { show_percent }
import ../rules/clause { Clause, Delay, Excess }
import ../rules/level { Rounding }
import ../rules/schedule { Terms }

pub fn describe(terms: Terms, index_name: Str) -> Text {
  clause = terms.clause
  measure = "On each anniversary the price follows the {index_name} {when_read(clause.delay)}"
  base = "starting from its figure for {terms.index_month(0).in_full()}"
  "{measure}, {base}. {limits(clause)}"
}

fn when_read(delay: Delay) -> Text {
  if delay == 0 { "for that month" } else { "of {delay.with_noun("month", "months")} before" }
}

fn limits(clause: Clause) -> Text {
  match (clause.floor, clause.cap) {
    (none, none) => "There is no floor or cap."
    (some(floor), none) => "The change is at least {show_percent(floor)}, with no cap."
    (none, some(cap)) =>
      "The change is at most {show_percent(cap)}, with no floor. {excess(clause)}"
    (some(floor), some(cap)) => "The change is at least {show_percent(floor)} and at most {show_percent(cap)}. {excess(clause)}"
  }
}

fn excess(clause: Clause) -> Text { "An increase above the cap is {fate(clause.excess)}." }

pub table fate(treatment: Excess) -> Str {
  :lost               => "lost"
  :carried_one_year   => "carried over for one year"
  :carried_until_used => "carried over until it is used"
}

pub fn precision(rounding: Rounding) -> Text {
  rounding.places.with_noun("decimal place", "decimal places")
}
