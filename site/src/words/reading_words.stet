// How a second reading differs from the first, in words.
import ../rules/amounts { Currency, Percent, show_percent }
import ../rules/book { Book }
import ../rules/clause { Clause }
import ../rules/readings { Stake }
import ../rules/terms { Terms }
import ./clause_words { added, fate, origin, precision }

// Such as "the cap is 4%, and an increase above the cap is lost".
pub fn differences(book: Book, terms: Terms, other: Clause) -> Text {
  clause = terms.clause
  base_month = Terms { ..terms, clause: other }.index_month(0)

  var found = List<Text>()
  if other.method != clause.method {
    found.push("each price is worked out {origin(other.method)}")
  }

  if other.index_id != clause.index_id {
    found.push("the index is the {book.index(other.index_id).name}")
  }

  if other.delay != clause.delay {
    found.push("the delay is {other.delay.with_noun("month", "months")}")
  }

  if base_month != terms.index_month(0) { found.push("the base month is {base_month.in_full()}") }
  if other.share != clause.share {
    found.push("the share of the index's change is {other.share}%")
  }

  if other.margin != clause.margin {
    found.push(
      if other.margin == 0 { "there is no margin" } else { "the margin is {added(other.margin)}" }
    )
  }

  if other.floor != clause.floor { found.push(limit("floor", other.floor)) }
  if other.cap != clause.cap { found.push(limit("cap", other.cap)) }
  if other.cap is not none and (other.excess != clause.excess or clause.cap is none) {
    found.push("an increase above the cap is {fate(other.excess)}")
  }

  if other.method == :last_price
      and (other.rounding != clause.rounding or clause.method != :last_price) {
    found.push("the change is rounded to {precision(other.rounding)}")
  }

  if found.is_empty() { "the terms are the same" } else { found.join(", and ") }
}

fn limit(name: Str, rate: Percent?) -> Text {
  if rate is some(given) { "the {name} is {show_percent(given)}" } else { "there is no {name}" }
}

// What the second reading would have charged, against the first.
pub fn effect(stake: Stake, currency: Currency) -> Text {
  claim if stake.compared > 0 and stake.amount > 0 {
    result == "{currency.show(stake.amount)} less"
  }

  claim if stake.compared > 0 and stake.amount < 0 {
    result == "{currency.show(-stake.amount)} more"
  }

  if stake.compared == 0 { return "not yet known" }
  if stake.amount == 0 { return "no difference" }
  "{currency.show(stake.amount.abs())} {if stake.amount > 0 { "less" } else { "more" }}"
}
