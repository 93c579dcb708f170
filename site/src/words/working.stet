// How an anniversary's price was reached, in steps that can be checked with a calculator.
import ../rules/amounts {
  Currency, Money, Percent, Price, show_change, show_figure, show_percent, whole,
}
import ../rules/anniversary { Anniversary, Target }
import ../rules/book { Audit }
import ../rules/clause { Clause, Increase, raise }
import ../rules/index { Index, Lookup }
import ../rules/month { Month }
import ../rules/terms { Terms }
import ./clause_words { fate, precision }
import ./percentages

pub data Step { label: Text, text: Text }

pub fn working(audit: Audit, anniversary: Anniversary, currency: Currency) -> List<Step> {
  match anniversary.route {
    :start => []
    :agreed => agreed(audit, anniversary, currency)
    :from_last(last, increase) => from_last(audit, anniversary, last, increase, currency)
    :from_start(last, target) => from_start(audit, anniversary, target, currency)
      + limits(audit.terms.clause, last, target.index_price, anniversary.price, currency)
  }
}

// It gives no figure for what was held back, since that may be less sure than the price.
fn agreed(audit: Audit, anniversary: Anniversary, currency: Currency) -> List<Step> {
  var steps = List<Step>()
  if percentages.carry_from(audit, anniversary.number - 1).is_any {
    text = "The agreed price settles what the cap held back, so that is lost."
    steps.push(Step { label: "Carried in", text })
  }

  text = "The parties agreed {currency.show(anniversary.price)}, so the index plays no part."
  steps + [Step { label: "Agreed price", text }]
}

fn from_last(
  audit: Audit,
  anniversary: Anniversary,
  last: Price,
  increase: Increase,
  currency: Currency,
) -> List<Step> {
  Anniversary { from, to, number, .. } = anniversary
  (from_month, to_month) = (audit.terms.index_month(number - 1), audit.terms.index_month(number))

  var steps: List<Step> = [
    Step { label: "Earlier figure", text: figure_used(from, from_month) },
    Step { label: "Later figure", text: figure_used(to, to_month) },
  ]

  if from is some(earlier) and to is some(later) {
    steps.extend(links_between(audit.index, earlier, later))
    result = "{show_change(increase.change)}, to {precision(audit.terms.clause.rounding)}"
    steps.push(Step { label: "Index change", text: "{ratio(earlier, later)} − 1 = {result}." })
  } else {
    steps.push(Step { label: "Index change", text: "It is taken as 0% for now." })
  }

  steps.extend(share_and_margin(audit.terms.clause, increase))
  steps.extend(adjustments(increase))
  sum = raising(last, increase.applied, anniversary.price, currency)
  steps + [Step { label: "New price", text: "{sum}." }]
}

// The steps to an index price.
fn from_start(
  audit: Audit,
  anniversary: Anniversary,
  target: Target,
  currency: Currency,
) -> List<Step> {
  (terms, anchor) = (audit.terms, target.anchor)
  (base_price, index_price) = (currency.show(anchor.price), currency.show(target.index_price))

  var steps = List<Step>()
  if anchor.number > 0 {
    month = terms.month_of(anchor.number).in_full()
    cause = if terms.is_agreed(anchor.number) {
      "For {month} the parties agreed {base_price}"
    } else {
      "In {month} the cap lowered the price to {base_price}"
    }

    text = "{cause}, so that price and its figure replace the starting ones."
    steps.push(Step { label: "New start", text })
  }

  steps.push(Step {
    label: "Base figure",
    text: figure_used(anniversary.from, terms.index_month(anchor.number)),
  })

  steps.push(Step {
    label: "Later figure",
    text: figure_used(anniversary.to, terms.index_month(anniversary.number)),
  })

  if anniversary.from is some(earlier) and anniversary.to is some(later) {
    steps.extend(links_between(audit.index, earlier, later))
    (share, moved) = (terms.clause.share, ratio(earlier, later))
    times = if share == 100 { moved } else { "(1 + {share}% × ({moved} − 1))" }
    steps.push(Step { label: "Index price", text: "{base_price} × {times} = {index_price}." })
  } else {
    steps.push(Step { label: "Index price", text: "It is taken as {base_price} for now." })
  }

  steps
}

// The steps from an index price to the price. Both limits are shown, even if neither is reached.
fn limits(
  clause: Clause,
  last: Price,
  index_price: Price,
  price: Price,
  currency: Currency,
) -> List<Step> {
  var steps = List<Step>()
  if clause.floor is some(floor) and raise(last, floor) is some(least) {
    steps.push(Step { label: "Floor", text: "At least {raising(last, floor, least, currency)}." })
  }

  if clause.cap is some(cap) and raise(last, cap) is some(most) {
    steps.push(Step { label: "Cap", text: "At most {raising(last, cap, most, currency)}." })
  }

  text = if price > index_price {
    "The floor raises the index price to {currency.show(price)}."
  } else if price < index_price {
    excess = currency.show(Money(index_price) - price)
    "The cap limits the index price to {currency.show(price)}. The other {excess} is {fate(clause.excess)}."
  } else {
    "It is the index price, {currency.show(price)}."
  }

  steps + [Step { label: "New price", text }]
}

// Such as "£1,000.00 × 1.05 = £1,050.00".
fn raising(price: Price, rate: Percent, raised: Price, currency: Currency) -> Text {
  "{currency.show(price)} × {factor(rate)} = {currency.show(raised)}"
}

fn figure_used(lookup: Lookup?, wanted: Month) -> Text {
  found = lookup else return "{wanted.in_full()} is missing, and no earlier figure can stand in."
  figure = "{show_figure(found.figure)} for {found.month.in_full()}"
  if found.month == wanted {
    "{figure}."
  } else {
    "{wanted.in_full()} is missing, so {figure} stands in."
  }
}

fn links_between(index: Index, a: Lookup, b: Lookup) -> List<Step> {
  var steps = List<Step>()
  for base in min(a.base, b.base)..max(a.base, b.base) {
    (replaced, restarted) = (index.series[base], index.series[base + 1])
    new_figure = "{show_figure(restarted.link.later)} on the base “{restarted.name}”"
    old_figure = "{show_figure(restarted.link.earlier)} on the base “{replaced.name}”"
    steps.push(Step { label: "Link", text: "{new_figure} equals {old_figure}." })
  }

  steps
}

fn ratio(earlier: Lookup, later: Lookup) -> Text {
  base = min(earlier.base, later.base)
  "{on_base(later, base)} ÷ {on_base(earlier, base)}"
}

// The linked figure is left as a sum, since rounding it could change the answer.
fn on_base(lookup: Lookup, base: Size) -> Text {
  links =
    lookup.links[base..].map(link => " × {show_figure(link.earlier)} ÷ {show_figure(link.later)}")
  figure = show_figure(lookup.figure)
  if links.is_empty() { figure } else { "({figure}{links.join("")})" }
}

fn share_and_margin(clause: Clause, increase: Increase) -> List<Step> {
  shared = clause.share_of(increase.change)

  var steps = List<Step>()
  if clause.share != 100 {
    product = "{clause.share}% of {show_percent(increase.change)} = {show_percent(shared)}"
    steps.push(Step { label: "Share", text: "{product}, to 6 decimal places." })
  }

  if clause.margin != 0 {
    added = "{if clause.margin > 0 { "+" } else { "−" }} {show_percent(clause.margin.abs())}"
    total = shared + clause.margin
    limit = if total == increase.adjusted { "" } else { ", which is taken as −100%" }
    sum = "{show_percent(shared)} {added} = {show_percent(total)}"
    steps.push(Step { label: "Margin", text: "{sum}{limit}." })
  }

  steps
}

fn adjustments(increase: Increase) -> List<Step> {
  Increase { adjusted, brought, applied, top_up, carried, lost, .. } = increase

  var steps = List<Step>()
  if brought > 0 {
    sum = "{show_percent(adjusted)} + {show_percent(brought)} = {show_percent(adjusted + brought)}"
    steps.push(Step { label: "Carried in", text: "What the cap held back is added: {sum}." })
  }

  if top_up > 0 {
    steps.push(Step { label: "Floor", text: "The floor raises that to {show_percent(applied)}." })
  }

  if carried + lost > 0 {
    var text = "The cap limits that to {show_percent(applied)}."
    if carried > 0 { text.add(" {show_percent(carried)} is carried over.") }
    if lost > 0 { text.add(" {show_percent(lost)} is lost.") }
    steps.push(Step { label: "Cap", text })
  }

  steps
}

// What a price is multiplied by, such as "1.025" for 2.5%.
fn factor(rate: Percent) -> Text {
  units = whole + rate.units
  amounts.without_last_zeros("{units / whole}.{(units % whole).zero_pad(8)}")
}

// Such as "June 2025 and June 2026".
pub fn list_months(months: [Month]) -> Text {
  match months.map(month => month.in_full()) {
    [] => ""
    [only] => only
    [first, second] => "{first} and {second}"
    [first, second, ..] =>
      "{first}, {second} and {(months.size - 2).with_noun("later month", "later months")}"
  }
}
