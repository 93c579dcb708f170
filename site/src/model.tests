// A slow, plain model of README.md's rules, which shares no arithmetic with the page. Generated
// books go through both, as far as the sums that are printed in the notice and the CSV.
import csv
import random
import time
import ./rules/amounts { Figure, Money, Percent, Points, Price }
import ./rules/book { Book }
import ./rules/clause { Clause, Excess }
import ./rules/contract { Contract, Period }
import ./rules/index { Index, Series }
import ./rules/level { Link, Rounding }
import ./rules/month { Month }
import ./rules/needs
import ./rules/readings { Stake }
import ./rules/terms { Terms }
import ./words/notice { Options }
import ./words/spreadsheet
import ./words/working

const years = 5
const percent = 1_000_000

// The latest figure up to a month, as a fraction on the first base, and whether it's that month's.
fn level_at(index: Index, wanted: Int) -> (i128, i128, Bool)? {
  for count in reverse 2018 * 12..=wanted {
    var over: i128 = 1, under: i128 = 1
    for base, series in index.series {
      if base > 0 {
        over *= series.link.earlier.units
        under *= series.link.later.units
      }

      if series.figures.get(Month { count }) is some(figure) {
        return (over * figure.units, under, count == wanted)
      }
    }
  }

  none
}

fn rounded(over: i128, under: i128) -> Int {
  if over < 0 { return -rounded(-over, under) }
  Int(over / under) + if 2 * (over % under) >= under { 1 } else { 0 }
}

fn agreed_cents(terms: Terms, number: Int) -> Int? {
  terms.agreed.get(Month { count: terms.start.count + 12 * number })?.units
}

// Each year's price in cents, and whether it's final.
fn prices_on(made: Book, terms: Terms, clause: Clause) -> List<(Int, Bool)> {
  index = made.indexes[clause.index_id]
  if clause.method == :starting_price { return prices_from_start(index, terms, clause) }

  step = 10.pow(6 - clause.rounding.places)

  var price = terms.price.units, is_final = true, held = 0
  var prices: List<(Int, Bool)> = [(price, true)]
  var from = level_at(index, clause.base_month?.count else (terms.start.count - clause.delay))
  for number in 1..years {
    to = level_at(index, terms.start.count + 12 * number - clause.delay)
    if agreed_cents(terms, number) is some(agreed) {
      (price, from, held, is_final) = (agreed, to, 0, true)
      prices.push((price, true))
      continue
    }

    var change = 0
    if from is some((a, b, has_from)) and to is some((c, d, has_to)) {
      change = rounded((c * b - a * d) * 100 * percent, a * d * step) * step
      is_final = is_final and has_from and has_to
    } else {
      is_final = false
    }

    change = max(rounded(change * clause.share, 100) + clause.margin.units, -100 * percent)
    cap = clause.cap?.units else (Int.max_value() / 2)
    applied = (change + held).clamp(clause.floor?.units else (-100 * percent), cap)
    held = match clause.excess {
      :lost => 0
      :carried_one_year => max(change - cap, 0)
      :carried_until_used => max(change + held - cap, 0)
    }

    price = rounded(i128(price) * (100 * percent + applied), 100 * percent)
    prices.push((price, is_final))
    from = to
  }

  prices
}

fn stands_alone(clause: Clause) -> Bool {
  clause.method == :starting_price and clause.floor is none and clause.cap is none
}

fn prices_from_start(index: Index, terms: Terms, clause: Clause) -> List<(Int, Bool)> {
  var price = terms.price.units, start_price = terms.price.units, is_final = true
  var prices: List<(Int, Bool)> = [(price, true)]
  var base = level_at(index, clause.base_month?.count else (terms.start.count - clause.delay))
  for number in 1..years {
    figure = level_at(index, terms.start.count + 12 * number - clause.delay)
    if agreed_cents(terms, number) is some(agreed) {
      (price, start_price, base, is_final) = (agreed, agreed, figure, true)
      prices.push((price, true))
      continue
    }

    var wanted = start_price, has_figures = false
    if base is some((a, b, has_base)) and figure is some((c, d, has_figure)) {
      mixed = (100 - clause.share) * a * d + clause.share * c * b
      wanted = rounded(mixed * start_price, 100 * a * d)
      has_figures = has_base and has_figure
    }

    last = i128(price)
    least = clause.floor.map(it => rounded(last * (100 * percent + it.units), 100 * percent))
    most = clause.cap.map(it => rounded(last * (100 * percent + it.units), 100 * percent))
    price = wanted.clamp(least else 0, most else Int.max_value())
    if price < wanted and clause.excess == :lost { (start_price, base) = (price, figure) }

    is_final = has_figures and (is_final or stands_alone(clause))
    prices.push((price, is_final))
  }

  prices
}

// The year of each invoice that's within the term, and the cents that it was for.
fn billed_by_year(contract: Contract) -> List<(Int, Int)> {
  var found = List<(Int, Int)>()
  for offset in 0..12 * years {
    month = Month { count: contract.terms.start.count + offset }
    if contract.invoices.get(month) is some(billed) { found.push((offset / 12, billed.units)) }
  }

  found
}

// How short each invoice with a final price was.
fn shortfalls(billed: [(Int, Int)], prices: [(Int, Bool)]) -> List<Int> {
  billed.filter(it => prices[it.0].1).map(it => prices[it.0].0 - it.1)
}

fn has_stray(contract: Contract) -> Bool {
  due = List.filled_by(12 * years / contract.period.months, n => n * contract.period.months)
  contract.invoices.any((month, _) => not due.has(month.count - contract.terms.start.count))
}

// The base of the latest figure up to a month.
fn base_at(index: Index, wanted: Int) -> Int? {
  for count in reverse 2018 * 12..=wanted {
    if index.series.find_where(it => it.figures.has(Month { count })) is some(base) { return base }
  }

  none
}

// The years whose prices are doubtful. Every generated index has just one link.
fn doubtful_years(made: Book, terms: Terms, clause: Clause) -> List<Int> {
  index = made.indexes[clause.index_id]
  link = index.series[1].link
  month = index.series[1].link_month else return []
  typed = index.series.map(series => series.figures.get(month))
  if (typed[0] else link.earlier, typed[1] else link.later) == (link.earlier, link.later) {
    return []
  }

  start = terms.start.count - clause.delay

  var found = List<Int>()
  var from = base_at(index, clause.base_month?.count else start), is_in_doubt = false
  for number in 1..years {
    to = base_at(index, start + 12 * number)
    if agreed_cents(terms, number) is not none {
      (from, is_in_doubt) = (to, false)
      continue
    }

    // Nothing is measured at all if no figure can stand in for the earlier one.
    is_in_doubt = (from is not none and from != to) or (is_in_doubt and not stands_alone(clause))
    if is_in_doubt { found.push(number) }
    if clause.method == :last_price { from = to }
  }

  found
}

// Every generated year has a price.
fn is_held(made: Book, contract: Contract, clause: Clause) -> Bool {
  doubtful = doubtful_years(made, contract.terms, clause)
  has_stray(contract) or billed_by_year(contract).any(it => doubtful.has(it.0))
}

fn plain(cents: Int) -> Text { "{cents / 100}.{(cents % 100).zero_pad(2)}" }

fn verdict(cents: Int) -> Text {
  if cents == 0 { return "nothing owed either way" }
  "£{plain(cents.abs())} {if cents > 0 { "underbilled" } else { "overbilled" }}"
}

// It wanders up and down from 2018, has a few gaps, and restates a year when it changes base.
fn any_index(edit rng: random.Rng) -> Index {
  link = Link { earlier: Points.units(90_000 + rng.below(60_000)), later: 100 }
  var series: List<Series> = [Series { name: "old" }, Series { name: "new", link }]
  var figure = 100_000
  restart = rng.below(100)
  for offset in 0..100 {
    figure += rng.below(3000) - 1000
    month = Month.of(2018, 1).plus(offset)
    if offset < restart and rng.below(12) > 0 { series[0].figures[month] = Points.units(figure) }
    if offset >= restart - 12 and rng.below(12) > 0 {
      series[1].figures[month] = Points.units(figure * 100_000 / link.earlier.units)
    }
  }

  // Each side of the link's month may have no figure, the link's own, or a slightly different one.
  if rng.below(4) > 0 {
    month = Month.of(2018, 1).plus(restart)
    series[1].link_month = month
    for base, linked in [link.earlier, link.later] {
      typed: [Figure?; 3] = [none, linked, Points.units(linked.units + 100)]
      series[base].enter(month, typed[rng.below(3)])
    }
  }

  Index { name: "Any", series }
}

fn any_clause(edit rng: random.Rng, start: Month) -> Clause {
  delay = rng.below(25)
  clause = Clause {
    index_id: 1 + rng.below(2),
    base_month: if rng.below(2) == 0 { start.plus(11 - delay - rng.below(24)) } else { none },
    delay,
    floor: if rng.below(2) == 0 {
      Percent.units(rng.below(6 * percent) - 2 * percent)
    } else {
      none
    },
    cap: if rng.below(4) > 0 { Percent.units(4 * percent + rng.below(5 * percent)) } else { none },
    excess: Excess.all[rng.below(3)],
    rounding: Rounding.all[rng.below(4)],
    share: if rng.below(2) == 0 { 100 } else { 1 + rng.below(100) },
    margin: if rng.below(2) == 0 { 0 } else { Percent.units(rng.below(8 * percent) - 4 * percent) },
  }

  if rng.below(2) == 0 { return clause }

  excess: Excess = if rng.below(2) == 0 { :lost } else { :carried_until_used }
  cap = if rng.below(3) > 0 { clause.cap } else { none }
  Clause { ..clause, method: :starting_price, margin: 0, cap, excess }
}

// The same invoices within the term, on a contract under which each of them was due.
fn as_monthly(take contract: Contract) -> Contract {
  start = contract.terms.start.count
  contract.period = :month
  contract.invoices.retain((month, _) => start <= month.count < start + 12 * years)
  contract
}

// It has two indexes, and two contracts that each have two readings. Those usually have an invoice
// in a month when none is due, so each has a monthly copy too.
fn any_book(seed: u32) -> Book {
  var rng = random.new(seed), made = Book {}
  for _ in 0..2 { _ = made.add_index(any_index(edit rng)) }

  for _ in 0..2 {
    start = Month.of(2020, 1 + rng.below(12))
    cents = 1000 + rng.below(500_000)
    var contract = Contract {
      name: "Any",
      period: Period.all[rng.below(4)],
      terms: Terms { start, years, price: Money.units(cents), clause: any_clause(edit rng, start) },
      other_reading: any_clause(edit rng, start),
    }

    for _ in 0..max(rng.below(6) - 2, 0) {
      month = start.plus(12 * (1 + rng.below(years - 1)))
      contract.agree(month, Money.units(cents / 2 + rng.below(cents)))
    }

    // They're recorded in no order, and some are outside the term.
    for _ in 0..rng.below(20) {
      billed = if rng.below(2) == 0 { cents } else { cents + rng.below(cents / 3) }
      contract.invoices[start.plus(rng.below(12 * years + 6) - 3)] = Money.units(billed)
    }

    _ = made.add_contract(contract)
    _ = made.add_contract(as_monthly(contract))
  }

  made
}

test "the CSV has the model's prices, and each year's errors or else a note" (seed: u32) {
  made = any_book(seed)

  var expected = List<(Text, Bool)>()
  for _, contract in made.contracts {
    prices = prices_on(made, contract.terms, contract.terms.clause)
    held = is_held(made, contract, contract.terms.clause)
    doubtful = doubtful_years(made, contract.terms, contract.terms.clause)
    for number, (price, is_final) in prices {
      errors = shortfalls(billed_by_year(contract).filter(it => it.0 == number), prices)
      (under, over) = (errors.sum(it => max(it, 0)), errors.sum(it => max(-it, 0)))
      is_agreed = agreed_cents(contract.terms, number) is not none
      status = match (is_final, doubtful.has(number)) {
        (true, false) => if is_agreed { "agreed" } else { "final" }
        (false, false) => "provisional"
        (true, true) => "doubtful"
        (false, true) => "provisional and doubtful"
      }

      sums = if held { "," } else { "{plain(under)},{plain(over)}" }
      expected.push(("{plain(price)},{status},{sums}", held))
    }
  }

  rows = csv.rows(spreadsheet.prices_csv(made), ',')
  expect rows[1..].map(row => (row[5..9].join(","), row[9..].any(note => note != ""))) == expected
}

test "the sum at stake is the model's" (seed: u32) {
  made = any_book(seed)
  for entry in made.entries() {
    other = entry.contract.readings()[1]
    first = prices_on(made, entry.contract.terms, entry.contract.terms.clause)
    second = prices_on(made, entry.contract.terms, other)
    numbers = billed_by_year(entry.contract).map(it => it.0)
    settled = numbers.filter(number => first[number].1 and second[number].1)
    found = readings.stake(entry.audit, made.audit(entry.contract, other))
    if entry.contract.readings().any(clause => is_held(made, entry.contract, clause)) {
      expect found is none
      continue
    }

    expect found == Stake {
      amount: Money.units(settled.sum(number => first[number].0 - second[number].0)),
      compared: settled.count(number => number > 0),
      unsettled: numbers.size - settled.size,
    }
  }
}

test "each total that a notice gives is the model's" (seed: u32) {
  made = any_book(seed)
  date = time.date(Clock.now())
  options = Options { date, days: 30, answers_other_reading: true }
  for _, contract in made.contracts {
    billed = billed_by_year(contract)
    prices = prices_on(made, contract.terms, contract.terms.clause)
    errors = shortfalls(billed, prices)
    letter = notice.draft(made, Contract { ..contract, client: :supplier }, options)
    held = contract.readings().map(clause => is_held(made, contract, clause))
    expect (letter is none) == (held[0] or errors.all(it => it == 0))

    text = (letter else continue).plain_text().replace(",", "")
    owed = errors.sum()
    expect text.contains("and find {verdict(owed)}.")
    expect text.contains("That comes to {verdict(owed)}.")
      or text.contains("leaves {verdict(owed)}.")
    expect text.contains("Please pay £{plain(owed.abs())} within") == (owed > 0)
    expect text.contains("will repay or credit £{plain(owed.abs())} within") == (owed < 0)

    waiting = billed.filter(it => not prices[it.0].1).map(it => prices[it.0].0 - it.1)
    expect text.contains("so far suggest {verdict(waiting.sum())}.") == (waiting.size > 0)

    on_other = shortfalls(billed, prices_on(made, contract.terms, contract.readings()[1]))
    expect text.contains("would show {verdict(on_other.sum())}.")
      == (on_other.size > 0 and not held[1])
    expect text.contains("Another reading") == not held[1]
  }
}

fn with_links_retyped(take made: Book, earlier: u16) -> Book {
  for _, edit index in made.indexes {
    if index.has_doubtful_link(1) {
      index.series[1].link.earlier = Points.units(60_000 + Int(earlier))
    }
  }

  made
}

test "each price that would change if a doubtful link were corrected is exported as doubtful" (
  seed: u32,
  earlier: u16,
) {
  made = any_book(seed)
  corrected = csv.rows(spreadsheet.prices_csv(with_links_retyped(made, earlier)), ',')
  for at, row in csv.rows(spreadsheet.prices_csv(made), ',') {
    expect row[5] == corrected[at][5] or row[6].contains("doubtful")
  }
}

test "no sum that's given would change if a doubtful link were corrected" (
  seed: u32,
  earlier: u16,
) {
  made = any_book(seed)
  corrected = with_links_retyped(made, earlier)
  for _, contract in made.contracts {
    for clause in contract.readings() {
      totals = made.audit(contract, clause).totals else continue
      expect corrected.audit(contract, clause).totals == totals
    }
  }
}

test "a price is provisional just while it waits for a figure, and each of those is asked for" (
  seed: u32,
) {
  made = any_book(seed)
  var waited_for = Set<(Int, Month)>()
  for _, contract in made.contracts {
    for clause in contract.readings() {
      audit = made.audit(contract, clause)
      for number, (_, is_final) in prices_on(made, contract.terms, clause) {
        if number == 0 or contract.terms.is_agreed(number) { continue }

        months = needs.missing_months(audit, [number])
        expect months.is_empty() == is_final
        for month in months { _ = waited_for.add((clause.index_id, month)) }
      }
    }
  }

  for id in 1..=2 {
    expect needs.overdue(made, id, Month.of(2100, 1))
      == waited_for.keys().filter(it => it.0 == id).map(it => it.1).sorted()
  }
}

test "no final price would change if the missing figures were typed in" (seed: u32, figure: u16) {
  made = any_book(seed)
  var filled = copy made
  for id, edit index in filled.indexes {
    for month in needs.overdue(made, id, Month.of(2100, 1)) {
      index.series[0].enter(month, Points.units(80_000 + Int(figure)))
    }
  }

  for entry in made.entries() {
    later = filled.audit(entry.contract, entry.contract.terms.clause)
    for number in 1..years {
      expect later.year(number)?.is_provisional == false
      if entry.audit.year(number)?.is_provisional == false {
        expect later.year(number)?.price == entry.audit.year(number)?.price
      }
    }
  }
}

test "agreeing a price changes nothing earlier or elsewhere, and removing it undoes the rest" (
  seed: u32,
  price: Price,
) {
  made = any_book(seed)
  number = 1 + Int(seed) % (years - 1)
  month = made.contracts[2].terms.month_of(number)

  var changed = copy made
  changed.contracts[2].agree(month, price)
  for at, entry in changed.entries() {
    was = made.audit(made.contracts[entry.id], entry.contract.terms.clause)
    kept = if at == 1 { number } else { years }
    expect entry.audit.anniversaries[..kept] == was.anniversaries[..kept]
    expect at == 1 or entry.audit.totals == was.totals
  }

  changed.contracts[2].agree(month, made.contracts[2].terms.agreed.get(month))
  expect spreadsheet.prices_csv(changed) == spreadsheet.prices_csv(made)
}

test "a contract goes on from an agreed price just as a new one would from that price" (
  seed: u32,
  price: u32,
) {
  made = any_book(seed)
  number = 1 + Int(seed) % (years - 2)
  for _, contract in made.contracts {
    month = contract.terms.month_of(number)
    var agreed = copy contract
    agreed.agree(month, Money.units(price))

    var fresh = copy agreed
    fresh.terms.agreed.retain((later, _) => later > month)
    (fresh.terms.start, fresh.terms.years) = (month, years - number)
    fresh.terms.price = Money.units(price)

    for clause in contract.readings() {
      going_on = made.audit(agreed, clause)
      starting = made.audit(fresh, Clause { ..clause, base_month: none })
      for since in 0..years - number {
        (a, b) = (going_on.year(number + since), starting.year(since))
        expect (a?.price, a?.is_provisional) == (b?.price, b?.is_provisional)
        expect going_on.doubtful_links(number + since) == starting.doubtful_links(since)
      }
    }
  }
}
