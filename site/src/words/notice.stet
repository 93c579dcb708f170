// Drafts a notice of underbilling or overbilling, with all the working that leads to its sum.
import time
import ../rules/amounts { Currency, Money }
import ../rules/billing { Checked, Run, Totals }
import ../rules/book { Audit, Book }
import ../rules/contract { Contract, Party }
import ../rules/hold
import ../rules/month { Month }
import ../rules/needs { missing_months }
import ./clause_words { describe }
import ./letter { Letter, Paragraph, Section }
import ./reading_words { differences }
import ./working { list_months }

pub type Days = Int where 1 <= it <= 365, "must be from 1 to 365"

pub data Options { date: time.Date, days: Days, answers_other_reading: Bool }

// What every part of a notice is drawn from. `client` is the party for whom it's sent.
type Facts {
  contract: Contract,
  client: Party,
  audit: Audit,
  totals: Totals,
  currency: Currency,
  options: Options,
}

// It's none if the first reading is held, or if no invoice differs from a price that's final.
pub fn draft(book: Book, contract: Contract, options: Options) -> Letter? {
  spec found = book.audit(contract, contract.terms.clause)
  spec is_correct = every it in found.invoices { it.is_provisional or it.billed == it.due }
  spec is_held = hold.is_held(contract, contract.terms.clause, found.index, found.anniversaries)
  claim (result is none) == (is_held or is_correct)

  // It ends by asking for what's owed on final prices, on the first reading, from whoever owes it.
  claim if result is some(letter) {
    found.totals is some(sums)
      and sums.balance().units
        == billing.owed(contract.terms, found.anniversaries, contract.invoices)
      and letter.sections.last()?.paragraphs.last() is some(request)
      and asks_for(request.text, sums.balance(), book.currency, sender(contract, sums.balance()))
  }

  // Once a side has been chosen, it never comes from the other, whichever of them owes.
  claim if result is some(letter) and contract.client is some(chosen) {
    letter.head.get(1) == "On behalf of: {name_of(contract, chosen)}"
  }

  audit = book.audit(contract, contract.terms.clause)
  totals = try audit.totals
  if totals.under == 0 and totals.over == 0 { return none }

  out_of_pocket: Party = if totals.balance() < 0 { :customer } else { :supplier }
  client = contract.client else out_of_pocket
  facts = Facts { contract, client, audit, totals, currency: book.currency, options }
  sections = [
    Section.of("Summary", [facts.introduction(), facts.finding()]),
    Section.of("The index clause", facts.clause()),
    Section { heading: "The prices", paragraphs: facts.prices() },
    Section.of("The invoices", facts.invoices()),
    Section.of("Provisional prices", facts.provisional()),
    Section.of("Another reading", facts.other_reading(book)),
    Section.of("What we ask", [facts.request()]),
  ]

  date = options.date
  Letter {
    title: "Notice of {facts.error()}",
    head: [
      "To: {facts.name(if client == :supplier { :customer } else { :supplier })}",
      "On behalf of: {facts.name(client)}",
      "Contract: {contract.name}",
      "Date: {date.day} {Month.of(date.year, date.month).in_full()}",
    ],
    sections: sections.filter(section => not section.paragraphs.is_empty()),
  }
}

// The side that has been chosen, or else whoever is out of pocket.
spec fn sender(contract: Contract, balance: Money) -> Party {
  if contract.client is some(chosen) { return chosen }
  if balance >= 0 { :supplier } else { :customer }
}

// Whether a paragraph has the customer pay `balance`, or the supplier repay it if it's negative.
spec fn asks_for(text: Str, balance: Money, currency: Currency, client: Party) -> Bool {
  if balance == 0 { return text.starts_with("No payment is needed.") }

  payer: Party = if balance > 0 { :customer } else { :supplier }
  sum = currency.show(balance.abs())
  match (payer, client) {
    (:customer, :supplier) => text.starts_with("Please pay {sum} ")
    (:customer, :customer) => text.starts_with("Please send an invoice for {sum}, ")
    (:supplier, :customer) => text.starts_with("Please repay or credit {sum} ")
    (:supplier, :supplier) => text.starts_with("Our client will repay or credit {sum} ")
  }
}

fn Facts.money(self, amount: Money) -> Text { @currency.show(amount.abs()) }

fn Facts.name(self, party: Party) -> Text { name_of(@contract, party) }

fn name_of(contract: Contract, party: Party) -> Text {
  given = if party == :supplier { contract.supplier } else { contract.customer }
  if given.is_blank() { "[the {party.name}]" } else { given.trim() }
}

fn Facts.error(self) -> Text {
  balance = @totals.balance()
  if balance > 0 { "underbilling" } else if balance < 0 { "overbilling" } else { "billing errors" }
}

// Such as "£12.00 underbilled".
fn Facts.verdict(self, shortfall: Money) -> Text {
  if shortfall == 0 { return "nothing owed either way" }
  "{@money(shortfall)} {if shortfall > 0 { "underbilled" } else { "overbilled" }}"
}

// Such as "the 4 invoices from April 2022 to January 2023".
fn invoices_between(first: Month, last: Month, count: Int) -> Text {
  if count == 1 { return "the invoice for {first.in_full()}" }
  "the {count} invoices from {first.in_full()} to {last.in_full()}"
}

// The invoices whose prices are final, or else those whose prices are provisional. One kind can lie
// between two stretches of the other, so each stretch is named.
fn these(invoices: [Checked], are_provisional: Bool = false) -> Text {
  var stretches = List<Text>(), from = 0
  for at, invoice in invoices {
    if invoice.is_provisional != are_provisional {
      from = at + 1
    } else if invoices.get(at + 1)?.is_provisional != are_provisional {
      stretches.push(invoices_between(invoices[from].month, invoice.month, at + 1 - from))
    }
  }

  stretches.join(" and ")
}

fn Facts.introduction(self) -> Text {
  "We act for {@name(@client)}. Under the contract, {@name(:supplier)} invoices "
    + "{@name(:customer)} each {@contract.period.noun}, at a price that follows an index."
}

fn Facts.finding(self) -> Text {
  "We have checked {these(@audit.invoices)}, and find {@verdict(@totals.balance())}. "
    + "The working is set out below."
}

fn Facts.clause(self) -> List<Text> {
  [describe(@audit.terms, @audit.index.name), clause_words.rounding(@audit.terms.clause)]
}

// Every final price up to the last that an invoice was checked against, since each may be built on
// the one before. A doubtful one that no invoice rests on doesn't hold the notice, but is left out.
fn Facts.prices(self) -> List<Paragraph> {
  var found = List<Paragraph>()
  for number in 0..=(@audit.invoices.last_where(it => not it.is_provisional)?.number else 0) {
    anniversary = @audit.anniversary(number) else continue
    if not @audit.status(number).is_sure() { continue }

    found.push(Paragraph {
      text: @price_from(number, anniversary.price),
      steps: working.working(@audit, anniversary, @currency),
    })
  }

  found
}

fn Facts.price_from(self, number: Int, price: Money) -> Text {
  from = @audit.terms.month_of(number).in_full()
  how = if @audit.terms.is_agreed(number) { ", as the parties agreed" } else { "" }
  "From {from}, the price is {@money(price)} a {@contract.period.noun}{how}."
}

fn Facts.invoices(self) -> List<Text> {
  (under, over, balance) = (@totals.under, @totals.over, @totals.balance())
  sum = if under > 0 and over > 0 {
    "{@verdict(under)}, less {@verdict(-over)}, leaves {@verdict(balance)}."
  } else {
    "That comes to {@verdict(balance)}."
  }

  runs = billing.runs(@audit.terms, @audit.anniversaries, @contract.invoices)
  runs.filter_map(run => @run(run)) + [sum]
}

// It's none unless the run has a final price.
fn Facts.run(self, run: Run) -> Text? {
  invoice = try run.checked
  if invoice.is_provisional { return none }

  each_of = if run.count == 1 { "" } else { "each of " }
  which = invoices_between(run.first, run.last, run.count)
  charged = "On {each_of}{which}, {@money(run.billed)} was billed"
  if run.billed == invoice.due { return "{charged}, which is correct." }

  short = invoice.shortfall()
  sum = "{run.count} × {@money(short)} = {@verdict(short * run.count)}"
  "{charged} where {@money(invoice.due)} was due: {sum}."
}

fn Facts.provisional(self) -> List<Text> {
  waiting = @audit.invoices.filter(it => it.is_provisional)
  if waiting.is_empty() { return [] }

  left_out = these(@audit.invoices, are_provisional: true)
  missing = list_months(missing_months(@audit, waiting.map(it => Int(it.number))))
  [
    "This notice leaves out {left_out}, since the price is provisional until we have the "
      + "index for {missing}. The figures so far suggest {@verdict(@totals.provisional)}.",
  ]
}

fn Facts.other_reading(self, book: Book) -> List<Text> {
  clause = @contract.other_reading else return []
  if not @options.answers_other_reading { return [] }

  other = book.audit(@contract, clause)
  totals = other.totals else return []
  outcome = if other.invoices.all(it => it.is_provisional) {
    "none of these prices would be final yet"
  } else {
    "{these(other.invoices)} would show {@verdict(totals.balance())}"
  }

  reading = differences(book, @audit.terms, clause)
  ["It may be said that {reading}. We do not accept that reading. On it, {outcome}."]
}

fn Facts.request(self) -> Text {
  claim asks_for(result, @totals.balance(), @currency, @client)

  balance = @totals.balance()
  (sum, within) = (@money(balance), "within {@options.days.with_noun("day", "days")}")
  if balance == 0 {
    return "No payment is needed. Please confirm {within} that you agree."
  }

  asked = match (@client, balance > 0) {
    (:supplier, true) => "Please pay {sum} {within}."
    (:customer, false) => "Please repay or credit {sum} {within}."
    (:supplier, false) => "Our client will repay or credit {sum} {within}. Please confirm which."
    (:customer, true) => "Please send an invoice for {sum}, which our client will pay {within}."
  }

  "{asked} That sum leaves out any interest or tax. Our client's rights are reserved."
}
