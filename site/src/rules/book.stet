// Everything that a person has entered, and the audit that's worked out from it.
import json { Json }
import ./amounts { Currency }
import ./anniversary { Anniversary, Year }
import ./billing { Checked, Totals }
import ./clause { Clause }
import ./contract { Contract }
import ./hold { Hold, is_held }
import ./index { Index, Series }
import ./month { Month }
import ./schedule
import ./terms { Terms }

pub data Book {
  currency: Currency = :pound,
  indexes: Map<Int, Index> = Map(),
  contracts: Map<Int, Contract> = Map(),
}
  where @contracts.all((_, contract) => contract.terms.stranded() is none),
    "can't have an agreed price that's on no anniversary"

pub Book is Json

fn unused_id(ids: [Int]) -> Int {
  claim not ids.has(result)

  (ids.max() else 0) + 1
}

// Returns the new contract's id.
pub fn Book.add_contract(edit self, take contract: Contract) -> Int {
  claim every id, kept in old @contracts { identical(@contracts.get(id), some(kept)) }

  id = unused_id(@contracts.keys())
  @contracts[id] = contract
  id
}

// Returns the new index's id.
pub fn Book.add_index(edit self, take index: Index) -> Int {
  claim every id, kept in old @indexes { identical(@indexes.get(id), some(kept)) }

  id = unused_id(@indexes.keys())
  @indexes[id] = index
  id
}

// Returns false, and leaves the index, if a contract goes by it.
pub fn Book.remove_index(edit self, id: Int) -> Bool {
  claim result == every _, contract in @contracts {
    contract.terms.clause.index_id != id and contract.other_reading?.index_id != id
  }

  claim every other, kept in old @indexes {
    identical(@indexes.get(other), if result and other == id { none } else { some(kept) })
  }

  if @contracts.any((_, contract) => contract.uses_index(id)) { return false }

  @indexes.retain((other, _) => other != id)
  true
}

// The names of the contracts whose base month is too late, on either reading.
pub fn Book.late_bases(self) -> List<Text> {
  @contracts.values().filter(contract => contract.has_late_base()).map(contract => contract.name)
}

// An index that isn't there has no figures, so every price that needs it is provisional.
pub fn Book.index(self, id: Int) -> Index {
  claim if @indexes.has(id) {
    identical(result, @indexes[id])
  } else {
    every month: Month { not result.has(month) }
  }

  @indexes.get(id) else Index { name: "missing index", series: [Series { name: "" }] }
}

// A contract's prices and its invoices, on one reading of its clause.
pub data Audit {
  terms: Terms,
  index: Index,
  // These are by number, from the start. One that has no price is none.
  anniversaries: List<Anniversary?>,
  invoices: List<Checked>,
  holds: List<Hold>,
  // A held reading has none, so nothing can show them or add them up.
  totals: Totals?,
}

pub fn Book.audit(self, contract: Contract, clause: Clause) -> Audit {
  claim is_audit(self, contract, clause, result)
  claim if result.totals is some(totals) {
    totals.under.units - totals.over.units
      == billing.owed(result.terms, result.anniversaries, contract.invoices)
  }

  terms = contract.terms_on(clause)
  index = @index(clause.index_id)
  anniversaries = schedule.schedule(terms, index)
  invoices = billing.check_all(terms, anniversaries, contract.invoices)
  holds = hold.holds(contract, clause, index, anniversaries)
  totals: Totals? = if holds.is_empty() { billing.totals(invoices) } else { none }
  Audit { terms, index, anniversaries, invoices, holds, totals }
}

// Whether an audit goes by this reading, that reading's index, and this contract's invoices. A hold
// takes away its totals, and nothing else.
pub spec fn is_audit(book: Book, contract: Contract, clause: Clause, audit: Audit) -> Bool {
  identical(audit.terms, Terms { ..contract.terms, clause })
    and identical(audit.index, book.index(clause.index_id))
    and audit.anniversaries == schedule.schedule(audit.terms, audit.index)
    and audit.invoices == billing.check_all(audit.terms, audit.anniversaries, contract.invoices)
    and if is_held(contract, clause, audit.index, audit.anniversaries) {
      not audit.holds.is_empty() and audit.totals is none
    } else {
      audit.holds.is_empty() and audit.totals == billing.totals(audit.invoices)
    }
}

// A contract as the page shows it.
pub data Entry { key id: Int, contract: Contract, audit: Audit }

// Every contract in its order, audited on its first reading.
pub fn Book.entries(self) -> List<Entry> {
  claim result.map(entry => entry.id) == @contracts.keys()
  claim every entry in result {
    identical(entry.contract, @contracts[entry.id])
      and is_audit(self, entry.contract, entry.contract.terms.clause, entry.audit)
  }

  @contracts.map((id, contract) => {
    Entry { id, contract, audit: @audit(contract, contract.terms.clause) }
  })
}

// The year that begins at an anniversary, or none if that has no price.
pub fn Audit.year(self, number: Int) -> Year? {
  claim (result is not none) == (@anniversaries.get(number) is some(some(_)))
  claim if result is some(year) { year == schedule.year(@terms, @anniversaries, number) }

  schedule.year(@terms, @anniversaries, number)
}

// It's none for one that has no price.
pub fn Audit.anniversary(self, number: Int) -> read Anniversary? { try @anniversaries.get(number) }

// The numbers of the years that have a price.
pub fn Audit.priced_years(self) -> List<Int> {
  List.filled_by(@terms.years, number => number).filter(number => @year(number) is not none)
}

// Whether some years of the term have no price.
pub fn Audit.is_cut_short(self) -> Bool { @anniversaries.any(it => it is none) }

pub fn Audit.doubtful_links(self, number: Int) -> List<Size> {
  hold.doubtful_links(@terms, @index, @anniversaries, number)
}

// How sure a price is.
pub table Status           | label: Str                 | is_provisional: Bool | is_doubtful: Bool {
  final                    | "final"                    | false                | false
  agreed                   | "agreed"                   | false                | false
  provisional              | "provisional"              | true                 | false
  doubtful                 | "doubtful"                 | false                | true
  provisional_and_doubtful | "provisional and doubtful" | true                 | true
}

// Whether a price can be relied on, as it can if it's final or agreed.
pub fn Status.is_sure(self) -> Bool {
  claim result == (self is :final | :agreed)

  not (@is_provisional or @is_doubtful)
}

// That of a year that has a price. Whatever shows or exports a price marks it by this.
pub fn Audit.status(self, number: Int) -> Status {
  claim result.is_doubtful == hold.is_doubtful(@terms, @index, @anniversaries, number)
  claim result.is_provisional == (@year(number)?.is_provisional == true)

  match (@year(number)?.is_provisional == true, not @doubtful_links(number).is_empty()) {
    (true, true) => :provisional_and_doubtful
    (true, false) => :provisional
    (false, true) => :doubtful
    (false, false) => if @terms.is_agreed(number) { :agreed } else { :final }
  }
}

// Why a year within the term can have no price. A base month that's too late leaves every year
// after the first without one.
pub type NoPrice = late_base | too_large

// That's for whichever of this reading's years have none.
pub fn Audit.why_no_price(self) -> NoPrice {
  if @terms.has_late_base() { :late_base } else { :too_large }
}

pub fn Audit.is_held(self) -> Bool { @totals is none }

// The totals of just that year's invoices.
pub fn Audit.totals_in(self, number: Int) -> Totals? {
  claim (result is none) == (@totals is none)

  if @is_held() { return none }
  billing.totals(@invoices.filter(invoice => invoice.number == number))
}
