// Everything that a person has entered, and the audit that's worked out from it.
import json { Json }
import ./amounts { Currency }
import ./billing { Checked, Totals }
import ./clause { Clause }
import ./contract { Contract }
import ./index { Index, Series }
import ./schedule { Anniversary, Terms, Year }

pub data Book {
  currency: Currency = :pound,
  indexes: Map<Int, Index> = Map(),
  contracts: Map<Int, Contract> = Map(),
}

pub Book is Json

fn unused_id(ids: [Int]) -> Int {
  claim not ids.has(result)

  (ids.max() else 0) + 1
}

// Returns the new contract's id.
pub fn Book.add_contract(edit self, take contract: Contract) -> Int {
  id = unused_id(@contracts.keys())
  @contracts[id] = contract
  id
}

// Returns the new index's id.
pub fn Book.add_index(edit self, take index: Index) -> Int {
  id = unused_id(@indexes.keys())
  @indexes[id] = index
  id
}

// Returns false, and leaves the index, if a contract goes by it.
pub fn Book.remove_index(edit self, id: Int) -> Bool {
  if @contracts.any((_, contract) => contract.uses_index(id)) { return false }

  @indexes.retain((other, _) => other != id)
  true
}

// The names of the contracts whose base month is too late, on either reading.
pub fn Book.late_bases(self) -> List<Text> {
  @contracts.values().filter(contract => contract.has_late_base()).map(contract => contract.name)
}

// An index that isn't there has no figures, so every price that needs it is provisional.
pub fn Book.index(self, id: Int) -> Index {
  @indexes.get(id) else Index { name: "missing index", series: [Series { name: "" }] }
}

// A contract's prices and its invoices, on one reading of its clause.
pub data Audit {
  terms: Terms,
  index: Index,
  anniversaries: List<Anniversary>,
  invoices: List<Checked>,
  totals: Totals,
}

pub fn Book.audit(self, contract: Contract, clause: Clause) -> Audit {
  terms = contract.terms_on(clause)
  index = @index(clause.index_id)
  anniversaries = schedule.schedule(terms, index)
  invoices = billing.check_all(terms, anniversaries, contract.invoices)
  Audit { terms, index, anniversaries, invoices, totals: billing.totals(invoices) }
}

// The year that begins at an anniversary, or none if that has no price.
pub fn Audit.year(self, number: Int) -> Year? {
  if not (0 <= number <= @anniversaries.size) { return none }
  schedule.year(@terms, @anniversaries, number)
}

// Whether some years of the term have no price, so that their invoices haven't been checked.
pub fn Audit.is_cut_short(self) -> Bool { @anniversaries.size < @terms.years - 1 }

// The totals of just that year's invoices.
pub fn Audit.totals_in(self, number: Int) -> Totals {
  billing.totals(@invoices.filter(invoice => invoice.number == number))
}
