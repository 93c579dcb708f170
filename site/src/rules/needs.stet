// Which of an index's figures the contracts go by, and which of those are missing.
import ./book { Audit, Book }
import ./clause { Clause }
import ./contract { Contract }
import ./month { Month }
import ./terms { Footing, Terms }

// The names of the contracts that read the index in each month, on either reading of their clause.
pub fn readers(book: Book, index_id: Int) -> Map<Month, List<Text>> {
  var found = Map<Month, List<Text>>()
  for _, contract in book.contracts {
    for month in months_read(contract, index_id) {
      found.get_or_insert(month, []).push(contract.name)
    }
  }

  found
}

fn months_read(contract: Contract, index_id: Int) -> Set<Month> {
  var months = Set<Month>()
  for clause in contract.readings() {
    if clause.index_id != index_id { continue }

    terms = contract.terms_on(clause)
    for number in 0..terms.years {
      if needs_figure(terms, number) { _ = months.add(terms.index_month(number)) }
    }
  }

  months
}

// Whether some price is measured to an anniversary's figure, or from it. Number 0 has the base
// month.
fn needs_figure(terms: Terms, number: Int) -> Bool {
  is_worked_out(terms, number) or is_worked_out(terms, number + 1)
}

// Whether it's an anniversary within the term, whose price is left to the clause.
fn is_worked_out(terms: Terms, number: Int) -> Bool {
  1 <= number < terms.years and not terms.is_agreed(number)
}

// The months before `now` that a contract needs and the index lacks, oldest first.
pub fn overdue(book: Book, index_id: Int, now: Month) -> List<Month> {
  index = book.index(index_id)
  readers(book, index_id).keys().filter(month => month < now and not index.has(month)).sorted()
}

// The months whose missing figures keep these anniversaries' prices provisional, oldest first.
pub fn missing_months(audit: Audit, numbers: [Int]) -> List<Month> {
  used = Set.of(Set.of(numbers).keys().flat_map(number => figures_for(audit.terms, number)))
  used.keys().sorted().map(n => audit.terms.index_month(n)).filter(it => not audit.index.has(it))
}

// The anniversaries whose figures a worked-out price rests on.
fn figures_for(terms: Terms, number: Int) -> List<Int> {
  Footing { first, last } = terms.footing(number)
  List.filled_by(last + 1 - first, offset => first + offset) + [number]
}
