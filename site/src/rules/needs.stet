// Which of an index's figures the contracts go by.
import ./book { Book }
import ./clause { Clause }
import ./contract { Contract }
import ./month { Month }

// The names of the contracts that read the index in each month, on either reading of their clause.
pub fn readers(book: Book, index_id: Int) -> Map<Month, List<Text>> {
  var found = Map<Month, List<Text>>()
  for _, contract in book.contracts {
    for month in months_read(contract, index_id) {
      found.get_or_insert(month, []).push(contract.name)
    }
  }

  found
}

fn months_read(contract: Contract, index_id: Int) -> Set<Month> {
  var months = Set<Month>()
  for clause in contract.readings() {
    if clause.index_id != index_id { continue }

    terms = contract.terms_on(clause)
    for number in 0..terms.years {
      if terms.needs_figure(number) { _ = months.add(terms.index_month(number)) }
    }
  }

  months
}

// The months before `now` that a contract needs and the index lacks, oldest first.
pub fn overdue(book: Book, index_id: Int, now: Month) -> List<Month> {
  index = book.index(index_id)
  readers(book, index_id).keys().filter(month => month < now and not index.has(month)).sorted()
}
