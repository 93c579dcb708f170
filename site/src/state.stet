// The book, which is saved in the browser, and all that's worked out from it.
import storage
import ./example
import ./rules/amounts { Money }
import ./rules/book { Audit, Book }
import ./rules/contract { Contract }

pub data Entry { key id: Int, contract: Contract, audit: Audit }

live store = storage.slot("price-index-grid", example.book())

pub live book = @store.value
pub live entries = audit_all(@book)

fn audit_all(audited: Book) -> List<Entry> {
  audited.contracts.map((id, contract) => {
    Entry { id, contract, audit: audited.audit(contract, contract.terms.clause) }
  })
}

// Shows an amount in the book's currency.
pub fn money(amount: Money) -> Text { @book.currency.show(amount) }
