// Which contract is open under the grid and what's shown of it, and which index is open.
import ./rules/book { Entry }
import ./state

pub table Topic | label: Str {
  prices        | "Prices"
  invoices      | "Invoices"
  readings      | "Two readings"
  notice        | "Notice"
}

var chosen_id: Int? = none
var chosen_number: Int? = none
var chosen_index_id: Int? = none
pub var topic = Topic.prices

// The first contract is open until another is chosen, and again if that one goes.
pub live entry: Entry? =
  state.entries.first_where(it => it.id == @chosen_id) else state.entries.first()

pub live index_id: Int? = state.book.indexes.keys().first_where(id => id == @chosen_index_id)
  else state.book.indexes.keys().first()

// The anniversary whose working is shown, where 0 is the start.
pub live number: Int = if @entry is some(open) {
  number_in(open, @chosen_id, @chosen_number)
} else {
  0
}

// Until one is chosen, it's the first that's known to have been billed wrongly.
fn number_in(open: Entry, id: Int?, wanted: Int?) -> Int {
  if id == open.id and wanted is some(chosen) and chosen < open.contract.terms.years {
    return chosen
  }

  wrong = open.audit.invoices.first_where(it => {
    not open.audit.is_held() and not it.is_provisional and it.billed != it.due
  })

  wrong?.number else if open.audit.year(1) is none { 0 } else { 1 }
}

pub fn open_contract(id: Int) { (@chosen_id, @chosen_number) = (id, none) }

pub fn open_year(id: Int, anniversary: Int) {
  (@chosen_id, @chosen_number, @topic) = (id, anniversary, :prices)
}

pub fn show(next: Topic) { @topic = next }

pub fn open_index(id: Int) { @chosen_index_id = id }
