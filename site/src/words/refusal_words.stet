// Why terms can't be saved, or a book needs correcting, in words.
import ../rules/book { Book }
import ../rules/correction { Refusal }

pub const late_base =
  "The base month has to be before the month that the first anniversary goes by."

pub const late_second_base =
  "That would leave the second reading's base month too late. Change or drop that reading first."

const second_floor_above_cap =
  "That would put the second reading's floor above its cap. Change or drop that reading first."

const second_margin = "That would give the second reading a margin from the starting price, which isn't allowed. Change or drop that reading first."

const second_one_year_carry = "That would have the second reading carry an excess for one year from the starting price, which isn't allowed. Change or drop that reading first."

pub fn explain(refusal: Refusal) -> Text {
  match refusal {
    :late_base => late_base
    :late_second_base => late_second_base
    :second_floor_above_cap => second_floor_above_cap
    :second_margin => second_margin
    :second_one_year_carry => second_one_year_carry
    :stranded_price(month) => "That would leave the price agreed for {month.in_full()} on no "
      + "anniversary. Remove that price first, under Prices."
  }
}

pub fn late_base_warning(book: Book) -> Text? {
  names = book.late_bases()
  if names.is_empty() { return none }

  "A reading of {names.join(", and of ")} has a base month that's too late, so it gives no price "
    + "after the first year. {late_base}"
}
