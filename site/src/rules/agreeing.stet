// The proofs of what an agreed price leaves alone. None of this is part of the page.
import ./anniversary { Anniversary }
import ./billing { Invoices, owed }
import ./index { Index }
import ./schedule { basis }
import ./schedule_spec { is_schedule }
import ./terms { Terms }

// Whether two sets of terms differ in nothing but prices that are agreed after anniversary `last`.
spec fn match_up_to(terms: Terms, changed: Terms, last: Int) -> Bool {
  identical(changed, Terms { ..terms, agreed: changed.agreed })
    and every number in 1..=last { changed.agreed_price(number) == terms.agreed_price(number) }
}

// To enter, change or remove an agreed price changes no anniversary before it.
pub proof fn agreeing_keeps_earlier_prices(
  terms: Terms,
  changed: Terms,
  index: Index,
  was: [Anniversary?],
  now: [Anniversary?],
  last: Size,
) {
  require match_up_to(terms, changed, last), last < was.size
  require is_schedule(terms, index, was), is_schedule(changed, index, now)
  claim every number in 0..=last { now[number] == was[number] }

  if last == 0 { return }

  agreeing_keeps_earlier_prices(terms, changed, index, was, now, last - 1)
  if not terms.has_late_base() and not terms.is_agreed(last) {
    prove changed.last_agreed(last) == terms.last_agreed(last)
    prove basis(changed, now, last) == basis(terms, was, last)
  }
}

// Once the agreed prices are as they were, so is every anniversary, and what's owed on any
// invoices.
pub proof fn removing_puts_prices_back(
  terms: Terms,
  changed: Terms,
  index: Index,
  was: [Anniversary?],
  now: [Anniversary?],
  invoices: Invoices,
) {
  require match_up_to(terms, changed, terms.years - 1)
  require is_schedule(terms, index, was), is_schedule(changed, index, now)
  claim now == was
  claim owed(changed, now, invoices) == owed(terms, was, invoices)

  agreeing_keeps_earlier_prices(terms, changed, index, was, now, was.size - 1)
}

// Whether two contracts have the same clause, and the same agreed prices and figures from
// anniversary `first` on. Their starting prices, and all that came in between, may differ.
spec fn match_from(
  terms: Terms,
  index: Index,
  other: Terms,
  other_index: Index,
  first: Int,
) -> Bool {
  identical(other, Terms { ..terms, price: other.price, agreed: other.agreed })
    and every number in first..terms.years {
      month = terms.index_month(number)
      other.agreed_price(number) == terms.agreed_price(number)
        and other_index.has(month) == index.has(month)
        and other_index.look_up(month) == index.look_up(month)
    }
}

// Nothing that came before an agreed price affects any price after it, or whether that's final. So
// an excess that the cap held back can't, and nor can a missing figure or a number that's too
// large.
pub proof fn agreeing_settles_the_past(
  terms: Terms,
  index: Index,
  other: Terms,
  other_index: Index,
  was: [Anniversary?],
  now: [Anniversary?],
  agreed: Size,
  last: Size,
) {
  require terms.is_agreed(agreed), agreed <= last < was.size
  require match_from(terms, index, other, other_index, agreed)
  require is_schedule(terms, index, was), is_schedule(other, other_index, now)
  claim every number in agreed..=last { now[number] == was[number] }

  if last == agreed { return }

  agreeing_settles_the_past(terms, index, other, other_index, was, now, agreed, last - 1)
  if not terms.has_late_base() and not terms.is_agreed(last) {
    prove other.last_agreed(last) == terms.last_agreed(last)
    prove basis(other, now, last) == basis(terms, was, last)
  }
}
