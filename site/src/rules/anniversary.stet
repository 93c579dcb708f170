// One anniversary's price, with how it was reached, and what it hands on to the next.
import ./amounts { Percent, Price }
import ./clause { Increase }
import ./index { Lookup }
import ./level { Change }

// A price that the index moves from, with the number of the anniversary whose figure goes with it.
pub data Anchor { number: Int, price: Price }

// What one year of a contract hands on to the next.
pub data Year { price: Price, carried: Percent, anchor: Anchor, is_provisional: Bool }

// Where the index would take a price, but for the floor and the cap. `change` is only for show.
pub data Target { anchor: Anchor, change: Change, index_price: Price }

// How a price was reached: on one of the methods, or by agreement.
pub type Route = from_last(Increase) | from_start(Target) | agreed

// An anniversary, with its working. A lookup is none if the index has no figure that early.
// `price_before` is that of the year that it's built on.
pub data Anniversary {
  number: Int,
  from: Lookup?,
  to: Lookup?,
  price_before: Price,
  route: Route,
  price: Price,
  is_provisional: Bool,
}

// An agreed price reads no figure, and is built on nothing but itself.
pub fn Anniversary.agreed(number: Int, price: Price) -> Anniversary {
  Anniversary {
    number,
    from: none,
    to: none,
    price_before: price,
    route: :agreed,
    price,
    is_provisional: false,
  }
}

pub fn Anniversary.is_agreed(self) -> Bool { @route is :agreed }

// Whether its two figures are on different sides of the link that leads to a base.
pub fn Anniversary.crosses_link(self, base: Size) -> Bool {
  (some(from), some(to)) = (@from, @to) else return false
  min(from.base, to.base) < base <= max(from.base, to.base)
}
