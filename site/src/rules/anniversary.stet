// One anniversary's price, with how it was reached, and what it hands on to the next.
import ./amounts { Percent, Price }
import ./clause { Clause, Increase }
import ./index { Lookup }
import ./level { Change }

// A price that the index moves from, with the number of the anniversary whose figure goes with it.
pub data Anchor { number: Int, price: Price }

// What one year of a contract hands on to the next.
pub data Year { price: Price, carried: Percent, anchor: Anchor, is_provisional: Bool }

// Where the index would take a price, but for the floor and the cap. `change` is only for show.
pub data Target { anchor: Anchor, change: Change, index_price: Price }

// How a price was reached. On either method, `built_on` is the price that it was worked out from,
// which is the last one if the clause builds on that.
pub type Route =
  | start
  | agreed
  | from_last(built_on: Price, increase: Increase)
  | from_start(built_on: Price, target: Target)

// An anniversary, with its working. A lookup is none if the index has no figure that early, or if
// the price needs none.
pub data Anniversary {
  number: Int,
  from: Lookup? = none,
  to: Lookup? = none,
  route: Route,
  price: Price,
  is_provisional: Bool = false,
}

// The year that it begins.
pub fn Anniversary.year(self, clause: Clause) -> Year {
  Anniversary { number, route, price, is_provisional, .. } = self
  own = Anchor { number, price }
  match route {
    :start | :agreed => Year { price, carried: 0, anchor: own, is_provisional }
    :from_last(_, increase) => Year {
      price,
      carried: increase.carried,
      anchor: own,
      is_provisional,
    }
    :from_start(_, target) => {
      // To start afresh from a price that the cap has lowered is what loses the excess.
      is_lost = clause.excess == :lost and price < target.index_price
      Year { price, carried: 0, anchor: if is_lost { own } else { target.anchor }, is_provisional }
    }
  }
}

pub fn Anniversary.is_agreed(self) -> Bool { @route is :agreed }

// Whether its two figures are on different sides of the link that leads to a base.
pub fn Anniversary.crosses_link(self, base: Size) -> Bool {
  (some(from), some(to)) = (@from, @to) else return false
  min(from.base, to.base) < base <= max(from.base, to.base)
}
