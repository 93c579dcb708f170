// A contract's indexation clause, and what it makes of one year's movement in the index.
import ./amounts { Percent, Price, Money, whole }
import ./level { Change, Rounding, nearest }
import ./month { Month }

pub const max_delay = 24

pub type Delay = Int where 0 <= it <= max_delay, "must be from 0 to 24 months"
pub type Floor = Percent where -100 <= it <= 100, "must be from -100 to 100"
pub type Cap = Percent where 0 <= it <= 100, "must be from 0 to 100"
pub type Share = Int where 1 <= it <= 100, "must be from 1 to 100"
pub type Margin = Percent where -20 <= it <= 20, "must be from -20 to 20"

// What becomes of the part of an increase that's above the cap.
pub type Excess = lost | carried_one_year | carried_until_used

// What each anniversary's price is worked out from.
pub type Method = last_price | starting_price

pub data Clause {
  index_id: Int,
  // The month that the first anniversary is measured from, if the clause names one.
  base_month: Month? = none,
  // How many months before each anniversary the index is read.
  delay: Delay = 0,
  floor: Floor? = none,
  cap: Cap? = none,
  excess: Excess = :lost,
  rounding: Rounding = :two_places,
  method: Method = :last_price,
  // The percentage of the index's change that the price follows, and the points added to that.
  share: Share = 100,
  margin: Margin = 0,
}
  where is_in_order(@floor, @cap), "can't have a floor that's above its cap",
    allows_margin(@method, @margin),
    "can't have a margin from the starting price, since there's no yearly change to add it to",
    allows_excess(@method, @cap, @excess),
    "can't carry an excess for just one year from the starting price, since no part of it belongs to one year"

pub fn is_in_order(floor: Floor?, cap: Cap?) -> Bool {
  if floor is some(least) and cap is some(most) { least <= most } else { true }
}

pub fn allows_margin(method: Method, margin: Margin) -> Bool {
  claim result == not (method == :starting_price and margin != 0)

  method == :last_price or margin == 0
}

pub fn allows_excess(method: Method, cap: Cap?, excess: Excess) -> Bool {
  claim result
    == not (method == :starting_price and cap is not none and excess == :carried_one_year)

  method == :last_price or cap is none or excess != :carried_one_year
}

// Whether each price is built on the one before. If not, it's built on just the starting price, or
// on the agreed price that has replaced it.
pub fn Clause.builds_on_last(self) -> Bool {
  claim result == not (@method == :starting_price and @floor is none and @cap is none)

  @method == :last_price or @floor is not none or @cap is not none
}

// From the starting price, the index's change is only for show, and `rounding` plays no part.
pub fn Clause.change_rounding(self) -> Rounding {
  if @method == :last_price { @rounding } else { :two_places }
}

// How one anniversary's increase is made up, in percentage points.
pub data Increase {
  change: Percent,    // The index's own movement.
  adjusted: Percent,  // The clause's share of that, with its margin.
  brought: Percent,   // What earlier years held back for this one.
  applied: Percent,   // What the price goes up by.
  top_up: Percent,    // What the floor added.
  carried: Percent,   // What's held back for the next anniversary.
  lost: Percent,      // What the cap took for good.
}

// The clause's share of a change, to a Percent's six places.
pub fn Clause.share_of(self, change: Change) -> Percent {
  claim result.units == nearest(change.units * @share, 100)

  Percent.units(change.units * @share).div(100, :half_up)
}

// Adds what was brought forward to the adjusted change, and keeps the sum between the floor and the
// cap.
pub fn Clause.increase(self, change: Change, brought: Percent) -> Increase {
  require brought >= 0

  claim result.change == change and result.brought == brought
  claim result.adjusted.units == adjusted_change(self, change.units)
  claim if @share == 100 and @margin == 0 { result.adjusted == change }
  claim result.applied.units == bounded(self, result.adjusted.units + brought.units)
  claim if @floor is some(floor) { result.applied >= floor }
  claim if @cap is some(cap) { result.applied <= cap }

  // Every point is accounted for, and only the floor adds any, and only the cap takes any away.
  claim result.applied + result.carried + result.lost == result.adjusted + brought + result.top_up
  claim result.top_up >= 0 and result.carried >= 0 and result.lost >= 0
  claim if result.top_up > 0 {
    @floor == result.applied and result.carried + result.lost == 0
  }

  claim if result.carried + result.lost > 0 { @cap == result.applied }

  // What's held back is kept for as long as the clause says, and no longer.
  claim match @excess {
    :lost => result.carried == 0
    :carried_one_year => result.carried == max(result.adjusted - result.applied, 0)
    :carried_until_used => result.lost == 0
  }

  adjusted: Percent = max(@share_of(change) + @margin, -100)
  wanted = adjusted + brought
  floored = max(wanted, @floor else wanted)
  applied = min(floored, @cap else floored)
  held_back = floored - applied

  carried: Percent = match @excess {
    :lost => 0
    :carried_one_year => max(adjusted - applied, 0)
    :carried_until_used => held_back
  }

  Increase {
    change,
    adjusted,
    brought,
    applied,
    top_up: floored - wanted,
    carried,
    lost: held_back - carried,
  }
}

// What takes the place of the index's change, in a Percent's units.
pub spec fn adjusted_change(clause: Clause, change: Int) -> Int {
  max(nearest(change * clause.share, 100) + clause.margin.units, -whole)
}

// A percentage kept between the clause's floor and its cap, in a Percent's units.
pub spec fn bounded(clause: Clause, wanted: Int) -> Int {
  if clause.floor is some(floor) and wanted < floor.units { return floor.units }
  if clause.cap is some(cap) and wanted > cap.units { return cap.units }
  wanted
}

// Whether `raised` is the nearest cent to `price` with `rate` added. Half a cent goes up.
pub spec fn is_raised(price: Price, rate: Percent, raised: Price) -> Bool {
  exact = price.units * (whole + rate.units)
  -whole < 2 * (raised.units * whole - exact) <= whole
}

// The price after an increase, to the nearest cent. It's none if that's too large to be a Price.
pub fn raise(price: Price, rate: Percent) -> Price? {
  require rate >= -100

  spec exact = price.units * (whole + rate.units)
  claim if result is some(raised) { is_raised(price, rate, raised) }
  claim if exact <= 100_000_000_000_000 * whole { result is not none }

  Price.of(try Money(price).mul_div(whole + rate.units, whole, :half_up))
}

// An index price, kept between the last price raised by the floor and raised by the cap. It's none
// if the floor takes it past what a Price can be.
pub fn Clause.limit(self, index_price: Price, last: Price) -> Price? {
  claim if result is some(price) { is_limited(self, index_price, last, price) }
  claim if result is none {
    @floor is some(floor) and last.units * (whole + floor.units) > 100_000_000_000_000 * whole
  }

  if @floor is some(floor) {
    least = try raise(last, floor)
    if index_price < least { return least }
  }

  if @cap is some(cap) and raise(last, cap) is some(most) and index_price > most { return most }
  index_price
}

// Whether a price keeps to the floor and the cap, and is above its index price only at the floor,
// and below it only at the cap.
pub spec fn is_limited(clause: Clause, index_price: Price, last: Price, price: Price) -> Bool {
  keeps_limits(clause, last, price)
    and (if price > index_price {
      clause.floor is some(floor) and is_raised(last, floor, price)
    })
    and (if price < index_price { clause.cap is some(cap) and is_raised(last, cap, price) })
}

// Whether a price has risen by no more than the cap and no less than the floor, but for half a
// cent.
pub spec fn keeps_limits(clause: Clause, last: Price, price: Price) -> Bool {
  (if clause.cap is some(cap) { rises_at_most(last, price, cap.units) })
    and (if clause.floor is some(floor) { rises_at_least(last, price, floor.units) })
}

pub spec fn rises_at_most(last: Price, price: Price, rate: Int) -> Bool {
  2 * (price.units - last.units) * whole <= 2 * last.units * rate + whole
}

spec fn rises_at_least(last: Price, price: Price, rate: Int) -> Bool {
  2 * (price.units - last.units) * whole >= 2 * last.units * rate - whole
}
