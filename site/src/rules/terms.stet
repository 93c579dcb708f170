// A contract's terms, and the calendar of anniversaries that they give.
//
// Anniversaries are known everywhere by their number, and number 0 is the start.
import ./amounts { Price }
import ./clause { Clause }
import ./month { Month }

pub const max_years = 99

pub type Years = Int where 1 <= it <= max_years, "must be from 1 to 99"

// All that a contract's prices depend on, apart from the index. `price` is for the first year.
pub data Terms {
  start: Month,
  years: Years,
  price: Price,
  clause: Clause,
  // The prices that the parties agreed, by the month of their anniversary.
  agreed: Map<Month, Price> = Map(),
}

// The month of an anniversary.
pub fn Terms.month_of(self, number: Int) -> Month {
  claim result.count == @start.count + 12 * number

  @start.plus(12 * number)
}

// The number of the last anniversary up to a month, which is negative before the start.
pub fn Terms.number_at(self, month: Month) -> Int { (month.count - @start.count).floor_div(12) }

// The month whose index figure an anniversary goes by. Number 0 has the base month.
pub fn Terms.index_month(self, number: Int) -> Month {
  claim if number >= 1 { result.count == @start.count + 12 * number - @clause.delay }
  claim if number == 0 {
    result.count == (@clause.base_month?.count else (@start.count - @clause.delay))
  }

  if number == 0 and @clause.base_month is some(base_month) { return base_month }
  @month_of(number).plus(-@clause.delay)
}

// A base month that's as late as the first anniversary's figure would measure the index backward.
pub fn Terms.has_late_base(self) -> Bool {
  claim result
    == (@clause.base_month is some(base) and base.count >= @start.count + 12 - @clause.delay)

  @index_month(0) >= @index_month(1)
}

// Whether one of the term's anniversaries is in this month. The start isn't one.
pub fn Terms.is_anniversary(self, month: Month) -> Bool {
  claim result == any number in 1..@years { month.count == @start.count + 12 * number }

  number = @number_at(month)
  1 <= number < @years and @month_of(number) == month
}

// The first month that has an agreed price and no anniversary.
pub fn Terms.stranded(self) -> Month? {
  claim (result is none) == every month, _ in @agreed { @is_anniversary(month) }

  @agreed.keys().filter(month => not @is_anniversary(month)).min()
}

// The start never has one.
pub fn Terms.agreed_price(self, number: Int) -> Price? {
  claim result == if number >= 1 { @agreed.get(@month_of(number)) } else { none }

  if number < 1 { return none }
  @agreed.get(@month_of(number))
}

pub fn Terms.is_agreed(self, number: Int) -> Bool { @agreed_price(number) is not none }

// The last anniversary before this one whose price was agreed, or else the start.
pub fn Terms.last_agreed(self, number: Int) -> Int {
  claim result == 0 or (0 < result < number and @is_agreed(result))
  claim every since in result + 1..number {
    if @agreed_price(since) returns price { price is none }
  }

  var last = 0
  for month, _ in @agreed {
    invariant every done, _ in @agreed {
      if not _rest.has(done) and @month_of(@number_at(done)) == done {
        not (last < @number_at(done) < number)
      }
    }

    earlier = @number_at(month)
    if last < earlier < number and @month_of(earlier) == month { last = earlier }
  }

  last
}

// The earlier anniversaries that a price is built on, which are all those from `first` to `last`.
// `first` is the start or an agreed price, and `last` is the one that the price is worked out from.
pub data Footing { first: Int, last: Int }

// This is for a price that's worked out, since the start and an agreed price are built on nothing.
// The price, its doubts and the figures that it waits for all go by this.
pub fn Terms.footing(self, number: Int) -> Footing {
  first = @last_agreed(number)
  Footing { first, last: if @clause.builds_on_last() { number - 1 } else { first } }
}
