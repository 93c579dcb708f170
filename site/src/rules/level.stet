// The level of an index across its changes of base, and how far it moves between two months.
//
// A level is an exact fraction, and a movement is rounded just once, at the end. That's why the
// base in which the figures are stated can't make a difference to it.
import big { Integer }
import ./amounts { Figure, Money, Percent, Price, whole }

// Says that `earlier` on one base is the same level as `later` on the base that replaced it.
pub data Link { earlier: Figure = 100, later: Figure = 100 }

// A movement that the page can work with. Only a mistyped figure could give a larger one.
pub type Change = Percent where -100 <= it <= 1_000_000

// How a clause rounds the index's movement. `step` is the smallest movement, in a Percent's units.
pub table Rounding | places: Int | step: Int {
  one_place        | 1           | 100_000
  two_places       | 2           | 10_000
  four_places      | 4           | 100
  six_places       | 6           | 1
}

// The places that a notice names are the ones that the change is rounded to.
claim every rounding: Rounding { rounding.step * 10.pow(rounding.places) * 100 == whole }

// A figure on the index's first base, as the fraction `over / under`.
pub type Level { over: Integer, under: Integer }
  claim @over.value() > 0 and @under.value() > 0

// Takes a figure back through each of the links that lead to its base.
pub fn Level.of(figure: Figure, links: [Link]) -> Level {
  claim is_linked(result, figure, links)

  var over = Integer.from_int(figure.units), under = Integer.from_int(1)
  for link in links {
    over = over.mul_int(link.earlier.units)
    under = under.mul_int(link.later.units)
  }

  Level { over, under }
}

// Whether `level` is `figure`, multiplied by `earlier / later` for each link.
pub spec fn is_linked(level: Level, figure: Figure, links: [Link]) -> Bool {
  level.over.value() == figure.units * earlier_product(links)
    and level.under.value() == later_product(links)
}

spec fn earlier_product(links: [Link]) -> Int {
  claim result > 0

  last = links.last() else return 1
  earlier_product(links[..links.size - 1]) * last.earlier.units
}

spec fn later_product(links: [Link]) -> Int {
  claim result > 0

  last = links.last() else return 1
  later_product(links[..links.size - 1]) * last.later.units
}

// Whether each link's two figures are worth the same, if a point on base number n is worth
// `worth[n]` of some common unit.
pub spec fn links_agree(links: [Link], worth: [Int]) -> Bool {
  links.size < worth.size and (every point in worth { point > 0 }) and every at, link in links {
    link.earlier.units * worth[at] == link.later.units * worth[at + 1]
  }
}

// Linking a figure back to the first base doesn't change what it's worth.
pub proof fn linking_keeps_worth(level: Level, figure: Figure, links: [Link], worth: [Int]) {
  require is_linked(level, figure, links), links_agree(links, worth)
  claim level.over.value() * worth[0] == figure.units * worth[links.size] * level.under.value()

  products_agree(links, worth)
}

proof fn products_agree(links: [Link], worth: [Int]) {
  require links_agree(links, worth)
  claim earlier_product(links) * worth[0] == later_product(links) * worth[links.size]

  if links.size > 0 { products_agree(links[..links.size - 1], worth) }
}

// The percentage by which the index moved, with a half rounded away from zero. It's none if that's
// too large to be a Change.
pub fn change(from: Level, to: Level, rounding: Rounding) -> Change? {
  spec units = movement(from, to, rounding)
  claim (result is not none) == (units <= 10_000 * whole)
  claim if result is some(percent) { percent.units == units }

  before = from.over.mul(to.under)
  after = to.over.mul(from.under)
  exact = after.sub(before).mul_int(whole)
  divisor = before.mul_int(rounding.step)
  steps = exact.div_rounded(divisor, :half_up) else panic("a level is more than 0")
  proof rounded_is_nearest(steps.value(), exact.value(), divisor.value())
  proof nearest_at_least(exact.value(), divisor.value(), -whole / rounding.step)

  Change.of(Percent.units(try steps.mul_int(rounding.step).to_int()))
}

// `to / from - 1` to the nearest step, in a Percent's units.
pub spec fn movement(from: Level, to: Level, rounding: Rounding) -> Int {
  before = from.over.value() * to.under.value()
  after = to.over.value() * from.under.value()
  nearest((after - before) * whole, before * rounding.step) * rounding.step
}

// A price that has followed `share` percent of the index's movement, to the nearest cent. It's none
// if that's too large to be a Price.
pub fn index_price(price: Price, share: Int, from: Level, to: Level) -> Price? {
  require 0 <= share <= 100

  spec cents = followed(price, share, from, to)
  claim (result is not none) == (cents <= 100_000_000_000_000)
  claim if result is some(found) { found.units == cents }
  claim if result is some(found) and found > price { is_rise(from, to) }

  before = from.over.mul(to.under)
  after = to.over.mul(from.under)
  divisor = before.mul_int(100)
  exact = divisor.add(after.sub(before).mul_int(share)).mul_int(price.units)
  rounded = exact.div_rounded(divisor, :half_up) else panic("a level is more than 0")
  proof rounded_is_nearest(rounded.value(), exact.value(), divisor.value())

  Price.of(Money.units(try rounded.to_int()))
}

pub spec fn is_rise(from: Level, to: Level) -> Bool {
  to.over.value() * from.under.value() > from.over.value() * to.under.value()
}

// `price × (1 + share% × (to / from - 1))`, to the nearest cent.
pub spec fn followed(price: Price, share: Int, from: Level, to: Level) -> Int {
  before = from.over.value() * to.under.value()
  after = to.over.value() * from.under.value()
  nearest(price.units * (100 * before + share * (after - before)), 100 * before)
}

// The whole number that's nearest to `n / d`, with a half going away from zero.
pub spec fn nearest(n: Int, d: Int) -> Int {
  if d <= 0 { return 0 }
  if n >= 0 { (2 * n + d) / (2 * d) } else { -((d - 2 * n) / (2 * d)) }
}

proof fn rounded_is_nearest(q: Int, n: Int, d: Int) {
  require d > 0, big.is_rounded_quotient(q, n, d, :half_up)
  claim q == nearest(n, d)
}

proof fn nearest_at_least(n: Int, d: Int, least: Int) {
  require d > 0, n >= least * d
  claim nearest(n, d) >= least
}

proof fn nearest_of_multiple(n: Int, d: Int, factor: Int) {
  require d > 0, factor > 0
  claim nearest(n * factor, d * factor) == nearest(n, d)
}

// Whether `restated` is `level` on another base, where every figure is `times / per` as large.
pub spec fn is_rescaled(level: Level, restated: Level, times: Int, per: Int) -> Bool {
  times > 0
    and per > 0
    and restated.over.value() * level.under.value() * per
      == level.over.value() * restated.under.value() * times
}

// The index moves by just the same percentage, and gives just the same index price, whichever base
// its figures are stated in.
pub proof fn base_is_irrelevant(
  from: Level,
  to: Level,
  new_from: Level,
  new_to: Level,
  times: Int,
  per: Int,
  rounding: Rounding,
  price: Price,
  share: Int,
) {
  require is_rescaled(from, new_from, times, per), is_rescaled(to, new_to, times, per)
  claim movement(new_from, new_to, rounding) == movement(from, to, rounding)
  claim followed(price, share, new_from, new_to) == followed(price, share, from, to)

  before = from.over.value() * to.under.value()
  after = to.over.value() * from.under.value()
  new_before = new_from.over.value() * new_to.under.value()
  new_after = new_to.over.value() * new_from.under.value()
  prove new_after * before * (times * per) == after * new_before * (times * per)
  prove new_after * before == after * new_before
  nearest_of_multiple((after - before) * whole, before * rounding.step, new_before)
  nearest_of_multiple((new_after - new_before) * whole, new_before * rounding.step, before)

  exact = price.units * (100 * before + share * (after - before))
  new_exact = price.units * (100 * new_before + share * (new_after - new_before))
  nearest_of_multiple(exact, 100 * before, new_before)
  nearest_of_multiple(new_exact, 100 * new_before, before)
}
