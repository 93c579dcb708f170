// Money, percentages and index figures. All are exact decimals, and none is ever a float.

pub type Money = Decimal(2)

// What one invoice can be for.
pub type Price = Money where 0 <= it <= 1_000_000_000_000, "must be from 0 to a trillion"

// A number of percentage points, so 2.5 means 2.5%.
pub type Percent = Decimal(6)

// How many of a Percent's units make 100%.
pub const whole = 100_000_000
claim Percent(100).units == whole

pub type Points = Decimal(3)

// A published value of an index, such as 131.5.
pub type Figure = Points where 0 < it <= 10_000_000, "must be more than 0, and at most 10 million"

pub table Currency | symbol: Str | label: Str {
  pound            | "£"         | "£ Pounds"
  euro             | "€"         | "€ Euros"
  dollar           | "$"         | "$ Dollars"
  franc            | "CHF "      | "CHF Francs"
  krona            | "kr "       | "kr Kronor"
  rupee            | "₹"         | "₹ Rupees"
}

// Such as "£1,250.00".
pub fn Currency.show(self, amount: Money) -> Text {
  cents = amount.units.abs()
  sign = if amount < 0 { "−" } else { "" }
  "{sign}{@symbol}{(cents / 100).with_commas()}.{(cents % 100).zero_pad(2)}"
}

// The same, with a plus sign on an increase.
pub fn Currency.show_signed(self, amount: Money) -> Text {
  if amount > 0 { "+{@show(amount)}" } else { @show(amount) }
}

// Such as "2.5%".
pub fn show_percent(rate: Percent) -> Text {
  sign = if rate < 0 { "−" } else { "" }
  "{sign}{without_last_zeros("{rate.abs()}")}%"
}

// The same, with a plus sign on an increase.
pub fn show_change(rate: Percent) -> Text {
  if rate > 0 { "+{show_percent(rate)}" } else { show_percent(rate) }
}

// A figure keeps one decimal place at least, as it does when it's published.
pub fn show_figure(figure: Points) -> Text {
  digits = without_last_zeros("{figure}")
  if digits.has('.') { digits } else { "{digits}.0" }
}

// Turns "2.500" into "2.5", and "20.00" into "20". The text has to have a decimal point.
pub fn without_last_zeros(decimal: Str) -> Text {
  var kept = decimal
  while kept.strip_suffix("0") is some(shorter) { kept = shorter }
  kept.strip_suffix(".") else kept
}
