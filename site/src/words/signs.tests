import ../rules/amounts { Money, Percent }

fn rate(typed: Str) -> Percent? { Percent.read(try without_percent(typed)) }

test rate {
  "4%"      => 4
  " 2.5 % " => 2.5
  "−3%"     => -3
  "4,5%"    => 4.5
  "%"       => none
  "4%%"     => none
  "£4"      => none
}

fn pounds(typed: Str) -> Money? { Money.read(try without_currency(typed, :pound)) }

test pounds {
  "£18,500"    => 18_500
  "£ 18500.5"  => 18_500.50
  "£12,50,000" => 1_250_000
  "£18,50"     => none
  "£1850,000"  => none
  "£18.500"    => none
  "£1.2,"      => none
  "£,500"      => none
  "€18,500"    => none
  "£"          => none
}

test "an amount can be typed just as the page shows it" (cents: u32, currency: Currency) {
  price = Money.units(Int(cents) * 23)
  expect without_currency(currency.show(price), currency) == "{price}"
}
