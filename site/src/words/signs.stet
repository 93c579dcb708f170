// Reads a number that's typed with its sign, such as "4%" or "£18,500".
//
// A field reads a plain number by itself, so these give none unless the sign is there. Otherwise
// they give the number as a program would write it, for the field's `on.input` to enter.
import ../rules/amounts { Currency }

// No percentage runs to thousands, so a comma can only be a decimal point.
pub fn without_percent(typed: Str) -> Text? {
  number = (try typed.trim().strip_suffix("%")).trim()
  if number.is_empty() { return none }
  number.replace("−", "-").replace(",", ".")
}

// An amount has to be written as the page writes it. Another currency's sign isn't taken, and nor
// is "£18,50" or "€18.500", which could be out by a thousand times.
pub fn without_currency(typed: Str, currency: Currency) -> Text? {
  number = (try typed.trim().strip_prefix(currency.symbol.trim())).trim()
  (units, cents) = number.cut('.')
  if number.is_empty() or (cents is some(digits) and (digits.size > 2 or digits.has(','))) {
    return none
  }

  if units.has(',') and not are_thousands(units.split(',').list()) { return none }
  number.replace(",", "")
}

// Whether the commas between these stand where they do in "1,250,000", or in India's "12,50,000".
fn are_thousands(groups: [Str]) -> Bool {
  (first, last) = (groups[0], groups[groups.size - 1])
  1 <= first.size <= 3
    and first[0] is '1'..='9'
    and groups[1..].all(group => 2 <= group.size <= 3)
    and last.size == 3
}
