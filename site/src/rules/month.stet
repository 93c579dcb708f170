// Calendar months, which are the only unit of time that an index or a clause needs.

pub const first_year = 1900
pub const last_year = 2199

pub const month_names: List<Text> = [
  "January", "February", "March", "April", "May", "June",
  "July", "August", "September", "October", "November", "December",
]

// A month is counted from January of the year 0, so that a delay is a plain subtraction.
pub data Month { count: Int }
pub Month is Ordered

pub Month is Shown {
  fn text(self) -> Text { "{@short_name()} {@year()}" }
}

pub Month is FromText {
  misfit = "must be a month and a year, such as Mar 2021"

  fn read(text: Str) -> Month? { read_month(text) }
}

// `number` is 1 for January.
pub fn Month.of(year: Int, number: Int) -> Month { Month { count: year * 12 + number - 1 } }

pub fn Month.plus(self, months: Int) -> Month { Month { count: @count + months } }

pub fn Month.year(self) -> Int { @count.floor_div(12) }

pub fn Month.number(self) -> Int { @count.floor_mod(12) + 1 }

// Months are saved as text, so one that couldn't be read back must never go into the book.
pub fn Month.can_be_saved(self) -> Bool { first_year <= @year() <= last_year }

pub fn Month.short_name(self) -> Text { month_names[@number() - 1].first_bytes(3) }

// Such as "March 2021", for a letter.
pub fn Month.in_full(self) -> Text { "{month_names[@number() - 1]} {@year()}" }

// Reads a month and a four-digit year in either order, as in "Mar 2021", "2021 MAR" or "2021-03".
// It also reads "2021-03-01", which is how many statistics offices date a month's figure.
fn read_month(text: Str) -> Month? {
  spaced = text.replace("-", " ").replace("/", " ").replace(".", " ")
  match spaced.words().list() {
    [year, month] | [year, month, "01"] if year.size == 4 and year.to_int() is not none =>
      from_words(year, month)
    [month, year] => from_words(year, month)
    else => none
  }
}

fn from_words(year_word: Str, month_word: Str) -> Month? {
  year = try year_word.to_int()
  number = try month_number(month_word)
  if not (first_year <= year <= last_year and 1 <= number <= 12) { return none }
  Month.of(year, number)
}

fn month_number(word: Str) -> Int? {
  if word.to_int() is some(number) { return number }
  if word.size < 3 { return none }

  typed = word.lower_ascii()
  month_names.find_where(name => name.lower_ascii().starts_with(typed)).map(index => index + 1)
}
