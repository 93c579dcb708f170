// Reads a list of months and figures, as it's copied from a statistics office's download.
import ./amounts { Figure, Points }
import ./index { Series }
import ./month { Month }

// `skipped` has each line that isn't blank and gave no figure, such as a heading or a repeat.
pub data FigureList { figures: Map<Month, Figure> = Map(), skipped: List<Text> = [] }

pub fn read_list(text: Str) -> FigureList {
  var found = FigureList {}
  for line in text.lines() {
    if read_line(line) is some((month, figure)) and not found.figures.has(month) {
      found.figures[month] = figure
    } else if not line.is_blank() {
      found.skipped.push(line.trim())
    }
  }

  found
}

// A figure that a base has, and the different one that a list gives for its month.
pub data Replacement { month: Month, was: Figure, now: Figure }

// Each figure that the list would replace with a different one, oldest first.
pub fn FigureList.replacements(self, series: Series) -> List<Replacement> {
  @figures.keys().sorted().filter_map(month => {
    (was, now) = (try series.figures.get(month), @figures[month])
    if was == now { none } else { Replacement { month, was, now } }
  })
}

// `corrections` has the replacements that the person has seen and meant.
pub fn FigureList.is_confirmed(self, series: Series, corrections: [Replacement]) -> Bool {
  claim result == every month, now in @figures {
    if series.figures.get(month) is some(was) and was != now {
      corrections.has(Replacement { month, was, now })
    }
  }

  @replacements(series).all(replacement => corrections.has(replacement))
}

// Adds the whole list, or none of it if that would replace a figure that it wasn't meant to.
pub fn FigureList.add_to(self, edit series: Series, corrections: [Replacement]) {
  // No figure is lost or changed, except by one of the corrections.
  claim every month, was in old series.figures {
    series.figures.get(month) is some(now)
      and (now == was or corrections.has(Replacement { month, was, now }))
  }

  claim if @is_confirmed(old series, corrections) {
    every month, figure in @figures {
      not month.can_be_saved() or series.figures.get(month) == figure
    }
  } else {
    identical(series, old series)
  }

  if not @is_confirmed(series, corrections) { return }
  for month, figure in @figures { series.enter(month, figure) }
}

fn read_line(line: Str) -> (Month, Figure)? {
  spaced = line.replace("\"", " ").replace(",", " ").replace(";", " ")
  words = spaced.words().list()
  if may_end_in_one_number(line, words) { return none }

  figure = try Figure.of(try Points.read(try words.last()))
  (try Month.read(words[..words.size - 1].join(" ")), figure)
}

// To split a year's average of "1,194.5" or "1 194.5" would give 194.5 for January. So a comma or a
// space between two numbers only parts them if it parts the line's first two words as well, or if
// it comes after a month's year, as in "Mar 2021,109.4".
fn may_end_in_one_number(line: Str, words: [Str]) -> Bool {
  [first, middle, last] = words else return false
  if middle.to_int() is none { return false }

  [",", " "].any(mark => {
    ending = "{middle}{mark}{last}"
    line.contains(ending)
      and not line.contains("{first}{mark}{ending}")
      and not (middle.size == 4 and line.contains(" {ending}"))
  })
}
