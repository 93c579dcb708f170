// Reads a list of months and figures, as it's copied from a statistics office's download.
import ./amounts { Figure, Points }
import ./month { Month }

// `skipped` has each line that isn't blank and gave no figure, such as a heading or a repeat.
pub data FigureList { figures: Map<Month, Figure> = Map(), skipped: List<Text> = [] }

pub fn read_list(text: Str) -> FigureList {
  var found = FigureList {}
  for line in text.lines() {
    if read_line(line) is some((month, figure)) and not found.figures.has(month) {
      found.figures[month] = figure
    } else if not line.is_blank() {
      found.skipped.push(line.trim())
    }
  }

  found
}

fn read_line(line: Str) -> (Month, Figure)? {
  if has_comma_in_last_cell(line) { return none }

  spaced = line.replace("\"", " ").replace(",", " ").replace(";", " ")
  words = spaced.words().list()
  figure = try Figure.of(try Points.read(try words.last()))
  (try Month.read(words[..words.size - 1].join(" ")), figure)
}

// Where tabs, semicolons or quotes mark off the cells, a comma in the last is part of its number.
// To split there would read a year's average of "1,194.5" as 194.5 for January.
fn has_comma_in_last_cell(line: Str) -> Bool {
  cells = line.trim().replace(";", "\t")
  (_, last) = if cells.strip_suffix("\"") is some(open) {
    open.cut_last('"')
  } else {
    cells.cut_last('\t')
  }

  last?.has(',') == true
}
