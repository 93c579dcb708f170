// The figures on one base, as a spreadsheet with a row for each year.
import fields
import icons { Icon }
import extra/data_table
import extra/data_table/cells { Cell }
import extra/data_table/grid
import ../rules/amounts { Figure, show_figure }
import ../rules/index { Index, Series }
import ../rules/month { Month, first_year, last_year }
import ../state
import ../today

// `year_cell` is the first column. A grid passes over a cell that can't be edited, so this one can
// be, and a paste with the wrong year there is refused as a whole.
data YearRow {
  year: Int,
  year_cell: Int,
  jan: Figure?,
  feb: Figure?,
  mar: Figure?,
  apr: Figure?,
  may: Figure?,
  jun: Figure?,
  jul: Figure?,
  aug: Figure?,
  sep: Figure?,
  oct: Figure?,
  nov: Figure?,
  dec: Figure?,
} where @year_cell == @year, "the first cell must be the year of its row."

YearRow is fields.Fields

const month_fields: List<Text> = [
  "jan", "feb", "mar", "apr", "may", "jun", "jul", "aug", "sep", "oct", "nov", "dec",
]

fn YearRow.of(series: Series, year: Int) -> YearRow {
  [jan, feb, mar, apr, may, jun, jul, aug, sep, oct, nov, dec] =
    List.filled_by(12, at => series.figures.get(Month.of(year, at + 1))) else panic("12 months")
  YearRow { year, year_cell: year, jan, feb, mar, apr, may, jun, jul, aug, sep, oct, nov, dec }
}

fn YearRow.month(self, field: Str) -> Month? { Month.of(@year, (try month_fields.find(field)) + 1) }

fn YearRow.figure(self, month: Month) -> Figure? {
  [@jan, @feb, @mar, @apr, @may, @jun, @jul, @aug, @sep, @oct, @nov, @dec][month.number() - 1]
}

fn columns() -> List<data_table.Column> {
  months = List.filled_by(12, at => {
    data_table.column(
      month_fields[at],
      Month.of(0, at + 1).short_name(),
      sortable: false,
      width: 76,
    )
  })

  [data_table.column("year_cell", "Year", sortable: false, width: 72, cell_class: "row-year")]
    + months
}

// A base's rows cover its figures, its link and what it's missing. The newest reaches the present.
fn usual_years(index: Index, base: Size, wanted: [Month], now: Month) -> (Int, Int) {
  series = index.series[base]
  var months = series.figures.keys() + wanted
  if series.link_month is some(month) { months.push(month) }
  if base == index.series.size - 1 { months.push(now) }

  // A new index starts with a few years to type in.
  if base == 0 and index.months().is_empty() { months.push(now.plus(-12 * 5)) }

  // A delay can reach back before the first year that can be saved.
  (max((months.min() else now).year(), first_year), (months.max() else now).year())
}

// `wanted` has the missing months that could belong on this base.
pub view FigureGrid(
  id: Int,
  index: Index,
  base: Size,
  readers: Map<Month, List<Text>>,
  wanted: [Month],
) {
  // The rows that were there at first stay, so that none goes from under the cursor.
  var kept = usual_years(index, base, wanted, today.month)

  live usual = usual_years(index, base, wanted, today.month)
  live first = min(@kept.0, @usual.0)
  live last = max(@kept.1, @usual.1)
  live rows = List.filled_by(@last - @first + 1, at => YearRow.of(index.series[base], @first + at))
  live table = data_table.table(@rows, row => "{row.year}", columns(), is_paged: false)
  live cursor = grid.cursor(@table, can_edit: (_, _) => true, on.edit: save(value))

  fn save(edits: [grid.Edit<YearRow>]) {
    @kept = (@first, @last)
    state.change_series(id, base, series => {
      for change in edits {
        for month in change.fields.filter_map(field => change.after.month(field)) {
          series.enter(month, change.after.figure(month))
        }
      }
    })
  }

  // Left to itself, the grid stops at its edges, where the next figure would replace the last. So
  // Tab goes on from December to January, and there's always a year to go on to.
  fn go_on(event: KeyEvent, edited: grid.Editing<YearRow>) {
    ends_year = event.key == "Tab" and edited.column.field == "dec"
    if event.shift or not (ends_year or event.key == "Enter") { return }

    event.stop_propagation()
    @cursor.press_in_editor(event)
    next_year = edited.record.year + 1
    if @cursor.editing is not none or next_year > last_year { return }

    @kept.1 = max(@last, next_year)
    column = if ends_year { 1 } else { @cursor.cell?.column else return }
    @cursor.go_to(Cell { line: next_year - @first, column })
  }

  name = index.series[base].name

  <grid.Grid
    table={@table}
    cursor={@cursor}
    label="Figures on the base {name}"
    class="figures pin-first"
  >
    view cell(row, field) {
      if row.month(field) is some(month) {
        <span
          class="figure"
          data-month="{month}"
          class.read={readers.has(month)}
          class.restated={index.restates(base, month)}
          class.wanted={wanted.has(month)}
        >
          if row.figure(month) is some(figure) {
            {show_figure(figure)}
          } else if wanted.has(month) {
            "needed"
          }
        </span>
      } else {
        "{row.year}"
      }
    }
    view editor(editing) {
      <div on.keydown={go_on(event, editing)}>
        <grid.Editor cursor={@cursor} editing={editing}/>
      </div>
    }
  </grid.Grid>
  <div class="row more-years">
    <button class="ghost small" disabled={@first <= first_year} on.click={@kept.0 = @first - 1}>
      <Icon name={icons.plus}/>"Add {@first - 1}"
    </button>
    <button class="ghost small" disabled={@last >= last_year} on.click={@kept.1 = @last + 1}>
      <Icon name={icons.plus}/>"Add {@last + 1}"
    </button>
  </div>
}
