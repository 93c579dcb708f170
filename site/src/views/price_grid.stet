// The grid: a row for each contract, and a column for each calendar year.
import fields
import extra/data_table
import ../rules/amounts { Money }
import ../rules/anniversary { Anniversary }
import ../rules/book { Audit, Entry, Status }
import ../selection
import ../state { money }
import ../today
import ../words/marks { no_price, shows_status }
import ../words/percentages { percentages }
import ./parts { Applied, Balance }

// `position` is the contract's place in `state.entries`.
data Row { id: Int, position: Int, name: Text, billed: Text, balance: Money? }
Row is fields.Fields

pub view PriceGrid() {
  var shows_later_years = false

  live first_year = state.entries.map(it => it.contract.terms.start.year()).min() else 0
  live last_year = state.entries.map(it => year_of_last_anniversary(it)).max() else -1
  live horizon = max(today.month.year(), @first_year)
  live last_shown = if @shows_later_years { @last_year } else { min(@last_year, @horizon) }
  live columns = columns_for(@first_year, @last_shown)
  live table = data_table.table(rows_of(state.entries), row => "{row.id}", @columns)

  <section class="price-grid" aria-label="Prices">
    <data_table.Table
      table={@table}
      label="Prices at each anniversary"
      cards={false}
      class="pin-first"
    >
      view cell(row, field) {
        entry = state.entries.get(row.position) else return
        match field {
          "name" => <button
            class="plain contract"
            aria-label="Open {row.name}"
            aria-current={selection.entry?.id == row.id}
            on.click={
              selection.open_contract(row.id)
              Window.scroll_into_view("clause")
            }
          >
            <strong>{row.name}</strong>
            <small class="wide-only">{row.billed}</small>
            <small class="narrow-only">
              <Balance audit={entry.audit}/>
            </small>
          </button>
          "balance" => <Balance audit={entry.audit}/>
          else => <YearCell
            entry={entry}
            number={(field.to_int() else 0) - entry.contract.terms.start.year()}
          />
        }
      }
    </data_table.Table>
    if @table.page_count > 1 { <data_table.Footer table={@table}/> }
    <footer>
      <ul class="legend" aria-label="Key">
        <li><span class="swatch under"></span>"Underbilled"</li>
        <li><span class="swatch over"></span>"Overbilled"</li>
        <li><span class="swatch provisional"></span>"Provisional: a figure is missing"</li>
        <li><span class="swatch doubtful"></span>"Doubtful: a link doesn't match its figures"</li>
      </ul>
      if @last_year > @horizon {
        <label>
          <input type="checkbox" role="switch" checked={edit @shows_later_years}/>
          "Show later years"
        </label>
      }
    </footer>
  </section>
}

fn year_of_last_anniversary(entry: Entry) -> Int {
  entry.contract.terms.start.year() + entry.contract.terms.years - 1
}

fn columns_for(first_year: Int, last_year: Int) -> List<data_table.Column> {
  var columns = [data_table.column("name", "Contract")].list()
  for year in first_year..=last_year {
    columns.push(
      data_table.column("{year}", "{year}", numeric: true, cell_class: "year", has_data: false)
    )
  }

  columns + [data_table.column("balance", "Billing", cell_class: "balance")]
}

fn rows_of(entries: [Entry]) -> List<Row> {
  List.filled_by(entries.size, position => {
    Entry { id, contract, audit } = entries[position]
    billed = "{contract.period.label}, from {contract.terms.start}"
    Row { id, position, name: contract.name, billed, balance: audit.totals?.balance() }
  })
}

view YearCell(entry: Entry, number: Int) {
  if not (0 <= number < entry.contract.terms.years) { return }

  if entry.audit.anniversary(number) is some(anniversary) {
    status = entry.audit.status(number)
    totals = entry.audit.totals_in(number)
    is_under = totals is some(sums) and sums.under > 0
    is_over = totals is some(sums) and sums.over > 0
    <button
      class="plain price"
      aria-current={selection.entry?.id == entry.id and selection.number == number}
      on.click={
        selection.open_year(entry.id, number)
        Window.scroll_into_view("working")
      }
      data-cell="{entry.id}-{entry.contract.terms.month_of(number).year()}"
      class.under={is_under}
      class.over={is_over}
      class.provisional={status.is_provisional}
      class.doubtful={status.is_doubtful}
    >
      <span class="amount">{money(anniversary.price)}</span>
      <Caption audit={entry.audit} anniversary={anniversary} status={status}/>
      if is_under { <span class="sr-only">"underbilled"</span> }
      if is_over { <span class="sr-only">"overbilled"</span> }
    </button>
  } else {
    words = no_price(entry.audit.why_no_price())
    <div class="price danger">{words.label}<small>{words.advice}</small></div>
  }
}

view Caption(audit: Audit, anniversary: Anniversary, status: Status) {
  <small>
    if anniversary.route is :start {
      "start"
    } else if shows_status(:grid, status) {
      {status.label}
    } else {
      <Applied shown={percentages(audit, anniversary)}/>
    }
  </small>
}
