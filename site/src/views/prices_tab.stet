// A contract's anniversaries, beside the working for the one that's chosen.
import extra/data_table
import ../charts/lines
import ../rules/amounts { Percent, show_change, show_percent }
import ../rules/anniversary { Anniversary }
import ../rules/book { Audit, Entry }
import ../rules/needs { missing_months }
import ../selection
import ../state { money }
import ../words/hold_words
import ../words/marks { no_price }
import ../words/percentages { percentages, status_of_lost }
import ../words/working { list_months }
import ./agreed_form { AgreedForm }
import ./chart { Chart }
import ./parts { Applied, MarkedPrice, Position, all_rows, heading }

pub view PricesTab(entry: Entry) {
  live columns = [
    heading("month", "From", numeric: false),
    heading("change", "Index"),
    heading("applied", "Applied"),
    heading("carried", "Carried over"),
    heading("lost", "Lost to cap"),
    heading("price", "Price"),
  ]
  live rows = entry.audit.priced_years().map(at => Position { at })
  live table = data_table.table(@rows, row => "{row.at}", @columns, all_rows)

  <div class="beside">
    <data_table.Table table={@table} label="Anniversaries" cards={false} class="anniversaries">
      view cell(row, field) {
        if field == "month" {
          <button
            class="plain row-link"
            aria-current={row.at == selection.number}
            on.click={selection.open_year(entry.id, row.at)}
          >
            "{entry.audit.terms.month_of(row.at)}"
          </button>
        } else if entry.audit.anniversary(row.at) is some(found) {
          <Figure audit={entry.audit} anniversary={found} field={field}/>
        }
      }
    </data_table.Table>
    <div class="stack">
      <Working audit={entry.audit} number={selection.number}/>
      <AgreedForm id={entry.id} terms={entry.contract.terms} number={selection.number}/>
      <Chart
        label="The price due and the amount billed, over the term"
        lines={lines.due(entry.audit) + [lines.billed(entry.contract, entry.audit)]}
      />
    </div>
  </div>
}

view Figure(audit: Audit, anniversary: Anniversary, field: Str) {
  shown = percentages(audit, anniversary)
  status = audit.status(anniversary.number)

  match field {
    "change" => <span class.estimate={not status.is_sure()}>
      if shown.index is some(change) { {show_change(change)} }
    </span>
    "applied" => <span class.estimate={not status.is_sure()}><Applied shown={shown}/></span>
    "carried" => <span class.estimate={not status.is_sure()}>{unless_zero(shown.carried)}</span>
    "lost" => <span class.estimate={not status_of_lost(audit, anniversary).is_sure()}>
      {unless_zero(shown.lost)}
    </span>
    else => <MarkedPrice screen={:prices} status={status} price={anniversary.price}/>
  }
}

fn unless_zero(rate: Percent?) -> Text {
  if rate == 0 { "–" } else { show_percent(rate else return "") }
}

view Working(audit: Audit, number: Int) {
  <aside class="margin working" id="working" aria-label="Working">
    <h3>"The price from {audit.terms.month_of(number).in_full()}"</h3>
    if number == 0 {
      <p>"The contract sets it at {money(audit.terms.price)}, so the index plays no part."</p>
    } else if audit.anniversary(number) is some(anniversary) {
      if anniversary.is_provisional {
        <p class="alert warning">
          "It's provisional until the index has {list_months(missing_months(audit, [number]))}."
        </p>
      }
      if hold_words.doubt(audit, number) is some(doubt) { <p class="alert danger">{doubt}</p> }
      <dl>
        for at, step in working.working(audit, anniversary, state.book.currency) key at {
          <dt>{step.label}</dt>
          <dd>{step.text}</dd>
        }
      </dl>
    } else {
      <p>{no_price(audit.why_no_price()).explanation}</p>
    }
  </aside>
}
