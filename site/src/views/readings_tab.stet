// Two readings of a contract's clause, side by side.
import extra/data_table
import ../charts/lines
import ../rules/amounts { Money }
import ../rules/book { Audit, Entry }
import ../rules/clause { Clause }
import ../rules/readings { likely_readings, stake }
import ../state { money }
import ../words/hold_words
import ../words/marks { no_price }
import ../words/reading_words { differences, effect }
import ./chart { Chart }
import ./parts { Balance, MarkedPrice, all_rows, heading, positions }
import ./reading_form { ReadingForm }

pub view ReadingsTab(entry: Entry) {
  var is_editing = false

  fn compare_with(other: Clause?) {
    state.change_contract(entry.id, saved => saved.other_reading = other)
  }

  if entry.contract.other_reading is some(clause) {
    other = state.book.audit(entry.contract, clause)
    <div class="beside">
      <Comparison first={entry.audit} second={other}/>
      <div class="stack">
        <aside class="margin" aria-label="What turns on it">
          <h3>"What turns on it"</h3>
          <p class="differences">
            "On the second reading, {differences(state.book, entry.audit.terms, clause)}."
          </p>
          <Outcome first={entry.audit} second={other}/>
          <div class="row">
            <button on.click={@is_editing = true}>"Change it"</button>
            <button
              disabled={entry.contract.has_late_second_base()}
              on.click={state.change_contract(entry.id, saved => saved.swap_readings())}
            >
              "Swap the readings"
            </button>
            <button class="ghost" on.click={compare_with(none)}>"Drop it"</button>
          </div>
          <small class="muted">"The grid and the notice go by the first reading."</small>
        </aside>
        <Chart label="The price on each reading" lines={lines.readings(entry.audit, other)}/>
      </div>
    </div>
  } else {
    <div class="stack">
      <p>
        "If the clause is unclear, choose another way to read it. Each shows what it would have charged for the invoices so far."
      </p>
      <ul class="doubts">
        for at, clause in likely_readings(entry.audit.terms) key at {
          <li>
            <button class="plain" on.click={compare_with(clause)}>
              <span>"What if {differences(state.book, entry.audit.terms, clause)}?"</span>
              <Effect first={entry.audit} second={state.book.audit(entry.contract, clause)}/>
            </button>
          </li>
        }
      </ul>
      <div><button on.click={@is_editing = true}>"Write another reading"</button></div>
    </div>
  }
  if @is_editing {
    <ReadingForm
      contract={entry.contract}
      on.save={compare_with(value)}
      on.close={@is_editing = false}
    />
  }
}

view Effect(first: Audit, second: Audit) {
  <div>
    if stake(first, second) is some(at_stake) {
      <strong>{effect(at_stake, state.book.currency)}</strong>
      if at_stake.unsettled > 0 {
        <small class="muted">
          "leaving out {at_stake.unsettled.with_noun("invoice", "invoices")} without a final price"
        </small>
      }
    } else {
      <strong>"not yet known"</strong>
      <small class="muted">
        if first.is_held() {
          "while the first reading is held"
        } else {
          "while this reading is held"
        }
      </small>
    }
  </div>
}

view Outcome(first: Audit, second: Audit) {
  <dl class="stakes">
    <dt>"Billing on the first reading"</dt><dd><Balance audit={first}/></dd>
    <dt>"Billing on the second reading"</dt><dd><Balance audit={second}/></dd>
    <dt>"The second against the first, so far"</dt><dd><Effect first={first} second={second}/></dd>
  </dl>
  <WhyHeld which="first" audit={first}/>
  <WhyHeld which="second" audit={second}/>
}

view WhyHeld(which: Str, audit: Audit) {
  why = hold_words.reason(audit) else return

  <p class="alert warning why-held">"The {which} reading is held, since {why}."</p>
}

view Comparison(first: Audit, second: Audit) {
  live columns = [
    heading("month", "From", numeric: false),
    heading("first", "First reading"),
    heading("second", "Second reading"),
    heading("gap", "Difference"),
  ]
  live table = data_table.table(positions(first.terms.years), row => "{row.at}", @columns, all_rows)

  <data_table.Table table={@table} label="Prices on each reading" cards={false} class="comparison">
    view cell(row, field) {
      match field {
        "month" => "{first.terms.month_of(row.at)}"
        "first" => <PriceOn audit={first} number={row.at}/>
        "second" => <PriceOn audit={second} number={row.at}/>
        else => if first.year(row.at) is some(a) and second.year(row.at) is some(b) {
          <span
            class.estimate={
              not (first.status(row.at).is_sure() and second.status(row.at).is_sure())
            }
          >
            if a.price == b.price {
              "–"
            } else {
              {state.book.currency.show_signed(Money(b.price) - a.price)}
            }
          </span>
        }
      }
    }
  </data_table.Table>
}

view PriceOn(audit: Audit, number: Int) {
  if audit.year(number) is some(year) {
    <MarkedPrice screen={:readings} status={audit.status(number)} price={year.price}/>
  } else {
    {no_price(audit.why_no_price()).label}
  }
}
