// One index: what it's missing, and a grid of figures for each of its bases.
import icons { Icon }
import widgets/toasts
import ../charts/lines
import ../rules/amounts { show_figure }
import ../rules/index { Index }
import ../rules/month { Month }
import ../rules/needs
import ../state
import ../today
import ./base_form { BaseForm }
import ./chart { Chart }
import ./figure_grid { FigureGrid }
import ./paste_form { PasteForm }

pub view IndexPanel(id: Int, index: Index) {
  var edited_base: Size? = none

  live readers = needs.readers(state.book, id)
  live overdue = needs.overdue(state.book, id, today.month)
  live bases = Map.of(@overdue, month => (month, index.bases_for(month)))

  <div class="index-panel">
    <div class="beside">
      if index.months().is_empty() {
        <p class="empty unplotted">
          "The index is drawn here as you type, so that a slip stands out."
        </p>
      } else {
        <Chart
          label="The index, linked across its bases"
          lines={lines.of_index(index)}
          width={740}
        />
      }
      if not @overdue.is_empty() {
        <Overdue months={@overdue} readers={@readers}/>
      } else if @readers.size > 0 {
        <p class="alert success">"Every figure that the contracts have needed so far is here."</p>
      }
    </div>
    for base, series in index.series key base {
      wanted = @overdue.filter(month => @bases[month].has(base))
      <section class="base" aria-label="Base {series.name}">
        <BaseHeading id={id} index={index} base={base} on.edit={@edited_base = base}/>
        if wanted.any(month => @bases[month].size > 1) {
          <p class="alert warning which-base">
            "Where a figure is needed both here and on another base, the page can't tell which it "
            "belongs on, since the link has no month. It goes only on the base that it was published on."
          </p>
        }
        <FigureGrid id={id} index={index} base={base} readers={@readers} wanted={wanted}/>
      </section>
    }
    <footer>
      <button on.click={@edited_base = index.series.size}>
        <Icon name={icons.link}/>"Restart on a new base"
      </button>
      <p class="muted key">
        "A contract goes by each figure in " <strong>"bold"</strong> ". One that's "
        <s>"struck out"</s> " restates a month that an older base has, so it changes no price."
      </p>
    </footer>
  </div>
  if @edited_base is some(base) {
    <BaseForm id={id} index={index} base={base} on.close={@edited_base = none}/>
  }
}

view BaseHeading(id: Int, index: Index, base: Size, on.edit) {
  var is_pasting = false

  fn remove() {
    toasts.show("Removed the base and its figures. Undo brings them back.")
    kept = max(base, 1)
    state.change_index(id, saved => saved.series.truncate(kept))
  }

  series = index.series.get(base) else return

  <header>
    <h2>"Base {series.name}"</h2>
    if base > 0 {
      <p class="muted linking">
        "{show_figure(series.link.later)} here equals {show_figure(series.link.earlier)} above"
        if series.link_month is some(month) { ", in {month.in_full()}" }
      </p>
    }
    <button
      class="ghost small end"
      aria-label="Paste a list into {series.name}"
      on.click={@is_pasting = true}
    >
      "Paste a list"
    </button>
    <button class="ghost small" aria-label="Edit {series.name}" on.click={on.edit()}>"Edit"</button>
    if 0 < base == index.series.size - 1 {
      <button class="ghost small" aria-label="Remove {series.name}" on.click={remove()}>
        "Remove"
      </button>
    }
  </header>
  if @is_pasting {
    <PasteForm id={id} base={base} series={series} on.close={@is_pasting = false}/>
  }
  if index.has_doubtful_link(base) {
    <p class="alert danger">
      "This link doesn't match the figures typed for its month. Check both."
    </p>
  }
}

const most_listed = 6

view Overdue(months: [Month], readers: Map<Month, List<Text>>) {
  <div class="alert warning overdue">
    <div>
      <strong>"Some prices are provisional until these figures are typed in"</strong>
      <ul>
        for month in months[..min(months.size, most_listed)] key month.count {
          <li>"{month.in_full()}, for {naming(readers[month])}"</li>
        }
        if months.size > most_listed { <li>"and {months.size - most_listed} more"</li> }
      </ul>
    </div>
  </div>
}

fn naming(contracts: [Text]) -> Text {
  if contracts.size <= 2 { contracts.join(" and ") } else { "{contracts.size} contracts" }
}
