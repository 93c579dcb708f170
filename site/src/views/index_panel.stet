// One index: what it's missing, and a grid of figures for each of its bases.
import ../rules/index { Index }
import ../rules/month { Month }
import ../rules/needs
import ../state
import ../today
import ./figure_grid { FigureGrid }

pub view IndexPanel(id: Int, index: Index) {
  live readers = needs.readers(state.book, id)
  live overdue = needs.overdue(state.book, id, today.month)

  <div class="index-panel">
    if not @overdue.is_empty() { <Overdue months={@overdue} readers={@readers}/> }
    for base, series in index.series key base {
      <section class="base" aria-label="Base {series.name}">
        <h2>"Base " {series.name}</h2>
        <FigureGrid
          id={id}
          index={index}
          base={base}
          readers={@readers}
          wanted={@overdue.filter(month => index.base_for(month) == base)}
        />
      </section>
    }
    <p class="muted key">
      "A figure in " <strong>"bold"</strong> " is one that a contract goes by."
    </p>
  </div>
}

const most_listed = 6

view Overdue(months: [Month], readers: Map<Month, List<Text>>) {
  <div class="alert warning overdue">
    <div>
      <strong>"Some prices are provisional until these figures are typed in"</strong>
      <ul>
        for month in months[..min(months.size, most_listed)] key month.count {
          <li>"{month.in_full()}, for {readers[month].join(", ")}"</li>
        }
        if months.size > most_listed { <li>"and {months.size - most_listed} more"</li> }
      </ul>
    </div>
  </div>
}
