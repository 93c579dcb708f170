// The dialog that restarts an index on a new base, or corrects a base's name or link.
import widgets/dialog
import ../rules/amounts { Figure }
import ../rules/index { Index, Series }
import ../rules/level { Link }
import ../state
import ./parts { OutOfDate }

fn without_figures(index: Index) -> List<Series> {
  index.series.map(series => Series { ..series, figures: Map() })
}

// A `base` that's one past the index's last is a new one.
pub view BaseForm(id: Int, index: Index, base: Size, on.close) {
  var name = index.series.get(base)?.name else ""
  var link_month = index.series.get(base)?.link_month
  var earlier: Figure? = index.series.get(base)?.link.earlier
  var later: Figure? = index.series.get(base)?.link.later else 100
  var bases_at_first = without_figures(index)

  live is_out_of_date = without_figures(index) != @bases_at_first

  fn look_up_earlier() {
    month = @link_month else return
    @earlier = index.series.get(base - 1)?.figures.get(month)
  }

  fn save() {
    if @is_out_of_date { return }

    link = Link { earlier: @earlier else return, later: @later else return }
    entered = Series { name: @name.trim(), link, link_month: @link_month }
    if base < index.series.size {
      state.change_series(id, base, saved => saved = Series { ..entered, figures: saved.figures })
    } else {
      state.change_index(id, saved => saved = saved.with_series(entered))
    }

    on.close()
  }

  title = if base < index.series.size { "Edit the base" } else { "Restart on a new base" }

  <dialog.AlertDialog aria-label={title} on.close={on.close()}>
    <form on.submit={save()}>
      <h2>{title}</h2>
      <label>
        "Name of the base" <input autofocus required placeholder="2025 = 100" value={edit @name}/>
      </label>
      if index.series.get(base - 1) is some(replaced) {
        <p class="muted">
          "The link is one level of prices, as it's stated on this base and on {replaced.name}. "
          "Leave the month blank if the link is a year's average."
        </p>
        <label>
          "Link month"
          <input placeholder="Dec 2024" value={edit @link_month} on.input={look_up_earlier()}/>
        </label>
        <div class="fields">
          <label class="span-2">
            "On the old base" <input inputmode="decimal" required value={edit @earlier}/>
          </label>
          <label class="span-2">
            "On the new base" <input inputmode="decimal" required value={edit @later}/>
          </label>
        </div>
      }
      if @is_out_of_date { <OutOfDate what="this index's bases"/> }
      <footer>
        <button type="button" on.click={on.close()}>"Cancel"</button>
        <button class="primary">"Save"</button>
      </footer>
    </form>
  </dialog.AlertDialog>
}
