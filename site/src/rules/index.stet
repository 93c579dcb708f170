// A price index: its monthly figures, on each of the bases that it has been published in.
import ./amounts { Figure }
import ./level { Level, Link }
import ./month { Month }

pub type Name = Text where not it.is_blank(), "can't be blank"

// The figures on one base, such as "2015 = 100".
pub data Series {
  name: Text,
  // This joins the series to the one before it. The first series has no use for it.
  link: Link = Link {},
  // The month that the link's two figures are for, unless they're something like a year's average.
  link_month: Month? = none,
  figures: Map<Month, Figure> = Map(),
}

// None clears the month. A month that couldn't be read back is left out, or the book would be lost.
pub fn Series.enter(edit self, month: Month, figure: Figure?) {
  claim is_entered(old self, self, month)
  claim if month.can_be_saved() { @figures.get(month) == figure } else { identical(self, old self) }

  if not month.can_be_saved() { return }

  if figure is some(typed) { @figures[month] = typed } else { _ = @figures.swap_remove(month) }
}

// Whether a series has the link and the figures that it had, except perhaps in one month.
pub spec fn is_entered(was: Series, now: Series, month: Month) -> Bool {
  now.link == was.link and every other: Month {
    other == month or now.figures.get(other) == was.figures.get(other)
  }
}

// The series are in the order in which they were published.
pub data Index { name: Text, series: List<Series> } where @series.size >= 1

// A figure that was looked up. `base` is the position of its series, and `links` lead there from
// the first series.
pub data Lookup { month: Month, figure: Figure, base: Size, links: List<Link> }

pub fn Lookup.level(self) -> Level {
  claim level.is_linked(result, @figure, @links)

  Level.of(@figure, @links)
}

pub fn Index.has(self, month: Month) -> Bool {
  claim result == any base in 0..@series.size { @series[base].figures.get(month) is not none }

  @series.any(series => series.figures.has(month))
}

// A month's figure as it was first published. An office that restates its history on a new base
// rounds the figures again, so using those would move prices that had been settled.
pub fn Index.published(self, month: Month) -> Lookup? {
  claim (result is not none) == @has(month)
  claim if result is some(found) {
    found.month == month
      and found.base < @series.size
      and @series[found.base].figures.get(month) == found.figure
      and (every earlier in 0..found.base { not @series[earlier].figures.has(month) })
      and found.links == @series[1..found.base + 1].map(series => series.link)
  }

  for base, series in @series {
    if series.figures.get(month) is some(figure) {
      return Lookup { month, figure, base, links: @links_to(base) }
    }
  }

  none
}

pub fn Index.links_to(self, base: Size) -> List<Link> {
  @series[1..base + 1].map(series => series.link)
}

// The figure to use for a month. If it's missing, the latest one before it stands in.
pub fn Index.look_up(self, month: Month) -> Lookup? {
  claim if @has(month) { result == @published(month) }
  claim if result is some(found) {
    found.month.count <= month.count and result == @published(found.month)
  }

  claim every other: Month {
    if @has(other) and other.count <= month.count {
      result is some(found) and other.count <= found.month.count
    }
  }

  if @has(month) { return @published(month) }
  @published(try @latest_before(month))
}

fn Index.latest_before(self, month: Month) -> Month? {
  claim if result is some(found) { found.count < month.count and @has(found) }
  claim every other: Month {
    if @has(other) and other.count < month.count {
      result is some(found) and other.count <= found.count
    }
  }

  @months().filter(known => known.count < month.count).max_by(known => known.count)
}

// Every month that has a figure, in no particular order. One that's on two bases is there twice.
pub fn Index.months(self) -> List<Month> { @series.flat_map(series => series.figures.keys()) }

// The bases that could have been in use in a month. Each takes over after its link month. Across a
// link that has none, only a later figure on the old base, or an earlier one on the new, can tell.
pub fn Index.bases_for(self, month: Month) -> List<Int> {
  first = @series.find_last_where(it => it.link_month is some(linked) and linked < month) else 0

  var bases: List<Int> = [first]
  for base in first + 1..@series.size {
    (replaced, restarted) = (@series[base - 1], @series[base])
    if restarted.link_month is not none or replaced.figures.any((known, _) => known >= month) {
      break
    }

    if restarted.figures.any((known, _) => known < month) { bases.clear() }
    bases.push(base)
  }

  bases
}

// Whether a base has a figure for a month that an older base has too.
pub fn Index.restates(self, base: Size, month: Month) -> Bool {
  @series[base].figures.has(month) and @published(month)?.base != base
}

// Whether a link disagrees with a figure that has been typed for its month, on either side of it.
pub fn Index.has_doubtful_link(self, base: Size) -> Bool {
  if base == 0 { return false }

  (replaced, restarted) = (@series[base - 1], @series[base])
  month = restarted.link_month else return false
  (replaced.figures.get(month) is some(earlier) and earlier != restarted.link.earlier)
    or (restarted.figures.get(month) is some(later) and later != restarted.link.later)
}

// Starts a new base.
pub fn Index.with_series(take self, series: Series) -> Index {
  Index { ..self, series: @series + [series] }
}

// A new base leaves each figure that the index had as it was, whatever is typed into it.
pub proof fn new_base_keeps_figures(index: Index, series: Series, month: Month) {
  require index.has(month)
  claim index.with_series(series).has(month)
  claim index.with_series(series).published(month) == index.published(month)
}

// Whether `typed` is `index` with one month's figure entered on one base.
pub spec fn is_typed_in(index: Index, typed: Index, base: Size, month: Month) -> Bool {
  base < index.series.size
    and typed.series.size == index.series.size
    and is_entered(index.series[base], typed.series[base], month)
    and every other in 0..index.series.size {
      other == base or identical(typed.series[other], index.series[other])
    }
}

// Whether to type a figure there would correct the one that prices go by.
pub spec fn is_correction(index: Index, base: Size, month: Month) -> Bool {
  index.has(month) and every older in 0..min(base, index.series.size) {
    not index.series[older].figures.has(month)
  }
}

// Typing anything but a correction leaves each figure that the index had as it was.
pub proof fn typing_keeps_figures(
  index: Index,
  typed: Index,
  base: Size,
  month: Month,
  kept: Month,
) {
  require is_typed_in(index, typed, base, month), not is_correction(index, base, month)
  require index.has(kept)
  claim typed.has(kept)
  claim typed.published(kept) == index.published(kept)
}
