import random
import ./level

// The old base has June and December of 2024. The new one restates June, badly, and adds a month.
fn restarted() -> Index {
  var old_base = Series { name: "2015 = 100" }
  old_base.figures[Month.of(2024, 12)] = 125
  old_base.figures[Month.of(2024, 6)] = 120

  var new_base = Series { name: "Dec 2024 = 100", link: Link { earlier: 125, later: 100 } }
  new_base.figures[Month.of(2024, 6)] = 97
  new_base.figures[Month.of(2025, 6)] = 100.8

  Index { name: "CPI", series: [old_base, new_base] }
}

fn looked_up(year: Int, number: Int) -> Lookup {
  restarted().look_up(Month.of(year, number)) else panic("there's a figure by then")
}

test "a month that's on two bases has the figure that was published first" {
  expect looked_up(2024, 6) == Lookup { month: Month.of(2024, 6), figure: 120, base: 0, links: [] }
}

test "a movement is measured across the link" {
  // 100.8 × 1.25 is 126, which is 5% more than 120.
  expect level.change(looked_up(2024, 6).level(), looked_up(2025, 6).level(), :six_places) == 5
}

test "the latest earlier figure stands in for a missing one, and a later one never does" {
  expect looked_up(2024, 11).month == Month.of(2024, 6)
  expect looked_up(2025, 5).month == Month.of(2024, 12)
  expect looked_up(2030, 1).month == Month.of(2025, 6)
  expect restarted().look_up(Month.of(2024, 5)) is none
}

test "a base that restates history takes over after the old one's last figure, or its link month" {
  var index = restarted()
  expect [Month.of(2024, 12), Month.of(2025, 1)].map(month => index.bases_for(month)) == [[0], [1]]

  index.series[1].link_month = Month.of(2024, 6)
  expect [Month.of(2024, 6), Month.of(2024, 7)].map(month => index.bases_for(month)) == [[0], [1]]
}

// Whether nothing that has been typed says that a month comes before a base, or after it.
fn could_be_on(index: Index, base: Int, month: Month) -> Bool {
  for other, series in index.series {
    if other < base and series.figures.any((known, _) => known > month) { return false }
    if other > base and series.figures.any((known, _) => known < month) { return false }
    if series.link_month is some(linked) and (linked < month) != (other <= base) { return false }
  }

  true
}

test "a missing figure is asked for where it was published, and on no base that's ruled out" (
  seed: u32,
) {
  // The index is restarted now and then. Only some links have a month, and few figures are typed.
  var rng = random.new(seed), index = Index { name: "Any", series: [Series { name: "" }] }
  var published_on = Map<Month, Size>()
  for offset in 0..24 {
    month = Month.of(2021, 1).plus(offset)
    if rng.below(8) == 0 {
      link_month: Month? = if rng.below(3) == 0 { month.plus(-1) } else { none }
      index = index.with_series(Series { name: "", link_month })
    }

    newest = index.series.size - 1
    if rng.below(6) == 0 {
      index.series[newest].enter(month, 100)
    } else {
      published_on[month] = newest
    }
  }

  bases = List.filled_by(index.series.size, base => base)
  for month, base in published_on {
    expect index.bases_for(month).has(base)
    expect index.bases_for(month) == bases.filter(other => could_be_on(index, other, month))
  }
}

test "no figure is entered in a year that couldn't be read back" {
  var series = Series { name: "" }
  for year in [1899, 1900, 2199, 2200] { series.enter(Month.of(year, 6), 100) }

  expect series.figures.keys().map(month => month.year()) == [1900, 2199]
}
