import ../fixtures/books { index_of, month, plain }

// The price is 1,000 from April 2021, 1,100 from April 2022, and provisionally 1,100 from April
// 2023.
fn lease() -> Terms {
  Terms { start: month("Apr 2021"), years: 3, price: 1000, clause: plain }
}

fn prices() -> List<Anniversary?> {
  schedule.schedule(lease(), index_of([("Apr 2021", 100), ("Apr 2022", 110)]))
}

fn by_month(invoices: [(Text, Price)]) -> Invoices {
  Map.of(invoices, ((name, billed)) => (month(name), billed))
}

fn checked(invoices: [(Text, Price)]) -> List<Checked> {
  check_all(lease(), prices(), by_month(invoices))
}

test "a new price starts in the month of the anniversary" {
  found = checked([("Apr 2022", 1), ("Mar 2022", 1)])
  expect found.map(it => ("{it.month}", it.due)) == [("Mar 2022", 1000), ("Apr 2022", 1100)]
}

test "an invoice outside the term has no price" {
  found = checked([("Mar 2021", 1), ("Apr 2021", 1), ("Mar 2024", 1), ("Apr 2024", 1)])
  expect found.map(it => "{it.month}") == ["Apr 2021", "Mar 2024"]
}

test "underbilling, overbilling and provisional differences are kept apart" {
  sums = totals(checked([
    ("May 2021", 1003), ("May 2022", 1000), ("Jun 2022", 1080), ("May 2023", 1150),
  ]))
  expect sums == Totals { under: 120, over: 3, provisional: -50 }
  expect sums.balance() == 117
}

test "a run ends at a new amount or at an anniversary" {
  invoices = by_month([
    ("Feb 2022", 1000), ("Mar 2022", 1000), ("Apr 2022", 1000), ("May 2022", 1000),
    ("Jun 2022", 1100),
  ])

  found = runs(lease(), prices(), invoices).map(run => {
    ("{run.first} to {run.last}", run.count, run.checked.map(it => it.shortfall() * run.count))
  })

  expect found == [
    ("Feb 2022 to Mar 2022", 2, 0),
    ("Apr 2022 to May 2022", 2, 200),
    ("Jun 2022 to Jun 2022", 1, 0),
  ]
}

expect totals([]) == Totals {} and runs(lease(), prices(), Map()) == []
