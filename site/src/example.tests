// These answers were worked out apart from the page, with exact fractions.
test "the example's prices and balances are right" {
  example = book()
  audits = example.contracts.values().map(it => example.audit(it, it.terms.clause))

  expect audits[0].anniversaries[1..].filter_map(it => it?.price)[..6]
    == [18_723.85, 19_472.80, 20_251.71, 21_061.78, 21_904.25, 22_780.42]
  expect audits.filter(it => it.terms.clause.method == :starting_price).size == 1
  expect audits[2].anniversaries[1..].filter_map(it => it?.price)[..5]
    == [65_200, 71_885.71, 74_914.29, 76_571.43, 78_638.86]
  expect audits[3].anniversaries[1..].filter_map(it => it?.price)[..5]
    == [10_335, 10_955.10, 11_303.47, 11_587.19, 11_871.08]
  expect audits.map(it => it.totals?.balance()) == [3_894.74, -11_245.38, 0, 1_393.48, 0]
  expect audits.map(it => it.totals?.provisional) == [0, 0, 0, 0, -91.24]
}
