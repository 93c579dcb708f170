import ../fixtures/books { month, plain }

fn described(clause: Clause) -> Text {
  describe(Terms { start: month("Apr 2021"), years: 5, price: 1, clause }, "CPI")
}

expect described(plain)
  == "On each anniversary the price follows the CPI for that month, starting from its figure for April 2021. There is no floor or cap."

expect described(Clause { index_id: 1, delay: 4, floor: 1, cap: 4.5, excess: :carried_one_year })
  == "On each anniversary the price follows the CPI of 4 months before, starting from its figure for December 2020. The change is at least 1% and at most 4.5%. An increase above the cap is carried over for one year."

expect described(Clause { index_id: 1, delay: 1, base_month: month("Jun 2020"), cap: 3 }).ends_with(
  "of 1 month before, starting from its figure for June 2020. The change is at most 3%, with no floor. An increase above the cap is lost."
)

expect described(Clause { index_id: 1, floor: 0 })
  .ends_with("The change is at least 0%, with no cap.")

expect described(Clause { index_id: 1, share: 75, margin: 1 }).ends_with(
  "2021. It moves by 75% of the index's change, plus 1 percentage point. There is no floor or cap."
)

expect described(Clause { index_id: 1, margin: -0.5 })
  .contains(" It moves by the index's change, minus 0.5 percentage points. ")

expect rounding(Clause { index_id: 1, share: 75 })
  == "The index's percentage change is rounded to 2 decimal places, the share of it to 6 decimal places, and each price to 2 decimal places."

expect described(Clause { index_id: 1, method: :starting_price, share: 60, cap: 5 })
  == "On each anniversary the price is worked out from the starting price, and follows the CPI for that month, starting from its figure for April 2021. It moves by 60% of the index's change. The change from the last price is at most 5%, with no floor. An increase above the cap is lost, so a price that the cap has lowered, and its figure, replace the starting ones."
