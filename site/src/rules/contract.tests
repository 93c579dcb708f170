import ../fixtures/books { month, plain }

fn quarterly() -> Contract {
  terms = Terms { start: month("Feb 2021"), years: 2, price: 100, clause: plain }
  Contract { name: "Lease", period: :quarter, terms }
}

fn listed(contract: Contract) -> List<Text> {
  contract.invoices.keys().sorted().map(month => "{month} {contract.invoices[month]}")
}

test "only the months in which an invoice is due are recorded" {
  var contract = quarterly()
  contract.record(month("Jul 2022"), month("Dec 2030"), 100)
  expect listed(contract) == ["Aug 2022 100.00", "Nov 2022 100.00"]
  expect contract.last_month() == month("Jan 2023")
}

test "recording again replaces just the months that are given" {
  var contract = quarterly()
  contract.record(month("Jan 2000"), month("Nov 2021"), 100)
  contract.record(month("May 2021"), month("Aug 2021"), 120)
  contract.forget(month("Nov 2021"), month("Nov 2021"))
  expect listed(contract) == ["Feb 2021 100.00", "May 2021 120.00", "Aug 2021 120.00"]
}

test "swapping the readings keeps both" {
  other = Clause { index_id: 2, cap: 3 }
  var contract = Contract { ..quarterly(), other_reading: other }
  contract.swap_readings()
  expect contract.terms.clause == other and contract.other_reading == quarterly().terms.clause
  expect contract.uses_index(1) and contract.uses_index(2) and not contract.uses_index(3)
}

test "a reading whose base month is too late is never swapped in" {
  late = Clause { index_id: 1, base_month: month("Feb 2022") }
  var contract = Contract { ..quarterly(), other_reading: late }
  contract.swap_readings()
  expect contract.terms == quarterly().terms and contract.other_reading == late
}

test "no invoice is recorded in a year that couldn't be read back" {
  var contract = quarterly()
  contract.terms.start = month("Aug 2199")
  contract.record(contract.terms.start, contract.last_month(), 100)
  expect listed(contract) == ["Aug 2199 100.00", "Nov 2199 100.00"]
}

test "a price is only agreed on an anniversary within the term that can be read back" {
  (start, offset) = each(("Feb 2021", 0), ("Feb 2021", 15), ("Feb 2021", 24), ("Feb 2199", 12))

  var contract = quarterly()
  contract.terms.start = month(start)
  contract.agree(month(start).plus(offset), 90)
  expect contract.terms.agreed.size == 0
}
