import ../fixtures/books { month, plain, small_book }
import ../rules/clause { Clause }

fn lease_audit(change: fn(edit Clause)) -> Audit {
  book = small_book()
  var clause = copy book.contracts[1].terms.clause
  change(edit clause)
  book.audit(book.contracts[1], clause)
}

fn steps(audit: Audit, number: Int) -> List<Text> {
  anniversary = audit.anniversary(number) else return []
  working(audit, anniversary, :pound).map(step => "{step.label}: {step.text}")
}

test "the working shows a link, and what was carried in" {
  expect steps(lease_audit(_ => {}), 3) == [
    "Earlier figure: 112.2 for February 2023.",
    "Later figure: 103.0 for February 2024.",
    "Link: 100.0 on the base “2023 = 100” equals 112.2 on the base “2015 = 100”.",
    "Index change: (103.0 × 112.2 ÷ 100.0) ÷ 112.2 − 1 = +3%, to 2 decimal places.",
    "Carried in: What the cap held back is added: 3% + 2% = 5%.",
    "New price: £1,102.50 × 1.05 = £1,157.63.",
  ]
}

test "the working says what becomes of an increase above the cap" {
  expect steps(lease_audit(_ => {}), 1)[3] == "Cap: The cap limits that to 5%. 5% is carried over."
  expect steps(lease_audit(it => it.excess = :carried_one_year), 2)[4]
    == "Cap: The cap limits that to 5%. 2% is lost."
}

test "the working shows the share and the margin, before what was carried in" {
  audit = lease_audit(it => (it.share, it.margin) = (75, 1))
  expect steps(audit, 2)[2..] == [
    "Index change: 112.2 ÷ 110.0 − 1 = +2%, to 2 decimal places.",
    "Share: 75% of 2% = 1.5%, to 6 decimal places.",
    "Margin: 1.5% + 1% = 2.5%.",
    "Carried in: What the cap held back is added: 2.5% + 3.5% = 6%.",
    "Cap: The cap limits that to 5%. 1% is carried over.",
    "New price: £1,050.00 × 1.05 = £1,102.50.",
  ]
}

test "the working says when a margin would take the change below −100%" {
  clause = Clause { ..plain, margin: -20 }
  expect share_and_margin(clause, clause.increase(-90, 0)).map(step => step.text)
    == ["−90% − 20% = −110%, which is taken as −100%."]
}

test "the working names a figure that stands in, and the floor" {
  expect steps(lease_audit(_ => {}), 4)[1..] == [
    "Later figure: February 2025 is missing, so 103.0 for February 2024 stands in.",
    "Index change: 103.0 ÷ 103.0 − 1 = 0%, to 2 decimal places.",
    "Floor: The floor raises that to 1%.",
    "New price: £1,157.63 × 1.01 = £1,169.21.",
  ]
}

test "the working says when nothing can stand in" {
  expect steps(lease_audit(it => it.base_month = month("Jan 2020")), 1)[..3] == [
    "Earlier figure: January 2020 is missing, and no earlier figure can stand in.",
    "Later figure: 110.0 for February 2022.",
    "Index change: It is taken as 0% for now.",
  ]
}

fn from_start_audit(change: fn(edit Clause)) -> Audit {
  lease_audit(it => {
    it.method = :starting_price
    change(edit it)
  })
}

test "from the starting price, the working has the index price and both limits" {
  audit = from_start_audit(it => it.share = 60)
  expect steps(audit, 1).last()
    == "New price: The cap limits the index price to £1,050.00. The other £10.00 is carried over until it is used."
  expect steps(audit, 3) == [
    "Base figure: 100.0 for February 2021.",
    "Later figure: 103.0 for February 2024.",
    "Link: 100.0 on the base “2023 = 100” equals 112.2 on the base “2015 = 100”.",
    "Index price: £1,000.00 × (1 + 60% × ((103.0 × 112.2 ÷ 100.0) ÷ 100.0 − 1)) = £1,093.40.",
    "Floor: At least £1,073.20 × 1.01 = £1,083.93.",
    "Cap: At most £1,073.20 × 1.05 = £1,126.86.",
    "New price: It is the index price, £1,093.40.",
  ]
  expect steps(audit, 4).last() == "New price: The floor raises the index price to £1,104.33."
}

test "once an excess is lost, the working goes from the price that the cap lowered" {
  expect steps(from_start_audit(it => it.excess = :lost), 2)[..4] == [
    "New start: In April 2022 the cap lowered the price to £1,050.00, so that price and its figure replace the starting ones.",
    "Base figure: 110.0 for February 2022.",
    "Later figure: 112.2 for February 2023.",
    "Index price: £1,050.00 × 112.2 ÷ 110.0 = £1,071.00.",
  ]
}

test "with nothing to stand in for the base figure, the index price is the starting price" {
  expect steps(from_start_audit(it => it.base_month = month("Jan 2020")), 2)[2]
    == "Index price: It is taken as £1,000.00 for now."
}

// The lease's price is agreed for April 2023.
fn agreed_audit(change: fn(edit Clause)) -> Audit {
  var book = small_book()
  book.contracts[1].terms.agreed[month("Apr 2023")] = 1060
  change(edit book.contracts[1].terms.clause)
  book.entries()[0].audit
}

test "the working says that a price was agreed, and what becomes of what was carried in" {
  agreed_step = "Agreed price: The parties agreed £1,060.00, so the index plays no part."
  expect steps(agreed_audit(it => it.excess = :lost), 2) == [agreed_step]
  expect steps(agreed_audit(it => (it.method, it.excess) = (:starting_price, :lost)), 2)
    == [agreed_step]

  settled: List<Text> = [
    "Carried in: The agreed price settles what the cap held back, so that is lost.",
    agreed_step,
  ]
  expect steps(agreed_audit(_ => {}), 2) == settled
  expect steps(agreed_audit(it => it.excess = :carried_one_year), 2) == settled
  expect steps(agreed_audit(it => it.method = :starting_price), 2) == settled
}

test "from the starting price, the working goes from an agreed price" {
  expect steps(agreed_audit(it => it.method = :starting_price), 3)[..2] == [
    "New start: For April 2023 the parties agreed £1,060.00, so that price and its figure replace the starting ones.",
    "Base figure: 112.2 for February 2023.",
  ]
}

test "a list of months names the first two, and counts the rest" {
  months = ["Feb 2025", "Feb 2027", "Feb 2028"].map(name => month(name))
  expect list_months(months[..1]) == "February 2025"
  expect list_months(months[..2]) == "February 2025 and February 2027"
  expect list_months(months) == "February 2025, February 2027 and 1 later month"
}

expect factor(0) == "1" and factor(-2.5) == "0.975" and factor(0.000001) == "1.00000001"
