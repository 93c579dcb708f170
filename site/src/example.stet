// What a first visit shows. The parties and the index figures are all made up.
import ./rules/amounts { Figure, Price }
import ./rules/book { Book }
import ./rules/clause { Clause }
import ./rules/contract { Contract }
import ./rules/index { Index, Series }
import ./rules/level { Link }
import ./rules/month { Month }
import ./rules/terms { Terms }

const consumer_id = 1
const services_id = 2

const consumer_from_2020: List<List<Figure>> = [
  [107.5, 107.6, 107.8, 108.1, 108.2, 108.2, 108.1, 108.4, 108.5, 108.6, 108.5, 108.5],
  [108.3, 108.9, 109.4, 110.3, 110.9, 111.4, 111.7, 112.2, 112.7, 113.2, 113.6, 114.1],
  [114.5, 115.5, 116.6, 117.9, 119.0, 119.9, 120.7, 121.8, 122.8, 123.9, 124.8, 125.8],
  [125.6, 126.3, 126.9, 127.8, 128.3, 128.8, 129.0, 129.6, 130.0, 130.4, 130.8, 131.1],
  [130.6, 131.1, 131.4, 132.1, 132.5, 132.7, 132.8, 133.2, 133.4, 133.7, 133.7, 134.0],
]

const consumer_from_2025: List<List<Figure>> = [
  [99.7, 100.1, 100.4, 101.0, 101.4, 101.6, 101.5, 101.9, 102.2, 102.5, 102.5, 102.7],
  [102.4, 102.7, 102.9, 103.4, 103.8, 104.0, 104.0, 104.4, 104.5, 104.7, 104.8],
]

const services_from_2022: List<List<Figure>> = [
  [104.5, 105.2, 105.7, 106.4, 106.9, 107.4, 108.0, 108.5, 109.1, 109.7, 110.3, 110.8],
  [111.0, 111.3, 111.7, 112.0, 112.3, 112.6, 113.0, 113.3, 113.6, 113.9, 114.1, 114.4],
  [114.8, 115.1, 115.4, 115.7, 116.0, 116.5, 116.8, 117.2, 117.6, 117.9, 118.4, 118.7],
  [118.9, 119.1, 119.3, 119.5, 119.7, 120.0, 120.3, 120.6, 120.7, 120.9, 121.1, 121.3],
  [121.4, 121.7, 121.8, 121.9, 122.2, 122.4, 122.7, 122.9, 123.1, 123.3, 123.6],
]

pub fn book() -> Book {
  var example = Book {}
  example.indexes[consumer_id] = consumer_prices()
  example.indexes[services_id] = services_prices()
  for contract in [lease(), fleet(), licence(), cold_storage(), cleaning()] {
    _ = example.add_contract(contract)
  }

  example
}

// Whether one of the made-up indexes is still there, where a real contract might go by it.
pub fn is_in(other: Book) -> Bool {
  names = book().indexes.values().map(index => index.name)
  other.indexes.any((_, index) => names.has(index.name))
}

fn by_month(first_year: Int, years: [List<Figure>]) -> Map<Month, Figure> {
  var figures = Map<Month, Figure>()
  for row, year in years {
    for column, figure in year { figures[Month.of(first_year + row, column + 1)] = figure }
  }

  figures
}

// This index was restarted from 100 at the end of 2024.
fn consumer_prices() -> Index {
  link_month = Month.of(2024, 12)
  old_base = Series { name: "2015 = 100", figures: by_month(2020, consumer_from_2020) }

  var new_base = Series {
    name: "Dec 2024 = 100",
    link: Link { earlier: old_base.figures[link_month], later: 100 },
    link_month,
    figures: by_month(2025, consumer_from_2025),
  }

  new_base.figures[link_month] = 100

  Index { name: "Example Consumer Index", series: [old_base, new_base] }
}

// This one has a figure that nobody has typed in.
fn services_prices() -> Index {
  var figures = by_month(2022, services_from_2022)
  _ = figures.swap_remove(Month.of(2025, 6))
  Index { name: "Example Services Index", series: [Series { name: "2020 = 100", figures }] }
}

// Records an amount for each year from the start, as billed up to the end of 2026.
fn billed(take contract: Contract, amounts: [Price]) -> Contract {
  for number, amount in amounts {
    contract.record(contract.terms.month_of(number), Month.of(2026, 12), amount)
  }

  contract
}

// The landlord has forgotten that what's above the cap carries forward, and the tenant doubts it.
fn lease() -> Contract {
  clause = Clause { index_id: consumer_id, delay: 2, floor: 1, cap: 4, excess: :carried_until_used }
  contract = Contract {
    name: "Harbour Street lease",
    supplier: "Quayside Estates Ltd",
    customer: "Marlow & Finch LLP",
    period: :quarter,
    terms: Terms { start: Month.of(2020, 4), years: 10, price: 18_500, clause },
    other_reading: Clause { ..clause, excess: :lost },
  }

  billed(contract, [18_500, 18_723.85, 19_472.80, 20_251.71, 21_021.27, 21_506.86, 22_066.04])
}

// The supplier ignored the cap.
fn fleet() -> Contract {
  clause = Clause { index_id: consumer_id, delay: 3, floor: 0, cap: 5 }
  contract = Contract {
    name: "Fleet maintenance",
    supplier: "Northgate Motor Works",
    customer: "Alder Logistics plc",
    period: :month,
    terms: Terms { start: Month.of(2021, 7), years: 6, price: 4_200, clause },
  }

  billed(contract, [4_200, 4_489.38, 4_866.49, 5_030, 5_153.24, 5_275.89])
}

// This goes from the starting price. It has been billed correctly, and its next price is waiting
// for December's figure.
fn licence() -> Contract {
  clause = Clause { index_id: consumer_id, delay: 1, method: :starting_price }
  contract = Contract {
    name: "Software licence",
    supplier: "Tessellate Systems",
    customer: "Alder Logistics plc",
    period: :year,
    terms: Terms { start: Month.of(2021, 1), years: 7, price: 62_000, clause },
  }

  billed(contract, [62_000, 65_200, 71_885.71, 74_914.29, 76_571.43, 78_638.86])
}

// One increase was applied four months late.
fn cold_storage() -> Contract {
  clause = Clause {
    index_id: consumer_id,
    base_month: Month.of(2021, 6),
    delay: 2,
    cap: 6,
    excess: :carried_one_year,
  }

  var contract = billed(
    Contract {
      name: "Cold storage",
      supplier: "Fenland Chill Ltd",
      customer: "Orchard Row Foods",
      period: :month,
      terms: Terms { start: Month.of(2021, 10), years: 7, price: 9_750, clause },
    },
    [9_750, 10_335, 10_955.10, 11_303.47, 11_587.19, 11_871.08],
  )
  contract.record(Month.of(2024, 10), Month.of(2025, 1), 10_955.10)
  contract
}

// Its price for 2025 needs the figure that's missing.
fn cleaning() -> Contract {
  clause = Clause { index_id: services_id, delay: 3, floor: 2 }
  contract = Contract {
    name: "Office cleaning",
    supplier: "Brightwork Services",
    customer: "Marlow & Finch LLP",
    period: :month,
    terms: Terms { start: Month.of(2022, 9), years: 5, price: 2_850, clause },
  }

  billed(contract, [2_850, 2_987.94, 3_091.32, 3_184.06, 3_247.74])
}
