fn plain(figure: Figure) -> Level { Level.of(figure, []) }

test "a movement is rounded as the clause says" {
  // 131.5 / 126.4 is 1.0403481012…
  (from, to) = (plain(126.4), plain(131.5))
  expect change(from, to, :one_place) == 4.0
  expect change(from, to, :two_places) == 4.03
  expect change(from, to, :four_places) == 4.0348
  expect change(from, to, :six_places) == 4.03481
}

test "an exact half is rounded away from zero" {
  expect change(plain(200), plain(204.1), :one_place) == 2.1
  expect change(plain(200), plain(195.9), :one_place) == -2.1
}

test "a figure is taken back through every link" {
  links = [Link { earlier: 150, later: 100 }, Link { earlier: 120, later: 100 }]

  // 105 × 1.2 × 1.5 is 189.
  expect change(plain(140), Level.of(105, links), :two_places) == 35
}

test "an index price is rounded only once, with half a cent going up" {
  expect index_price(18_500, 100, plain(107.6), plain(108.9)) == 18_723.51
  expect index_price(1_000_000_000, 100, plain(3), plain(1)) == 333_333_333.33
  expect index_price(1, 50, plain(100), plain(101)) == 1.01
  expect index_price(1, 50, plain(100), plain(99)) == 1
}

test "an index price takes its share of the movement across a link" {
  later = Level.of(103, [Link { earlier: 112.2, later: 100 }])
  expect index_price(1000, 60, plain(100), later) == 1093.40
}

expect index_price(1_000_000_000_000, 1, plain(100), plain(101)) is none

test "an absurd movement has no answer" {
  expect change(plain(0.001), plain(10_000_000), :two_places) is none
}
