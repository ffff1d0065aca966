// What a layer charges when each reinstatement has its own price.
import reinstatement { Layer, Money, Terms }
import ./helpers { day, loss, most_money, usual }

// The usual terms, with a reinstatement for each price.
fn with_prices(prices: [Int]) -> Terms { Terms { ..usual, reinstatements: prices.size, prices } }

// The loss's recovery, amount reinstated and premium.
fn Layer.figures(edit self, date: Str, amount: Money) -> (Money, Money, Money) {
  paid = @settle(loss(date, amount))
  (paid.recovery, paid.reinstated, paid.premium)
}

test "the first reinstatement is free, the second is half price and the third is full" {
  var layer = Layer.new(with_prices([0, 50, 100]))
  expect layer.figures("2027-01-15", 6_000_000) == (5_000_000, 5_000_000, 0)
  expect layer.figures("2027-04-01", 6_000_000) == (5_000_000, 5_000_000, 235_445.20547945)
  expect layer.figures("2027-12-15", 6_000_000) == (5_000_000, 5_000_000, 29_109.58904110)
  expect layer.figures("2027-12-20", 6_000_000) == (5_000_000, 0, 0)
  expect layer.cover_left() == 0
}

test "a free reinstatement runs out partway through a loss" {
  var layer = Layer.new(with_prices([0, 50, 100]))
  expect layer.figures("2027-03-01", 4_000_000) == (3_000_000, 3_000_000, 0)
  expect layer.figures("2027-04-01", 5_000_000) == (4_000_000, 4_000_000, 94_178.08219178)
  expect layer.cover_left() == 13_000_000
}

test "prices can fall" {
  var layer = Layer.new(with_prices([100, 50]))
  expect layer.figures("2027-01-01", 4_000_000) == (3_000_000, 3_000_000, 375_000)
  expect layer.figures("2027-01-01", 5_000_000) == (4_000_000, 4_000_000, 375_000)
  expect layer.figures("2027-01-01", 6_000_000) == (5_000_000, 3_000_000, 187_500)
  expect layer.cover_left() == 3_000_000
}

test "a price scales the reinstatement premium, and not the original one" {
  cases: List<(Terms, Money)> = [
    (usual, 282_534.24657534),
    (with_prices([100]), 282_534.24657534),
    (with_prices([75]), 211_900.68493151),
  ]

  for (terms, premium) in cases {
    var layer = Layer.new(terms)
    expect layer.figures("2027-04-01", 4_000_000) == (3_000_000, 3_000_000, premium)
    expect layer.original_premium() == 625_000
  }
}

test "no prices and prices of 100 charge the same, in a period with a leap day" {
  terms = Terms {
    ..usual,
    reinstatements: 2,
    first_day: day("2027-07-01"),
    last_day: day("2028-06-30"),
  }

  cases: List<(List<Int>, Money)> = [
    ([], 168_032.78688525),
    ([100, 100], 168_032.78688525),
    ([100, 33], 111_741.80327869),
  ]

  for (prices, second_premium) in cases {
    var layer = Layer.new(Terms { ..terms, prices })
    expect layer.settle(loss("2027-10-01", 4_000_000)).premium == 280_737.70491803
    expect layer.settle(loss("2028-02-29", 5_000_000)).premium == second_premium
  }
}

test "a tie that a price makes goes to the even micro-cent" {
  var layer = Layer.new(Terms { ..with_prices([50]), rate: 1 })
  losses = [1, 3, 5, 7].map(above => loss("2027-01-01", usual.retention + Money.units(above)))
  expect losses.map(each => layer.settle(each).premium.units) == [0, 2, 2, 4]
}

test "a loss that spans two reinstatements is rounded only once" {
  // The parts cost 0.4 and 0.3 of a micro-cent, and each would round to nothing.
  var layer =
    Layer.new(Terms { ..with_prices([40, 30]), retention: 0, limit: Money.units(2), rate: 1 })
  expect layer.figures("2027-01-01", Money.units(1)).2 == 0
  expect layer.figures("2027-01-01", Money.units(2)).2.units == 1
}

test "the largest premium over the longest period is exact at any price" {
  terms = Terms {
    retention: 0,
    limit: Money.units(Int.max_value() / 7),
    reinstatements: 2,
    rate: 7,
    first_day: day("0000-01-01"),
    last_day: day("9999-12-31"),
    prices: [99, 100],
  }

  var layer = Layer.new(terms)
  expect layer.figures("0000-01-01", Money.units(Int.max_value() / 49)).2.units
    == 1_304_448_330_926_604_007
  expect layer.figures("0000-01-02", most_money).2.units == 9_144_312_058_624_872_033
}
