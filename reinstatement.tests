import ./tests/helpers { day, loss, most_money, thousand_a_day, usual }

test "a new layer has its limit and every reinstatement left" {
  layer = Layer.new(Terms { ..usual, reinstatements: 2 })
  expect layer.recovered == 0
  expect layer.cover_left() == 15_000_000
  expect layer.cover_for_next_loss() == 5_000_000
}

test "terms that can't be priced are refused" {
  expect Layer.new(Terms { ..usual, retention: -0.00000001 }) fails :negative_retention
  expect Layer.new(Terms { ..usual, limit: each(0, -1) }) fails :limit_not_positive
  expect Layer.new(Terms { ..usual, reinstatements: -1 }) fails :negative_reinstatements
  expect Layer.new(Terms { ..usual, rate: -0.000000000001 }) fails :negative_rate
  expect Layer.new(Terms { ..usual, rate: 20_000 }) fails :premium_too_large
  expect Layer.new(Terms { ..usual, last_day: day("2026-12-31") }) fails :ends_before_it_starts
  expect Layer.new(Terms { ..usual, limit: most_money }) fails :cover_too_large
  expect Layer.new(Terms { ..usual, reinstatements: Int.max_value() }) fails :cover_too_large
}

test "the total cover can be as large as Money" {
  // 7 divides the largest Int.
  terms = Terms { ..usual, limit: Money.units(Int.max_value() / 7), reinstatements: 6 }
  expect Layer.new(terms).cover_left() == most_money
  expect Layer.new(Terms { ..terms, limit: terms.limit + 0.00000001 }) fails :cover_too_large
}

test "money is read exactly or not at all" {
  expect Money.read("0.01")?.units == 1_000_000
  expect Money.read("92233720368.54775807") == most_money
  expect Money.read(each("0.000000001", "92233720368.54775808")) is none
}

test "a rate is read exactly or not at all" {
  expect Rate.read("0.125")?.units == 125_000_000_000
  expect Rate.read("0.000000000001")?.units == 1
  expect Rate.read(each("0.0000000000001", "12.5%")) is none
}

fn first_recovery(amount: Money) -> Money {
  var layer = Layer.new(usual)
  layer.settle(loss("2027-06-01", amount)).recovery
}

test first_recovery {
  0                  => 0
  1_000_000          => 0
  1_000_000.00000001 => 0.00000001
  3_500_000          => 2_500_000
  6_000_000          => 5_000_000
  most_money         => 5_000_000
}

test "losses use up the reinstatement, and then the cover" {
  var layer = Layer.new(thousand_a_day)
  settlements = [0, 1, 2, 3].map(_ => layer.settle(loss("2027-06-01", 5_000_000)))

  expect settlements.map(each => each.recovery) == [4_000_000, 4_000_000, 2_000_000, 0]
  expect settlements.map(each => each.reinstated) == [4_000_000, 1_000_000, 0, 0]
  expect settlements.map(each => each.premium) == [171_200, 42_800, 0, 0]
  expect settlements.map(each => each.cover_left) == [6_000_000, 2_000_000, 0, 0]
  expect layer.recovered == 10_000_000
}

test "with no reinstatements, the limit is paid just once" {
  var layer = Layer.new(Terms { ..usual, reinstatements: 0 })
  expect layer.settle(loss("2027-02-01", 4_000_000)).reinstated == 0
  expect layer.cover_for_next_loss() == 2_000_000
  expect layer.settle(loss("2027-03-01", 9_000_000)).recovery == 2_000_000
}

test "a loss that's reported late gets only the cover that's left" {
  var layer = Layer.new(Terms { ..usual, reinstatements: 0 })
  _ = layer.settle(loss("2027-12-31", 5_000_000))
  expect layer.settle(loss("2027-01-01", 5_000_000)).recovery == 1_000_000
}

test "a loss that's refused changes nothing" {
  var layer = Layer.new(usual)
  outside = each("0000-01-01", "2026-12-31", "2028-01-01", "9999-12-31")
  expect layer.settle(loss(outside, 2_000_000)) fails :outside_period
  expect layer.settle(loss("2027-06-01", -0.00000001)) fails :negative_amount
  expect layer == Layer.new(usual)
}

// The premium for a contract's first loss, of which `in_layer` is above the retention.
fn first_premium(terms: Terms, date: Str, in_layer: Money) -> Money {
  var layer = Layer.new(terms)
  layer.settle(loss(date, terms.retention + in_layer)).premium
}

test "the premium is pro rata to the amount and to the days left" {
  expect Layer.new(thousand_a_day).original_premium() == 365_000
  expect first_premium(thousand_a_day, "2027-01-01", 5_000_000) == 365_000
  expect first_premium(thousand_a_day, "2027-01-01", 1_000_000) == 73_000
  expect first_premium(thousand_a_day, "2027-01-02", 5_000_000) == 364_000
  expect first_premium(thousand_a_day, "2027-12-31", 5_000_000) == 1_000
  expect first_premium(thousand_a_day, "2027-12-31", 1_000_000) == 200
  expect first_premium(Terms { ..thousand_a_day, rate: 0 }, "2027-01-01", 5_000_000) == 0
}

test "a period has its actual number of days" {
  leap_year = Terms { ..thousand_a_day, first_day: day("2028-01-01"), last_day: day("2028-12-31") }
  expect first_premium(leap_year, "2028-02-29", 5_000_000) == 306_161.20218579  // 307 of 366 days

  one_day = Terms { ..thousand_a_day, last_day: thousand_a_day.first_day }
  expect first_premium(one_day, "2027-01-01", 5_000_000) == 365_000
}

test "a premium is rounded only once" {
  // Half of 5 micro-cents for 3 days of 5 is 1.5. Rounding 2.5 first would give 1.2, and so 1.
  terms = Terms { ..usual, limit: Money.units(5), rate: 0.5, last_day: day("2027-01-05") }
  expect Layer.new(terms).original_premium().units == 2
  expect first_premium(terms, "2027-01-03", Money.units(5)).units == 2
}

// Rounding wins over the ceiling, as NOTES.md says.
test "a tie goes to the even micro-cent, even past the unrounded ceiling" {
  terms = Terms { ..usual, rate: 0.5 }
  expect first_premium(terms, "2027-01-01", Money.units(1)).units == 0
  expect first_premium(terms, "2027-01-01", Money.units(3)).units == 2
  expect first_premium(terms, "2027-01-01", Money.units(5)).units == 2
}

// The ceiling starts from the rate times the limit, and not from `original_premium()`.
test "a premium can pass its share of the original premium once that's been rounded" {
  // 3 fifths of 2.5 micro-cents is 1.5, where 3 fifths of 2 would be 1.2.
  terms = Terms { ..usual, limit: Money.units(5), rate: 0.5 }
  expect Layer.new(terms).original_premium().units == 2
  expect first_premium(terms, "2027-01-01", Money.units(3)).units == 2
}

// It takes neither a tie nor a tiny amount.
test "a first day's premium that rounds up passes the unrounded ceiling" {
  // The exact premium and the ceiling are both 83,333.301666666.
  terms = Terms { ..usual, rate: 0.0833333 }
  expect first_premium(terms, "2027-01-01", 1_000_000.02) == 83_333.30166667
}

test "the loss that's given first takes the reinstatement, and its date sets the price" {
  (january, december) = (loss("2027-01-15", 6_000_000), loss("2027-12-15", 6_000_000))
  var in_order = Layer.new(thousand_a_day), out_of_order = Layer.new(thousand_a_day)

  expect [january, december].map(each => in_order.settle(each).premium) == [351_000, 0]
  expect [december, january].map(each => out_of_order.settle(each).premium) == [17_000, 0]
}

test "the largest premium over the longest period is exact" {
  terms = Terms {
    retention: 0,
    limit: Money.units(Int.max_value() / 7),
    reinstatements: 6,
    rate: 7,
    first_day: day("0000-01-01"),
    last_day: day("9999-12-31"),
  }

  expect Layer.new(terms).original_premium() == most_money
  expect first_premium(terms, "0000-01-01", most_money) == most_money
  expect first_premium(terms, "0000-01-02", most_money).units == 9_223_369_511_581_283_030
  expect first_premium(terms, "9999-12-31", most_money).units == 2_525_273_492_777
  expect Layer.new(Terms { ..terms, rate: 7.000000000001 }) fails :premium_too_large
}

// The usual terms, with a reinstatement for each price.
fn with_prices(prices: [Int]) -> Terms { Terms { ..usual, reinstatements: prices.size, prices } }

// The loss's recovery, amount reinstated and premium.
fn Layer.figures(edit self, date: Str, amount: Money) -> (Money, Money, Money) {
  paid = @settle(loss(date, amount))
  (paid.recovery, paid.reinstated, paid.premium)
}

test "the first reinstatement is free, the second is half price and the third is full" {
  var layer = Layer.new(with_prices([0, 50, 100]))
  expect layer.figures("2027-01-15", 6_000_000) == (5_000_000, 5_000_000, 0)
  expect layer.figures("2027-04-01", 6_000_000) == (5_000_000, 5_000_000, 235_445.20547945)
  expect layer.figures("2027-12-15", 6_000_000) == (5_000_000, 5_000_000, 29_109.58904110)
  expect layer.figures("2027-12-20", 6_000_000) == (5_000_000, 0, 0)
  expect layer.cover_left() == 0
}

test "a free reinstatement runs out partway through a loss" {
  var layer = Layer.new(with_prices([0, 50, 100]))
  expect layer.figures("2027-03-01", 4_000_000) == (3_000_000, 3_000_000, 0)
  expect layer.figures("2027-04-01", 5_000_000) == (4_000_000, 4_000_000, 94_178.08219178)
  expect layer.cover_left() == 13_000_000
}

test "prices can fall" {
  var layer = Layer.new(with_prices([100, 50]))
  expect layer.figures("2027-01-01", 4_000_000) == (3_000_000, 3_000_000, 375_000)
  expect layer.figures("2027-01-01", 5_000_000) == (4_000_000, 4_000_000, 375_000)
  expect layer.figures("2027-01-01", 6_000_000) == (5_000_000, 3_000_000, 187_500)
  expect layer.cover_left() == 3_000_000
}

test "a price scales the reinstatement premium, and not the original one" {
  cases: List<(Terms, Money)> = [
    (usual, 282_534.24657534),
    (with_prices([100]), 282_534.24657534),
    (with_prices([75]), 211_900.68493151),
  ]

  for (terms, premium) in cases {
    var layer = Layer.new(terms)
    expect layer.figures("2027-04-01", 4_000_000) == (3_000_000, 3_000_000, premium)
    expect layer.original_premium() == 625_000
  }
}

test "a loss that spans two reinstatements is rounded only once" {
  // The parts cost 0.4 and 0.3 of a micro-cent, and each would round to nothing.
  var layer =
    Layer.new(Terms { ..with_prices([40, 30]), retention: 0, limit: Money.units(2), rate: 1 })
  expect layer.figures("2027-01-01", Money.units(1)).2 == 0
  expect layer.figures("2027-01-01", Money.units(2)).2.units == 1
}

test "the largest premium over the longest period is exact at any price" {
  terms = Terms {
    retention: 0,
    limit: Money.units(Int.max_value() / 7),
    reinstatements: 2,
    rate: 7,
    first_day: day("0000-01-01"),
    last_day: day("9999-12-31"),
    prices: [99, 100],
  }

  var layer = Layer.new(terms)
  expect layer.figures("0000-01-01", Money.units(Int.max_value() / 49)).2.units
    == 1_304_448_330_926_604_007
  expect layer.figures("0000-01-02", most_money).2.units == 9_144_312_058_624_872_033
}

test "prices that can't be honored are refused" {
  two = Terms { ..usual, reinstatements: 2 }
  expect Layer.new(Terms { ..two, prices: [50, each(-1, Int.min_value())] }) fails :negative_price
  expect Layer.new(Terms { ..two, prices: [50, each(101, Int.max_value())] }) fails :price_too_high
  expect Layer.new(Terms { ..two, prices: [50] }) fails :wrong_number_of_prices
  expect Layer.new(Terms { ..two, prices: [0, 50, 100] }) fails :wrong_number_of_prices

  no_reinstatements = Terms { ..usual, reinstatements: 0 }
  expect Layer.new(Terms { ..no_reinstatements, prices: [100] }) fails :wrong_number_of_prices
  expect Layer.new(Terms { ..no_reinstatements, prices: [] }).cover_left() == 5_000_000
}

test "free reinstatements don't excuse an original premium that's too large" {
  expect Layer.new(Terms { ..with_prices([0]), rate: 20_000 }) fails :premium_too_large
}

// The words that a caller would show, or none if the terms are accepted.
fn terms_refusal(terms: Terms) -> Text? {
  _ = Layer.new(terms) catch e { return "{e}" }
  none
}

test "refused terms are told what's wrong with them" {
  cases = [
    (Terms { ..usual, retention: -1 }, "the retention can't be negative"),
    (Terms { ..usual, limit: 0 }, "the limit must be more than zero"),
    (Terms { ..usual, reinstatements: -1 }, "the number of reinstatements can't be negative"),
    (Terms { ..usual, rate: -0.1 }, "the rate can't be negative"),
    (Terms { ..usual, last_day: day("2026-12-31") }, "the contract's last day is before its first"),
    (
      Terms { ..usual, limit: most_money },
      "the limit and its reinstatements add up to more than Money can hold",
    ),
    (Terms { ..usual, rate: 20_000 }, "the rate times the limit is more than Money can hold"),
    (
      Terms { ..usual, prices: [0, 50] },
      "there must be one price for each reinstatement, or no prices",
    ),
    (Terms { ..usual, prices: [-1] }, "a reinstatement's price can't be negative"),
    (
      Terms { ..usual, prices: [101] },
      "a reinstatement's price can't be more than 100, which is the full price",
    ),
  ]

  for (terms, words) in cases { expect terms_refusal(terms) == words }
  expect cases.size == TermsError.all.size  // A new error needs a case here.
}

fn loss_refusal(refused: Loss) -> Text? {
  var layer = Layer.new(usual)
  _ = layer.settle(refused) catch e { return "{e}" }
  none
}

test "a refused loss is told what's wrong with it" {
  cases = [
    (loss("2027-06-01", -1), "a loss can't be negative"),
    (loss("2028-01-01", 1), "the loss is dated outside the contract period"),
  ]

  for (refused, words) in cases { expect loss_refusal(refused) == words }
  expect cases.size == LossError.all.size  // A new error needs a case here.
}
