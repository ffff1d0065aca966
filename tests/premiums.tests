// What a layer charges at the full price: the pro rata formula, its rounding and its ceiling.
import reinstatement { Layer, Money, Terms }
import ./helpers { day, loss, most_money, thousand_a_day, usual }

// The premium for a contract's first loss, of which `in_layer` is above the retention.
fn first_premium(terms: Terms, date: Str, in_layer: Money) -> Money {
  var layer = Layer.new(terms)
  layer.settle(loss(date, terms.retention + in_layer)).premium
}

test "the premium is pro rata to the amount and to the days left" {
  expect Layer.new(thousand_a_day).original_premium() == 365_000
  expect first_premium(thousand_a_day, "2027-01-01", 5_000_000) == 365_000
  expect first_premium(thousand_a_day, "2027-01-01", 1_000_000) == 73_000
  expect first_premium(thousand_a_day, "2027-01-02", 5_000_000) == 364_000
  expect first_premium(thousand_a_day, "2027-12-31", 5_000_000) == 1_000
  expect first_premium(thousand_a_day, "2027-12-31", 1_000_000) == 200
  expect first_premium(Terms { ..thousand_a_day, rate: 0 }, "2027-01-01", 5_000_000) == 0
}

test "a period has its actual number of days" {
  leap_year = Terms { ..thousand_a_day, first_day: day("2028-01-01"), last_day: day("2028-12-31") }
  expect first_premium(leap_year, "2028-02-29", 5_000_000) == 306_161.20218579  // 307 of 366 days

  one_day = Terms { ..thousand_a_day, last_day: thousand_a_day.first_day }
  expect first_premium(one_day, "2027-01-01", 5_000_000) == 365_000
}

test "a premium is rounded only once" {
  // Half of 5 micro-cents for 3 days of 5 is 1.5. Rounding 2.5 first would give 1.2, and so 1.
  terms = Terms { ..usual, limit: Money.units(5), rate: 0.5, last_day: day("2027-01-05") }
  expect Layer.new(terms).original_premium().units == 2
  expect first_premium(terms, "2027-01-03", Money.units(5)).units == 2
}

// Rounding wins over the ceiling, as NOTES.md says.
test "a tie goes to the even micro-cent, even past the unrounded ceiling" {
  terms = Terms { ..usual, rate: 0.5 }
  expect first_premium(terms, "2027-01-01", Money.units(1)).units == 0
  expect first_premium(terms, "2027-01-01", Money.units(3)).units == 2
  expect first_premium(terms, "2027-01-01", Money.units(5)).units == 2
}

// The ceiling starts from the rate times the limit, and not from `original_premium()`.
test "a premium can pass its share of the original premium once that's been rounded" {
  // 3 fifths of 2.5 micro-cents is 1.5, where 3 fifths of 2 would be 1.2.
  terms = Terms { ..usual, limit: Money.units(5), rate: 0.5 }
  expect Layer.new(terms).original_premium().units == 2
  expect first_premium(terms, "2027-01-01", Money.units(3)).units == 2
}

// It takes neither a tie nor a tiny amount.
test "a first day's premium that rounds up passes the unrounded ceiling" {
  // The exact premium and the ceiling are both 83,333.301666666.
  terms = Terms { ..usual, rate: 0.0833333 }
  expect first_premium(terms, "2027-01-01", 1_000_000.02) == 83_333.30166667
}

test "the loss that's given first takes the reinstatement, and its date sets the premium" {
  (january, december) = (loss("2027-01-15", 6_000_000), loss("2027-12-15", 6_000_000))
  var in_order = Layer.new(thousand_a_day), out_of_order = Layer.new(thousand_a_day)

  expect [january, december].map(each => in_order.settle(each).premium) == [351_000, 0]
  expect [december, january].map(each => out_of_order.settle(each).premium) == [17_000, 0]
}

test "the largest premium over the longest period is exact" {
  terms = Terms {
    retention: 0,
    limit: Money.units(Int.max_value() / 7),
    reinstatements: 6,
    rate: 7,
    first_day: day("0000-01-01"),
    last_day: day("9999-12-31"),
  }

  expect Layer.new(terms).original_premium() == most_money
  expect first_premium(terms, "0000-01-01", most_money) == most_money
  expect first_premium(terms, "0000-01-02", most_money).units == 9_223_369_511_581_283_030
  expect first_premium(terms, "9999-12-31", most_money).units == 2_525_273_492_777
  expect Layer.new(Terms { ..terms, rate: 7.000000000001 }) fails :premium_too_large
}
