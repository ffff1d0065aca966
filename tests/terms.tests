// Which terms are accepted, and how they and their refusals read.
import reinstatement { Account, Layer, Money, Rate, Statement, Terms, TermsError }
import ./helpers { day, most_money, usual }

test "money is read exactly or not at all" {
  expect Money.read("0.01")?.units == 1_000_000
  expect Money.read("92233720368.54775807") == most_money
  expect Money.read(each("0.000000001", "92233720368.54775808")) is none
}

test "a rate is read exactly or not at all" {
  expect Rate.read("0.125")?.units == 125_000_000_000
  expect Rate.read("0.000000000001")?.units == 1
  expect Rate.read(each("0.0000000000001", "12.5%")) is none
}

test "terms that make no contract are refused" {
  expect Layer.new(Terms { ..usual, retention: -0.00000001 }) fails :negative_retention
  expect Layer.new(Terms { ..usual, limit: each(0, -1) }) fails :limit_not_positive
  expect Layer.new(Terms { ..usual, reinstatements: -1 }) fails :negative_reinstatements
  expect Layer.new(Terms { ..usual, rate: -0.000000000001 }) fails :negative_rate
  expect Layer.new(Terms { ..usual, rate: 20_000 }) fails :premium_too_large
  expect Layer.new(Terms { ..usual, last_day: day("2026-12-31") }) fails :ends_before_it_starts
  expect Layer.new(Terms { ..usual, limit: most_money }) fails :cover_too_large
  expect Layer.new(Terms { ..usual, reinstatements: Int.max_value() }) fails :cover_too_large
}

test "the total cover can be as large as Money" {
  // 7 divides the largest Int.
  terms = Terms { ..usual, limit: Money.units(Int.max_value() / 7), reinstatements: 6 }
  expect Layer.new(terms).cover_left() == most_money
  expect Layer.new(Terms { ..terms, limit: terms.limit + 0.00000001 }) fails :cover_too_large
}

test "prices that can't be honored are refused" {
  two = Terms { ..usual, reinstatements: 2 }
  expect Layer.new(Terms { ..two, prices: [50, each(-1, Int.min_value())] }) fails :negative_price
  expect Layer.new(Terms { ..two, prices: [50, each(101, Int.max_value())] }) fails :price_too_high
  expect Layer.new(Terms { ..two, prices: [50] }) fails :wrong_number_of_prices
  expect Layer.new(Terms { ..two, prices: [0, 50, 100] }) fails :wrong_number_of_prices

  no_reinstatements = Terms { ..usual, reinstatements: 0 }
  expect Layer.new(Terms { ..no_reinstatements, prices: [100] }) fails :wrong_number_of_prices
  expect Layer.new(Terms { ..no_reinstatements, prices: [] }).cover_left() == 5_000_000
}

test "free reinstatements don't excuse an original premium that's too large" {
  expect Layer.new(Terms { ..usual, prices: [0], rate: 20_000 }) fails :premium_too_large
}

// The words that a caller would show, or none if the terms are accepted.
fn terms_refusal(terms: Terms) -> Text? {
  _ = Layer.new(terms) catch e { return "{e}" }
  none
}

test "refused terms are told what's wrong with them" {
  cases = [
    (Terms { ..usual, retention: -1 }, "the retention can't be negative"),
    (Terms { ..usual, limit: 0 }, "the limit must be more than zero"),
    (Terms { ..usual, reinstatements: -1 }, "the number of reinstatements can't be negative"),
    (Terms { ..usual, rate: -0.1 }, "the rate can't be negative"),
    (Terms { ..usual, last_day: day("2026-12-31") }, "the contract's last day is before its first"),
    (
      Terms { ..usual, limit: most_money },
      "the limit and its reinstatements add up to more than Money can hold",
    ),
    (Terms { ..usual, rate: 20_000 }, "the rate times the limit is more than Money can hold"),
    (
      Terms { ..usual, prices: [0, 50] },
      "there must be one price for each reinstatement, or no prices",
    ),
    (Terms { ..usual, prices: [-1] }, "a reinstatement's price can't be negative"),
    (
      Terms { ..usual, prices: [101] },
      "a reinstatement's price can't be more than 100, which is the full price",
    ),
  ]

  for (terms, words) in cases { expect terms_refusal(terms) == words }
  expect cases.size == TermsError.all.size  // A new error needs a case here.
}

test "an account refuses the terms that a layer refuses" {
  expect Account.new(Terms { ..usual, retention: -1 }) fails :negative_retention
  expect Account.new(Terms { ..usual, limit: 0 }) fails :limit_not_positive
  expect Account.new(Terms { ..usual, reinstatements: -1 }) fails :negative_reinstatements
  expect Account.new(Terms { ..usual, rate: -0.1 }) fails :negative_rate
  expect Account.new(Terms { ..usual, last_day: day("2026-12-31") }) fails :ends_before_it_starts
  expect Account.new(Terms { ..usual, reinstatements: 20_000 }) fails :cover_too_large
  expect Account.new(Terms { ..usual, rate: 20_000 }) fails :premium_too_large
}

test "an account refuses the prices that a layer refuses" {
  two = Terms { ..usual, reinstatements: 2 }
  expect Account.new(Terms { ..two, prices: [50, -1] }) fails :negative_price
  expect Account.new(Terms { ..two, prices: [50, 101] }) fails :price_too_high
  expect Account.new(Terms { ..two, prices: [50] }) fails :wrong_number_of_prices
  expect Account.new(Terms { ..two, prices: [0, 50, 100] }) fails :wrong_number_of_prices

  no_reinstatements = Terms { ..usual, reinstatements: 0 }
  expect Account.new(Terms { ..no_reinstatements, prices: [100] }) fails :wrong_number_of_prices
  expect Account.new(Terms { ..no_reinstatements, prices: [] }).statement == Statement {
    lines: [],
    total_recovery: 0,
    total_reinstated: 0,
    total_premium: 0,
    cover_left: 5_000_000,
  }
}

test "terms print their prices only if they have some" {
  fields = "retention: 1000000.00000000, limit: 5000000.00000000, reinstatements: 1, "
    + "rate: 0.125000000000, first_day: 2027-01-01, last_day: 2027-12-31"
  expect "{usual}" == "Terms \{ {fields} }"
  expect "{Terms { ..usual, prices: [75] }}" == "Terms \{ {fields}, prices: [75] }"
}
