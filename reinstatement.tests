import time { Date }

// $5 million in excess of $1 million, with one reinstatement.
const usual = Terms {
  retention: 1_000_000,
  limit: 5_000_000,
  reinstatements: 1,
  first_day: Date { year: 2027, month: 1, day: 1 },
  last_day: Date { year: 2027, month: 12, day: 31 },
}

const most_money = Money.units(Int.max_value())

fn day(text: Str) -> Date { Date.read(text) else panic("not a date") }

test "a new layer has its limit and every reinstatement left" {
  layer = Layer.new(Terms { ..usual, reinstatements: 2 })
  expect layer.recovered == 0
  expect layer.cover_left() == 15_000_000
  expect layer.cover_for_next_loss() == 5_000_000
}

test "terms that can't be priced are refused" {
  expect Layer.new(Terms { ..usual, retention: -0.00000001 }) fails :negative_retention
  expect Layer.new(Terms { ..usual, limit: each(0, -1) }) fails :limit_not_positive
  expect Layer.new(Terms { ..usual, reinstatements: -1 }) fails :negative_reinstatements
  expect Layer.new(Terms { ..usual, last_day: day("2026-12-31") }) fails :ends_before_it_starts
  expect Layer.new(Terms { ..usual, limit: most_money }) fails :cover_too_large
  expect Layer.new(Terms { ..usual, reinstatements: Int.max_value() }) fails :cover_too_large
}

test "the total cover can be as large as Money" {
  // 7 divides the largest Int.
  terms = Terms { ..usual, limit: Money.units(Int.max_value() / 7), reinstatements: 6 }
  expect Layer.new(terms).cover_left() == most_money
  expect Layer.new(Terms { ..terms, limit: terms.limit + 0.00000001 }) fails :cover_too_large
}

test "money is read exactly or not at all" {
  expect Money.read("0.01")?.units == 1_000_000
  expect Money.read("92233720368.54775807") == most_money
  expect Money.read(each("0.000000001", "92233720368.54775808")) is none
}
