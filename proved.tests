import time { Date }

const terms = Terms {
  retention: 1_000_000,
  limit: 5_000_000,
  reinstatements: 1,
  rate: 0.073,
  first_day: Date { year: 2027, month: 1, day: 1 },
  last_day: Date { year: 2027, month: 12, day: 31 },
}

fn loss(date: Str, amount: Money) -> Loss {
  Loss { date: Date.read(date) else panic("not a date"), amount }
}

test "a run settles every accepted loss in the order given, and goes on after a refusal" {
  settlements = settle_all(terms, [
    loss("2028-01-01", 9_000_000),
    loss("2027-12-31", 5_000_000),
    loss("2027-06-01", -1),
    loss("2027-06-01", 1_000_000),
    loss("2027-01-01", 9_000_000),
    loss("2027-01-01", 9_000_000),
    loss("2027-01-01", 9_000_000),
  ])

  expect settlements.map(each => each.recovery) == [4_000_000, 0, 5_000_000, 1_000_000, 0]
  expect settlements.map(each => each.premium) == [800, 0, 73_000, 0, 0]
}

test "a run with no losses settles nothing" { expect settle_all(terms, []).is_empty() }
