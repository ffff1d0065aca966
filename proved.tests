import ./tests/helpers { loss, thousand_a_day }

test "a run settles every accepted loss in the order given, and goes on after a refusal" {
  settlements = settle_all(thousand_a_day, [
    loss("2028-01-01", 9_000_000),
    loss("2027-12-31", 5_000_000),
    loss("2027-06-01", -1),
    loss("2027-06-01", 1_000_000),
    loss("2027-01-01", 9_000_000),
    loss("2027-01-01", 9_000_000),
    loss("2027-01-01", 9_000_000),
  ])

  expect settlements.map(each => each.recovery) == [4_000_000, 0, 5_000_000, 1_000_000, 0]
  expect settlements.map(each => each.premium) == [800, 0, 73_000, 0, 0]
}

test "a run with no losses settles nothing" { expect settle_all(thousand_a_day, []).is_empty() }

test "a run of entries hands out every adjustment, and goes on after a refusal" {
  (book, adjustments) = enter_all(thousand_a_day, [
    :report("B", loss("2027-12-31", 6_000_000)),
    :withdraw("A"),
    :report("A", loss("2027-01-01", 6_000_000)),
    :revise("A", loss("2027-01-01", 2_000_000)),
    :withdraw("B"),
  ])

  expect adjustments.map(each => each.reference) == ["B", "A", "B", "A", "B", "B"]
  expect adjustments.map(each => each.premium) == [1_000, 365_000, -1_000, -292_000, 800, -800]
  expect book.statement.total_premium == 73_000
  expect agrees_with_a_layer(book)
}

test "a run's settlements differ only in their premiums, whatever the prices" {
  losses = [loss("2027-06-01", 4_000_000), loss("2028-01-01", 1), loss("2027-01-01", 9_000_000)]
  priced = Terms { ..thousand_a_day, prices: [each(0, 50, 100)] }
  expect prices_change_only_premiums(thousand_a_day, priced, losses)
}
