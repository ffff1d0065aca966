// What a layer pays and reinstates, and which losses it refuses.
import reinstatement { Layer, Loss, LossError, Money, Terms }
import ./helpers { loss, most_money, thousand_a_day, usual }

test "a new layer has its limit and every reinstatement left" {
  layer = Layer.new(Terms { ..usual, reinstatements: 2 })
  expect layer.recovered == 0
  expect layer.cover_left() == 15_000_000
  expect layer.cover_for_next_loss() == 5_000_000
}

fn first_recovery(amount: Money) -> Money {
  var layer = Layer.new(usual)
  layer.settle(loss("2027-06-01", amount)).recovery
}

test first_recovery {
  0                  => 0
  1_000_000          => 0
  1_000_000.00000001 => 0.00000001
  3_500_000          => 2_500_000
  6_000_000          => 5_000_000
  most_money         => 5_000_000
}

test "losses use up the reinstatement, and then the cover" {
  var layer = Layer.new(thousand_a_day)
  settlements = [0, 1, 2, 3].map(_ => layer.settle(loss("2027-06-01", 5_000_000)))

  expect settlements.map(each => each.recovery) == [4_000_000, 4_000_000, 2_000_000, 0]
  expect settlements.map(each => each.reinstated) == [4_000_000, 1_000_000, 0, 0]
  expect settlements.map(each => each.premium) == [171_200, 42_800, 0, 0]
  expect settlements.map(each => each.cover_left) == [6_000_000, 2_000_000, 0, 0]
  expect layer.recovered == 10_000_000
}

test "with no reinstatements, the limit is paid just once" {
  var layer = Layer.new(Terms { ..usual, reinstatements: 0 })
  expect layer.settle(loss("2027-02-01", 4_000_000)).reinstated == 0
  expect layer.cover_for_next_loss() == 2_000_000
  expect layer.settle(loss("2027-03-01", 9_000_000)).recovery == 2_000_000
}

test "a loss that's reported late gets only the cover that's left" {
  var layer = Layer.new(Terms { ..usual, reinstatements: 0 })
  _ = layer.settle(loss("2027-12-31", 5_000_000))
  expect layer.settle(loss("2027-01-01", 5_000_000)).recovery == 1_000_000
}

test "a loss that's refused changes nothing" {
  var layer = Layer.new(usual)
  outside = each("0000-01-01", "2026-12-31", "2028-01-01", "9999-12-31")
  expect layer.settle(loss(outside, 2_000_000)) fails :outside_period
  expect layer.settle(loss("2027-06-01", -0.00000001)) fails :negative_amount
  expect layer == Layer.new(usual)
}

test "a negative loss outside the period is refused as negative" {
  var layer = Layer.new(usual)
  expect layer.settle(loss("2028-01-01", -1)) fails :negative_amount
}

fn loss_refusal(refused: Loss) -> Text? {
  var layer = Layer.new(usual)
  _ = layer.settle(refused) catch e { return "{e}" }
  none
}

test "a refused loss is told what's wrong with it" {
  cases = [
    (loss("2027-06-01", -1), "a loss can't be negative"),
    (loss("2028-01-01", 1), "the loss is dated outside the contract period"),
  ]

  for (refused, words) in cases { expect loss_refusal(refused) == words }
  expect cases.size == LossError.all.size  // A new error needs a case here.
}
