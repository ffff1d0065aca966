// Settles two losses on a layer whose reinstatements are free, half price and full price. This is
// the example in README.md.
import reinstatement { Layer, Loss, Terms }
import time { Date }

fn main() {
  var layer = Layer.new(Terms {
    retention: 1_000_000,
    limit: 5_000_000,
    reinstatements: 3,
    prices: [0, 50, 100],  // The first is free, the second is half price and the third is full.
    rate: 0.125,
    first_day: Date { year: 2027, month: 1, day: 1 },
    last_day: Date { year: 2027, month: 12, day: 31 },
  })

  march = layer.settle(Loss { date: Date { year: 2027, month: 3, day: 1 }, amount: 4_000_000 })
  Console.print("{march.premium}")  // 0.00000000, as all 3,000,000 is reinstated free.

  april = layer.settle(Loss { date: Date { year: 2027, month: 4, day: 1 }, amount: 5_000_000 })
  Console.print("{april.premium}")  // 94178.08219178, for 2,000,000 free and 2,000,000 at 50.
}
