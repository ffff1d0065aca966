// Settles a year of losses on a layer of $5 million in excess of $1 million.
import reinstatement { Layer, Loss, Money, Terms }
import time { Date }

const terms = Terms {
  retention: 1_000_000,
  limit: 5_000_000,
  reinstatements: 1,
  rate: 0.125,
  first_day: Date { year: 2027, month: 1, day: 1 },
  last_day: Date { year: 2027, month: 12, day: 31 },
}

const losses = [
  Loss { date: Date { year: 2027, month: 2, day: 14 }, amount: 800_000 },
  Loss { date: Date { year: 2027, month: 4, day: 1 }, amount: 4_000_000 },
  Loss { date: Date { year: 2027, month: 9, day: 9 }, amount: 7_500_000 },
  Loss { date: Date { year: 2027, month: 11, day: 30 }, amount: 4_250_000 },
  Loss { date: Date { year: 2028, month: 1, day: 2 }, amount: 2_000_000 },
]

fn dollars(amount: Money) -> Text { amount.text().without_trailing_zeros().with_commas() }

fn print_row(cells: [Text]) {
  Console.print(cells.map(cell => cell.pad_start(10)).join("  "))
}

fn main() {
  var layer = Layer.new(terms)
  Console.print("Original premium: {dollars(layer.original_premium())}")
  print_row(["date", "loss", "recovery", "reinstated", "cover left", "premium".pad_start(16)])

  for loss in losses {
    paid = layer.settle(loss) catch e {
      print_row(["{loss.date}", dollars(loss.amount), "refused: {e}"])
      continue
    }

    amounts = [loss.amount, paid.recovery, paid.reinstated, paid.cover_left]
    premium = paid.premium.text().with_commas().pad_start(16)
    print_row(["{loss.date}"] + amounts.map(dollars) + [premium])
  }
}
