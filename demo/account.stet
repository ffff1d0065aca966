// Keeps an account of two losses that are reported out of order, and then revised and withdrawn.
// This is the example in README.md.
import reinstatement { Account, Adjustment, Loss, Terms }
import time { Date }

fn bill(adjustments: [Adjustment]) {
  for each in adjustments {
    Console.print("{each.reference}: recovery {each.recovery}, premium {each.premium}")
  }
}

fn main() {
  var account = Account.new(Terms {
    retention: 1_000_000,
    limit: 5_000_000,
    reinstatements: 1,
    rate: 0.125,
    first_day: Date { year: 2027, month: 1, day: 1 },
    last_day: Date { year: 2027, month: 12, day: 31 },
  })

  january = Date { year: 2027, month: 1, day: 15 }
  december = Date { year: 2027, month: 12, day: 15 }

  bill(account.report("B", Loss { date: december, amount: 6_000_000 }))

  // A is reported later but happened first, so it takes the reinstatement, and B is refunded.
  bill(account.report("A", Loss { date: january, amount: 6_000_000 }))
  bill(account.revise("A", Loss { date: january, amount: 2_000_000 }))
  bill(account.withdraw("B"))

  for line in account.statement.lines {
    Console.print("{line.date} {line.reference} leaves {line.cover_left}")
  }

  Console.print("Total premium: {account.statement.total_premium}")
}
