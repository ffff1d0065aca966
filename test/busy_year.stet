// Reports 2,000 losses one by one, in several orders, and fails unless each run takes under ten
// seconds and ends with the right totals.
import random
import reinstatement { Account, Loss, Terms }
import time { Date }

const terms = Terms {
  retention: 1_000_000,
  limit: 5_000_000,
  reinstatements: 1,
  rate: 0.125,
  first_day: Date { year: 2027, month: 1, day: 1 },
  last_day: Date { year: 2027, month: 12, day: 31 },
}

// There are eight losses on each day from January 1 to September 7.
fn report_all(title: Str, numbers: [Int]) -> Bool {
  started = Clock.monotonic()
  var account = Account.new(terms)
  for number in numbers {
    date = Date.from_day_number(terms.first_day.day_number() + number / 8)
    _ = account.report("CLAIM-2027-{number.zero_pad(6)}", Loss { date, amount: 1_004_000 })
  }

  taken = Clock.monotonic() - started
  statement = account.statement
  Console.print("{title}: {taken}, with a total premium of {statement.total_premium}")
  taken < 10s
    and statement.lines.size == 2000
    and statement.total_recovery == 8_000_000
    and statement.total_reinstated == 5_000_000
    and statement.total_premium == 492_079.45205484
    and statement.cover_left == 2_000_000
}

fn main() -> u8 {
  numbers = List.filled_by(2000, number => number)
  var shuffled = copy numbers, rng = random.new(1)
  rng.shuffle(edit shuffled)

  passed = report_all("latest first", numbers.reversed())
    and report_all("earliest first", numbers)
    and report_all("shuffled", shuffled)
  if passed { 0 } else { 1 }
}
