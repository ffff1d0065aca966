// Reports 2,000 losses one by one, in several orders and then with prices, and fails unless each
// run takes under ten seconds and ends with the right totals.
import random
import reinstatement { Account, Loss, Money, Terms }
import time { Date }
import ../tests/helpers { usual }

// The total recovery, amount reinstated and premium, and the cover left.
type Totals = (Money, Money, Money, Money)

const usual_totals: Totals = (8_000_000, 5_000_000, 492_079.45205484, 2_000_000)

// Every loss is reinstated, and most of them span two reinstatements.
const priced = Terms {
  ..usual,
  limit: 5_000,
  reinstatements: 2000,
  prices: List.filled_by(2000, number => number % 101),
}

const priced_totals: Totals = (8_000_000, 8_000_000, 324_448.11643832, 2_005_000)

// There are eight losses on each day from January 1 to September 7.
fn report_all(title: Str, numbers: [Int], terms: Terms, totals: Totals) -> Bool {
  started = Clock.monotonic()
  var account = Account.new(terms)
  for number in numbers {
    date = Date.from_day_number(terms.first_day.day_number() + number / 8)
    _ = account.report("CLAIM-2027-{number.zero_pad(6)}", Loss { date, amount: 1_004_000 })
  }

  taken = Clock.monotonic() - started
  statement = account.statement
  Console.print("{title}: {taken}, with a total premium of {statement.total_premium}")
  taken < 10s
    and statement.lines.size == 2000
    and (
      statement.total_recovery,
      statement.total_reinstated,
      statement.total_premium,
      statement.cover_left,
    ) == totals
}

fn main() -> u8 {
  numbers = List.filled_by(2000, number => number)
  var shuffled = copy numbers, rng = random.new(1)
  rng.shuffle(edit shuffled)

  passed = report_all("latest first", numbers.reversed(), usual, usual_totals)
    and report_all("earliest first", numbers, usual, usual_totals)
    and report_all("shuffled", shuffled, usual, usual_totals)
    and report_all("shuffled, with prices", shuffled, priced, priced_totals)
  if passed { 0 } else { 1 }
}
