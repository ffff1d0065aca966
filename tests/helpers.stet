// The terms that the tests start from. They aren't in helpers.tests, so that test/busy_year.stet,
// which is a program, can import them too.
import reinstatement { Terms }
import time { Date }

// $5 million in excess of $1 million, with one reinstatement, at an original premium of $625,000.
pub const usual = Terms {
  retention: 1_000_000,
  limit: 5_000_000,
  reinstatements: 1,
  rate: 0.125,
  first_day: Date { year: 2027, month: 1, day: 1 },
  last_day: Date { year: 2027, month: 12, day: 31 },
}
