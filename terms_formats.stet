// Keeps Terms printable and savable for the programs that use this package. They can't print a
// record that holds a list unless it says how, and one that says so must also say how it's saved.

part of reinstatement

// Terms with no prices print without that field.
Terms is Shown {
  fn text(self) -> LogLine {
    Terms { retention, limit, reinstatements, rate, first_day, last_day, prices } = self
    cover: LogLine = "retention: {retention}, limit: {limit}, reinstatements: {reinstatements}"
    period: LogLine = "first_day: {first_day}, last_day: {last_day}"
    listed: LogLine = if prices.is_empty() { "" } else { ", prices: {prices}" }
    "Terms \{ {cover}, rate: {rate}, {period}{listed} }"
  }
}

// Every format writes Terms as these same fields. It has to be public for other packages to do so.
pub data SavedTerms {
  retention: Money,
  limit: Money,
  reinstatements: Int,
  rate: Rate,
  first_day: Date,
  last_day: Date,
  prices: List<Int> = [],
}

pub Terms is StandIn {
  fn stand_in(self) -> SavedTerms {
    Terms { retention, limit, reinstatements, rate, first_day, last_day, prices } = self
    SavedTerms { retention, limit, reinstatements, rate, first_day, last_day, prices }
  }

  fn from_stand_in(take saved: SavedTerms) -> Terms? {
    SavedTerms { retention, limit, reinstatements, rate, first_day, last_day, prices } = saved
    Terms { retention, limit, reinstatements, rate, first_day, last_day, prices }
  }
}
