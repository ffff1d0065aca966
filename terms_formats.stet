// Keeps Terms printable and savable for the programs that use this package. They can't print a
// record that holds a list unless it says how, and one that says so must also say how it's saved.

part of reinstatement

// Terms with no prices print without that field.
Terms is Shown {
  fn text(self) -> LogLine {
    Terms { retention, limit, reinstatements, rate, first_day, last_day, prices } = self
    cover: LogLine = "retention: {retention}, limit: {limit}, reinstatements: {reinstatements}"
    period: LogLine = "first_day: {first_day}, last_day: {last_day}"
    listed: LogLine = if prices.is_empty() { "" } else { ", prices: {prices}" }
    "Terms \{ {cover}, rate: {rate}, {period}{listed} }"
  }
}

// Every format writes Terms as the record that it is. Programs' saved data and recorded types rely
// on that: a StandIn would be laid out differently in a list, and couldn't be flattened. Nor may a
// format skip `prices`, since such terms would be charged in full. So CSV, which has no lists,
// refuses Terms.
pub Terms is format.Coded
