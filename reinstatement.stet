// Recoveries and pro-rata reinstatement premiums for an excess-of-loss layer, in exact micro-cents.

pub module

must be proved
must not panic

import time { Date }

// An amount in dollars, or any currency of 100 cents. Its `units` are micro-cents.
pub type Money = Decimal(8)

pub data Terms {
  // The part of each loss that the layer doesn't pay.
  retention: Money,
  // The most that one loss can recover.
  limit: Money,
  // How many times over the limit can be restored after it's used.
  reinstatements: Int,
  // The contract covers both of these days.
  first_day: Date,
  last_day: Date,
}

pub type TermsError =
  | negative_retention
  | limit_not_positive
  | negative_reinstatements
  | ends_before_it_starts
  | cover_too_large

TermsError is Shown {
  fn text(self) -> Text {
    match self {
      :negative_retention => "the retention can't be negative"
      :limit_not_positive => "the limit must be more than zero"
      :negative_reinstatements => "the number of reinstatements can't be negative"
      :ends_before_it_starts => "the contract's last day is before its first"
      :cover_too_large => "the limit and its reinstatements add up to more than Money can hold"
    }
  }
}

// A contract that's in force, and what it has paid so far.
pub type Layer { pub readonly terms: Terms, pub readonly recovered: Money }
  claim @terms.is_valid()
  claim 0 <= @recovered.units <= @terms.total_cover()

pub fn Layer.new(terms: Terms) -> Layer fails TermsError {
  claim succeeds == terms.is_valid()
  claim if succeeds { result.terms == terms and result.recovered == 0 }

  if terms.retention < 0 { fail :negative_retention }
  if terms.limit <= 0 { fail :limit_not_positive }
  if terms.reinstatements < 0 { fail :negative_reinstatements }
  if terms.last_day < terms.first_day { fail :ends_before_it_starts }
  if terms.reinstatements >= Int.max_value() / terms.limit.units { fail :cover_too_large }
  Layer { terms, recovered: 0 }
}

// The most that the rest of the contract can pay, counting the reinstatements that remain.
pub fn Layer.cover_left(self) -> Money {
  claim result.units == @terms.total_cover() - @recovered.units

  @terms.limit * (1 + @terms.reinstatements) - @recovered
}

// The most that the next loss can recover. It's the whole limit until the reinstatements run out.
pub fn Layer.cover_for_next_loss(self) -> Money { min(@terms.limit, @cover_left()) }

// The claims are written in terms of these definitions, whose arithmetic is exact and unbounded.
// Amounts are in micro-cents.

pub spec fn Terms.is_valid(self) -> Bool {
  @retention >= 0
    and @limit > 0
    and @reinstatements >= 0
    and @first_day <= @last_day
    and @total_cover() <= Int.max_value()
}

pub spec fn Terms.total_cover(self) -> Int { @limit.units * (1 + @reinstatements) }
