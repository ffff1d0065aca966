// Recoveries and pro-rata reinstatement premiums for an excess-of-loss layer, in exact micro-cents.

pub module

must be proved
must not panic
must terminate

part premium, terms_formats, definitions/reinstatement, proofs/reinstatement

import format
import time { Date }
import u128 { U128 }
import ./account
import ./rounding { divide_half_even, is_half_even, scale_half_even }

// An amount in dollars, or any currency of 100 cents. Its `units` are micro-cents.
pub type Money = Decimal(8)

// A fraction, so 12.5% is 0.125.
pub type Rate = Decimal(12)

// An account settles its losses by date, however they come in. See account.stet.
pub type Account = account.Account
pub type Statement = account.Statement
pub type Line = account.Line
pub type Adjustment = account.Adjustment
pub type EntryError = account.EntryError

// The `units` in a Rate of 1.
const rate_scale = 1_000_000_000_000

// A price is a percentage, and a premium is an amount of money.
const full_price = 100

pub data Terms {
  // The part of each loss that the layer doesn't pay.
  retention: Money,
  // The most that one loss can recover.
  limit: Money,
  // How many times over the limit can be restored after it's used.
  reinstatements: Int,
  // The rate on line: the original premium is this times the limit.
  rate: Rate,
  // The contract covers both of these days.
  first_day: Date,
  last_day: Date,
  // The percentage of its pro rata premium that each reinstatement is charged, in order, from 0 for
  // free to 100 for the full price. With no prices, each is charged in full.
  prices: List<Int> = [],
}

pub type TermsError =
  | negative_retention
  | limit_not_positive
  | negative_reinstatements
  | negative_rate
  | ends_before_it_starts
  | cover_too_large
  | premium_too_large
  | wrong_number_of_prices
  | negative_price
  | price_too_high

TermsError is Shown {
  fn text(self) -> Text {
    match self {
      :negative_retention => "the retention can't be negative"
      :limit_not_positive => "the limit must be more than zero"
      :negative_reinstatements => "the number of reinstatements can't be negative"
      :negative_rate => "the rate can't be negative"
      :ends_before_it_starts => "the contract's last day is before its first"
      :cover_too_large => "the limit and its reinstatements add up to more than Money can hold"
      :premium_too_large => "the rate times the limit is more than Money can hold"
      :wrong_number_of_prices => "there must be one price for each reinstatement, or no prices"
      :negative_price => "a reinstatement's price can't be negative"
      :price_too_high => "a reinstatement's price can't be more than 100, which is the full price"
    }
  }
}

// The amount is the whole loss, before the retention is taken off.
pub data Loss { date: Date, amount: Money }

pub type LossError = negative_amount | outside_period

LossError is Shown {
  fn text(self) -> Text {
    match self {
      :negative_amount => "a loss can't be negative"
      :outside_period => "the loss is dated outside the contract period"
    }
  }
}

pub data Settlement {
  // What the layer pays for this loss.
  recovery: Money,
  // How much of the recovery is restored to the cover.
  reinstated: Money,
  // What's owed for restoring it.
  premium: Money,
  // The most that the rest of the contract can pay, counting the reinstatements that remain.
  cover_left: Money,
}

// A contract that's in force, and what it has paid so far.
pub type Layer { pub readonly terms: Terms, pub readonly recovered: Money }
  claim @terms.is_valid()
  claim 0 <= @recovered.units <= @terms.total_cover()

  // The caps are on the whole contract, so no method may forget a payment or change the terms.
  claim every method { @recovered >= old @recovered and @terms == old @terms }

pub fn Layer.new(terms: Terms) -> Layer fails TermsError {
  claim succeeds == terms.is_valid()
  claim if succeeds { result.terms == terms and result.recovered == 0 }

  // Nobody is sent to mend a term that's sound.
  claim if fails error { terms.has_fault(error) }

  if terms.retention < 0 { fail :negative_retention }
  if terms.limit <= 0 { fail :limit_not_positive }
  if terms.reinstatements < 0 { fail :negative_reinstatements }
  if terms.rate < 0 { fail :negative_rate }
  if terms.last_day < terms.first_day { fail :ends_before_it_starts }
  if terms.reinstatements >= Int.max_value() / terms.limit.units { fail :cover_too_large }

  // No reinstatement costs more than the original premium, so this keeps every premium in range.
  most_premium = u128.mul_wide(u64(Int.max_value()), rate_scale)
  if terms.at_rate(terms.limit) > most_premium { fail :premium_too_large }

  if not terms.prices.is_empty() and terms.prices.size != terms.reinstatements {
    fail :wrong_number_of_prices
  }

  if terms.prices.any(price => price < 0) { fail :negative_price }

  // A higher price could take a premium past its ceiling (rule 5 in NOTES.md).
  if terms.prices.any(price => price > full_price) { fail :price_too_high }

  Layer { terms, recovered: 0 }
}

// The rate times the limit, rounded half-to-even. Reinstatement premiums start from the unrounded
// product, and not from this.
pub fn Layer.original_premium(self) -> Money {
  claim is_half_even(result.units, @terms.rate.units * @terms.limit.units, rate_scale)

  Money.units(divide_half_even(@terms.at_rate(@terms.limit), U128 { low: rate_scale }))
}

// The most that the rest of the contract can pay, counting the reinstatements that remain.
pub fn Layer.cover_left(self) -> Money {
  claim result.units == @terms.total_cover() - @recovered.units

  @terms.limit * (1 + @terms.reinstatements) - @recovered
}

// The most that the next loss can recover. It's the whole limit until the reinstatements run out.
pub fn Layer.cover_for_next_loss(self) -> Money {
  spec not_reinstated = max(@recovered.units - @terms.limit.units * @terms.reinstatements, 0)

  claim result.units == @terms.limit.units - not_reinstated

  min(@terms.limit, @cover_left())
}

// Pays a loss, and reinstates as much of the cover as the contract still allows. Losses use up the
// cover in the order that they're settled, whatever their dates.
pub fn Layer.settle(edit self, loss: Loss) -> Settlement fails LossError {
  spec terms = old @terms
  spec unused = terms.total_cover() - old @recovered.units
  spec reinstatable = max(terms.limit.units * terms.reinstatements - old @recovered.units, 0)

  claim succeeds == (loss.amount >= 0 and @terms.first_day <= loss.date <= @terms.last_day)
  claim if fails :negative_amount { loss.amount < 0 }
  claim if fails :outside_period { loss.date < @terms.first_day or loss.date > @terms.last_day }
  claim if fails { identical(self, old self) }
  claim @terms == terms
  claim if succeeds {
    result.recovery.units == min(@terms.part_in_layer(loss), unused)
      and result.reinstated.units == min(result.recovery.units, reinstatable)
      and result.cover_left.units == unused - result.recovery.units
      and @recovered == old @recovered + result.recovery
  }

  claim if succeeds {
    terms.is_premium_after(old @recovered.units, result.premium, result.reinstated, loss.date)
  }

  claim if succeeds and terms.prices.is_empty() {
    terms.is_premium(result.premium, result.reinstated, loss.date)
  }

  // The layer never pays cover that it doesn't have, or any of the retention.
  claim if succeeds {
    0 <= result.recovery <= (old self).cover_for_next_loss() <= @terms.limit
  }

  claim if succeeds and result.recovery > 0 { loss.amount - result.recovery >= @terms.retention }

  // Nor does it leave the insured with more than the retention while there's cover for this loss.
  claim if succeeds and result.recovery < (old self).cover_for_next_loss() {
    loss.amount - result.recovery <= @terms.retention
  }

  // A premium is never a refund, and is never more than the whole period would have cost.
  claim if succeeds {
    result.premium >= 0 and terms.is_within_ceiling(result.premium, result.reinstated)
  }

  // Whatever is reinstated was used by this loss, and is there for the next one.
  claim if succeeds {
    0 <= result.reinstated <= result.recovery
      and @cover_for_next_loss()
        == (old self).cover_for_next_loss() - result.recovery + result.reinstated
  }

  @terms.check_loss(loss)

  available = @cover_for_next_loss()
  in_reserve = @cover_left() - available
  recovery = min(max(loss.amount - @terms.retention, 0), available)
  reinstated = min(recovery, in_reserve)
  premium = @terms.premium_to_reinstate(reinstated, loss.date, earlier: @recovered)
  @recovered += recovery

  Settlement { recovery, reinstated, premium, cover_left: @cover_left() }
}

// The one place where a loss is checked, for a layer and for an account. Without `inline`,
// `Layer.settle` runs about a twentieth more instructions.
internal inline fn Terms.check_loss(self, loss: Loss) fails LossError {
  if loss.amount < 0 { fail :negative_amount }
  if not (@first_day <= loss.date <= @last_day) { fail :outside_period }
}
