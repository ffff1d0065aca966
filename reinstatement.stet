// Recoveries and pro-rata reinstatement premiums for an excess-of-loss layer, in exact micro-cents.

pub module

must be proved
must not panic
must terminate

part terms_formats, proofs/reinstatement

import format
import time { Date }
import u128 { U128 }
import ./account
import ./rounding { divide_half_even, is_half_even, scale_half_even }

// An amount in dollars, or any currency of 100 cents. Its `units` are micro-cents.
pub type Money = Decimal(8)

// A fraction, so 12.5% is 0.125.
pub type Rate = Decimal(12)

// An account settles its losses by date, however they come in. See account.stet.
pub type Account = account.Account
pub type Statement = account.Statement
pub type Line = account.Line
pub type Adjustment = account.Adjustment
pub type EntryError = account.EntryError

// The `units` in a Rate of 1.
const rate_scale = 1_000_000_000_000

// Prices are percentages.
const full_price = 100

pub data Terms {
  // The part of each loss that the layer doesn't pay.
  retention: Money,
  // The most that one loss can recover.
  limit: Money,
  // How many times over the limit can be restored after it's used.
  reinstatements: Int,
  // The rate on line: the original premium is this times the limit.
  rate: Rate,
  // The contract covers both of these days.
  first_day: Date,
  last_day: Date,
  // What each reinstatement costs, in order, from 0 for free to 100 for the full price. With no
  // prices, each is charged in full.
  prices: List<Int> = [],
}

pub type TermsError =
  | negative_retention
  | limit_not_positive
  | negative_reinstatements
  | negative_rate
  | ends_before_it_starts
  | cover_too_large
  | premium_too_large
  | wrong_number_of_prices
  | negative_price
  | price_too_high

TermsError is Shown {
  fn text(self) -> Text {
    match self {
      :negative_retention => "the retention can't be negative"
      :limit_not_positive => "the limit must be more than zero"
      :negative_reinstatements => "the number of reinstatements can't be negative"
      :negative_rate => "the rate can't be negative"
      :ends_before_it_starts => "the contract's last day is before its first"
      :cover_too_large => "the limit and its reinstatements add up to more than Money can hold"
      :premium_too_large => "the rate times the limit is more than Money can hold"
      :wrong_number_of_prices => "there must be one price for each reinstatement, or no prices"
      :negative_price => "a reinstatement's price can't be negative"
      :price_too_high => "a reinstatement's price can't be more than 100, which is the full price"
    }
  }
}

// The amount is the whole loss, before the retention is taken off.
pub data Loss { date: Date, amount: Money }

pub type LossError = negative_amount | outside_period

LossError is Shown {
  fn text(self) -> Text {
    match self {
      :negative_amount => "a loss can't be negative"
      :outside_period => "the loss is dated outside the contract period"
    }
  }
}

pub data Settlement {
  // What the layer pays for this loss.
  recovery: Money,
  // How much of the recovery is restored to the cover.
  reinstated: Money,
  // What's owed for restoring it.
  premium: Money,
  // The most that the rest of the contract can pay, counting the reinstatements that remain.
  cover_left: Money,
}

// A contract that's in force, and what it has paid so far.
pub type Layer { pub readonly terms: Terms, pub readonly recovered: Money }
  claim @terms.is_valid()
  claim 0 <= @recovered.units <= @terms.total_cover()

  // The caps are on the whole contract, so no method may forget a payment or change the terms.
  claim every method { @recovered >= old @recovered and @terms == old @terms }

pub fn Layer.new(terms: Terms) -> Layer fails TermsError {
  claim succeeds == terms.is_valid()
  claim if succeeds { result.terms == terms and result.recovered == 0 }

  // Nobody is sent to mend a term that's sound.
  claim if fails error { terms.has_fault(error) }

  if terms.retention < 0 { fail :negative_retention }
  if terms.limit <= 0 { fail :limit_not_positive }
  if terms.reinstatements < 0 { fail :negative_reinstatements }
  if terms.rate < 0 { fail :negative_rate }
  if terms.last_day < terms.first_day { fail :ends_before_it_starts }
  if terms.reinstatements >= Int.max_value() / terms.limit.units { fail :cover_too_large }

  // No reinstatement costs more than the original premium, so this keeps every premium in range.
  most_premium = u128.mul_wide(u64(Int.max_value()), rate_scale)
  if terms.at_rate(terms.limit) > most_premium { fail :premium_too_large }

  if not terms.prices.is_empty() and terms.prices.size != terms.reinstatements {
    fail :wrong_number_of_prices
  }

  if terms.prices.any(price => price < 0) { fail :negative_price }

  // A higher price could take a premium past its ceiling (rule 5 in NOTES.md).
  if terms.prices.any(price => price > full_price) { fail :price_too_high }

  Layer { terms, recovered: 0 }
}

// The rate times the limit, rounded half-to-even. Reinstatement premiums start from the unrounded
// product, and not from this.
pub fn Layer.original_premium(self) -> Money {
  claim is_half_even(result.units, @terms.rate.units * @terms.limit.units, rate_scale)

  Money.units(divide_half_even(@terms.at_rate(@terms.limit), U128 { low: rate_scale }))
}

// The most that the rest of the contract can pay, counting the reinstatements that remain.
pub fn Layer.cover_left(self) -> Money {
  claim result.units == @terms.total_cover() - @recovered.units

  @terms.limit * (1 + @terms.reinstatements) - @recovered
}

// The most that the next loss can recover. It's the whole limit until the reinstatements run out.
pub fn Layer.cover_for_next_loss(self) -> Money {
  spec not_reinstated = max(@recovered.units - @terms.limit.units * @terms.reinstatements, 0)

  claim result.units == @terms.limit.units - not_reinstated

  min(@terms.limit, @cover_left())
}

// Pays a loss, and reinstates as much of the cover as the contract still allows. Losses use up the
// cover in the order that they're settled, whatever their dates.
pub fn Layer.settle(edit self, loss: Loss) -> Settlement fails LossError {
  spec terms = old @terms
  spec unused = terms.total_cover() - old @recovered.units
  spec reinstatable = max(terms.limit.units * terms.reinstatements - old @recovered.units, 0)

  claim succeeds == (loss.amount >= 0 and @terms.first_day <= loss.date <= @terms.last_day)
  claim if fails :negative_amount { loss.amount < 0 }
  claim if fails :outside_period { loss.date < @terms.first_day or loss.date > @terms.last_day }
  claim if fails { identical(self, old self) }
  claim @terms == terms
  claim if succeeds {
    result.recovery.units == min(@terms.part_in_layer(loss), unused)
      and result.reinstated.units == min(result.recovery.units, reinstatable)
      and result.cover_left.units == unused - result.recovery.units
      and @recovered == old @recovered + result.recovery
  }

  claim if succeeds {
    terms.is_premium_after(old @recovered.units, result.premium, result.reinstated, loss.date)
  }

  claim if succeeds and terms.prices.is_empty() {
    terms.is_premium(result.premium, result.reinstated, loss.date)
  }

  // The layer never pays cover that it doesn't have, or any of the retention.
  claim if succeeds {
    0 <= result.recovery <= (old self).cover_for_next_loss() <= @terms.limit
  }

  claim if succeeds and result.recovery > 0 { loss.amount - result.recovery >= @terms.retention }

  // Nor does it leave the insured with more than the retention while there's cover for this loss.
  claim if succeeds and result.recovery < (old self).cover_for_next_loss() {
    loss.amount - result.recovery <= @terms.retention
  }

  // A premium is never a refund, and is never more than the whole period would have cost.
  claim if succeeds {
    result.premium >= 0 and terms.is_within_ceiling(result.premium, result.reinstated)
  }

  // Whatever is reinstated was used by this loss, and is there for the next one.
  claim if succeeds {
    0 <= result.reinstated <= result.recovery
      and @cover_for_next_loss()
        == (old self).cover_for_next_loss() - result.recovery + result.reinstated
  }

  if loss.amount < 0 { fail :negative_amount }
  if not (@terms.first_day <= loss.date <= @terms.last_day) { fail :outside_period }

  available = @cover_for_next_loss()
  in_reserve = @cover_left() - available
  recovery = min(max(loss.amount - @terms.retention, 0), available)
  reinstated = min(recovery, in_reserve)
  premium = if @terms.prices.is_empty() {
    @terms.premium_for(reinstated, loss.date)
  } else {
    @terms.premium_at_prices(reinstated, loss.date, earlier: @recovered)
  }

  proof if @terms.prices.is_empty() {
    @terms.no_prices_is_full_price(@recovered, premium, reinstated, loss.date)
  }

  @recovered += recovery

  Settlement { recovery, reinstated, premium, cover_left: @cover_left() }
}

// The full price of an amount of cover, from a date to the end of the contract. The limit cancels
// out of (rate * limit) * (amount / limit) * (days left / days), which keeps the product within 128
// bits.
fn Terms.premium_for(self, amount: Money, from: Date) -> Money {
  proved require @is_valid(), 0 <= amount <= @limit, @first_day <= from <= @last_day

  claim @is_premium(result, amount, from)
  claim result >= 0 and @is_within_ceiling(result, amount)

  days = time.days_between(@first_day, @last_day) + 1
  days_left = time.days_between(from, @last_day) + 1
  for_whole_period = @at_rate(amount)

  // This is at most 63 bits of money, 40 of rate_scale and 22 of days.
  proof mul_monotonic(for_whole_period.value(), Int.max_value() * rate_scale, days_left)
  money_days = for_whole_period.checked_mul(U128 { low: u64(days_left) }) else never
  premium = divide_half_even(money_days, u128.mul_wide(rate_scale, u64(days)))
  proof rounding.common_factor_is_ignored(
    premium,
    money_days.value(),
    rate_scale * days,
    @limit.units,
  )
  proof @stays_within_ceiling(Money.units(premium), amount, days_left, days)
  Money.units(premium)
}

// The same at the terms' prices, once `earlier` has been recovered. The product can pass 128 bits,
// which takes about twice as long to round.
fn Terms.premium_at_prices(self, amount: Money, from: Date, earlier: Money) -> Money {
  proved require @is_valid(), @prices.size > 0, @can_reinstate(earlier, amount)
  proved require @first_day <= from <= @last_day

  claim @is_premium_after(earlier.units, result, amount, from)
  claim result >= 0 and @is_within_ceiling(result, amount)

  days = time.days_between(@first_day, @last_day) + 1
  days_left = time.days_between(from, @last_day) + 1
  for_whole_period = @at_prices(amount, earlier)
  denominator = u128.mul_wide(rate_scale * full_price, u64(days))
  proof @at_most_full_price(earlier.units, amount.units)
  prove for_whole_period.value() <= Int.max_value() * rate_scale * 100
  premium = scale_half_even(for_whole_period, u32(days_left), denominator)
  proof rounding.common_factor_is_ignored(
    premium,
    for_whole_period.value() * days_left,
    denominator.value(),
    @limit.units,
  )
  proof @prices_stay_within_ceiling(
    Money.units(premium),
    amount,
    for_whole_period.value(),
    days_left,
    days,
  )
  Money.units(premium)
}

// The rate times each part of the amount, times that part's price.
fn Terms.at_prices(self, amount: Money, earlier: Money) -> U128 {
  proved require @is_valid(), @prices.size > 0, @can_reinstate(earlier, amount)

  claim result.value() == @rate.units * @priced(earlier.units, amount.units)

  proof @spans_two(earlier.units, amount.units)
  if amount == 0 { return u128.zero }

  // The amount is at most a limit, so it can finish one reinstatement and start the next, but no
  // more than that.
  number = earlier.units / @limit.units
  left_of_it = @limit - Money.units(earlier.units % @limit.units)
  if amount <= left_of_it { return @at_price(amount, @prices[number]) }

  to_finish = @at_price(left_of_it, @prices[number])
  to_start_next = @at_price(amount - left_of_it, @prices[number + 1])
  to_finish.checked_add(to_start_next) else never
}

fn Terms.at_price(self, amount: Money, price: Int) -> U128 {
  proved require @is_valid(), 0 <= amount <= @limit, 0 <= price <= full_price

  claim result.value() == @rate.units * amount.units * price
  claim result.value() <= Int.max_value() * rate_scale * full_price

  @at_rate(amount).checked_mul(U128 { low: u64(price) }) else never
}

// The amount times the rate, unrounded, in units of 1 / rate_scale of a micro-cent.
fn Terms.at_rate(self, amount: Money) -> U128 {
  proved require amount >= 0, @rate >= 0

  u128.mul_wide(u64(amount.units), u64(@rate.units))
}

// The claims are written in terms of these definitions, whose arithmetic is exact and unbounded.
// Amounts are in micro-cents.

pub spec fn Terms.is_valid(self) -> Bool {
  @retention >= 0
    and @limit > 0
    and @reinstatements >= 0
    and @rate >= 0
    and @first_day <= @last_day
    and @total_cover() <= Int.max_value()
    and @rate.units * @limit.units <= Int.max_value() * rate_scale
    and (@prices.is_empty() or @prices.size == @reinstatements)
    and every price in @prices { 0 <= price <= 100 }
}

pub spec fn Terms.has_fault(self, error: TermsError) -> Bool {
  match error {
    :negative_retention => @retention < 0
    :limit_not_positive => @limit <= 0
    :negative_reinstatements => @reinstatements < 0
    :negative_rate => @rate < 0
    :ends_before_it_starts => @last_day < @first_day
    :cover_too_large => @total_cover() > Int.max_value()
    :premium_too_large => @rate.units * @limit.units > Int.max_value() * rate_scale
    :wrong_number_of_prices => @prices.size > 0 and @prices.size != @reinstatements
    :negative_price => any price in @prices { price < 0 }
    :price_too_high => any price in @prices { price > 100 }
  }
}

pub spec fn Terms.total_cover(self) -> Int { @limit.units * (1 + @reinstatements) }

pub spec fn Terms.part_in_layer(self, loss: Loss) -> Int {
  min(max(loss.amount.units - @retention.units, 0), @limit.units)
}

// Counts both the date and the contract's last day.
pub spec fn Terms.days_from(self, date: Date) -> Int { time.days_between(date, @last_day) + 1 }

// Whether `premium` is the original premium, times the fraction of the limit that's reinstated,
// times the fraction of the period that's left, rounded once. That's the full price.
pub spec fn Terms.is_premium(self, premium: Money, reinstated: Money, date: Date) -> Bool {
  is_half_even(
    premium.units,
    (@rate.units * @limit.units) * reinstated.units * @days_from(date),
    rate_scale * @limit.units * @days_from(@first_day),
  )
}

// The same, when `earlier` has been recovered before, and each part of what's reinstated is charged
// at the price of the reinstatement that it falls in.
pub spec fn Terms.is_premium_after(
  self,
  earlier: Int,
  premium: Money,
  reinstated: Money,
  date: Date,
) -> Bool {
  is_half_even(
    premium.units,
    (@rate.units * @limit.units) * @priced(earlier, reinstated.units) * @days_from(date),
    rate_scale * 100 * @limit.units * @days_from(@first_day),
  )
}

// Each part of an amount that's reinstated, times its price, added up over all the reinstatements.
pub spec fn Terms.priced(self, earlier: Int, amount: Int) -> Int {
  opaque

  claim if amount == 0 { result == 0 }
  claim if @is_valid() { result >= 0 }

  range_list(0, @reinstatements).sum(number => @part_in(number, earlier, amount) * @price(number))
}

// Reinstatement 0 is the first limit's worth of cover that's reinstated, 1 is the next, and so on.
pub spec fn Terms.part_in(self, number: Int, earlier: Int, amount: Int) -> Int {
  start = @limit.units * number
  max(min(earlier + amount, start + @limit.units) - max(earlier, start), 0)
}

pub spec fn Terms.price(self, number: Int) -> Int { @prices.get(number) else 100 }

spec fn Terms.can_reinstate(self, earlier: Money, amount: Money) -> Bool {
  earlier >= 0
    and 0 <= amount <= @limit
    and (amount == 0 or earlier.units + amount.units <= @limit.units * @reinstatements)
}

// The ceiling is the original premium times the fraction of the limit that's reinstated, which
// comes to the rate times the amount. It's rounded as a premium is (rule 5 in NOTES.md).
pub spec fn Terms.is_within_ceiling(self, premium: Money, reinstated: Money) -> Bool {
  every ceiling: Int {
    if is_half_even(ceiling, @rate.units * reinstated.units, rate_scale) {
      premium.units <= ceiling
    }
  }
}

// Part of the period never costs more than all of it, even after both are rounded.
proof fn Terms.stays_within_ceiling(
  self,
  premium: Money,
  amount: Money,
  days_left: Int,
  days: Int,
) {
  require @rate >= 0, amount >= 0, 1 <= days_left <= days
  require is_half_even(premium.units, @rate.units * amount.units * days_left, rate_scale * days)

  claim @is_within_ceiling(premium, amount)
}
