// The arithmetic of a reinstatement premium, which is exact until its one rounding.

part of reinstatement

// The premium for reinstating an amount of cover from a date to the end of the contract, once
// `earlier` has been recovered. The limit cancels out of
// (rate * limit) * (amount / limit) * (days left / days), so it's left out of the arithmetic.
// Without `inline`, a program that starts many layers runs about a tenth more instructions.
inline fn Terms.premium_to_reinstate(self, amount: Money, from: Date, earlier: Money) -> Money {
  proved require @is_valid(), @can_reinstate(earlier, amount), @first_day <= from <= @last_day

  claim @is_premium_after(earlier.units, result, amount, from)
  claim if @prices.is_empty() { @is_premium(result, amount, from) }
  claim result >= 0 and @is_within_ceiling(result, amount)

  // Terms with no prices have their own path only for speed. It gives what prices of 100 would, but
  // its product fits in 128 bits, and a wider one takes about twice as long to round.
  premium = if @prices.is_empty() {
    @premium_at_full_price(amount, from)
  } else {
    @premium_at_prices(amount, from, earlier)
  }

  spec days = @days_from(@first_day)
  spec days_left = @days_from(from)
  spec for_whole_period = @rate.units * @priced(earlier.units, amount.units)
  proof @at_most_full_price(earlier.units, amount.units)
  proof rounding.common_factor_is_ignored(
    premium.units,
    for_whole_period * days_left,
    rate_scale * full_price * days,
    @limit.units,
  )
  proof @stays_within_ceiling(premium, amount, for_whole_period, days_left, days)
  premium
}

fn Terms.premium_at_full_price(self, amount: Money, from: Date) -> Money {
  proved require @is_valid(), 0 <= amount <= @limit, @first_day <= from <= @last_day

  claim is_half_even(
    result.units,
    @rate.units * amount.units * @days_from(from),
    rate_scale * @days_from(@first_day),
  )
  claim result >= 0

  (days_left, days) = @time_left(from)
  for_whole_period = @at_rate(amount)

  // This is at most 63 bits of money, 40 of rate_scale and 22 of days.
  proof mul_monotonic(for_whole_period.value(), Int.max_value() * rate_scale, days_left)
  money_days = for_whole_period.checked_mul(U128 { low: u64(days_left) }) else never
  Money.units(divide_half_even(money_days, u128.mul_wide(rate_scale, u64(days))))
}

fn Terms.premium_at_prices(self, amount: Money, from: Date, earlier: Money) -> Money {
  proved require @is_valid(), @prices.size > 0, @can_reinstate(earlier, amount)
  proved require @first_day <= from <= @last_day

  claim is_half_even(
    result.units,
    @rate.units * @priced(earlier.units, amount.units) * @days_from(from),
    rate_scale * full_price * @days_from(@first_day),
  )
  claim result >= 0

  (days_left, days) = @time_left(from)
  for_whole_period = @at_prices(amount, earlier)
  denominator = u128.mul_wide(rate_scale * full_price, u64(days))
  proof @at_most_full_price(earlier.units, amount.units)
  prove for_whole_period.value() <= Int.max_value() * rate_scale * 100
  Money.units(scale_half_even(for_whole_period, u32(days_left), denominator))
}

// The fraction of the period that's left, as the days from this one on and the days in all.
fn Terms.time_left(self, from: Date) -> (Int, Int) {
  (time.days_between(from, @last_day) + 1, time.days_between(@first_day, @last_day) + 1)
}

// The rate times each part of the amount, times that part's price.
fn Terms.at_prices(self, amount: Money, earlier: Money) -> U128 {
  proved require @is_valid(), @prices.size > 0, @can_reinstate(earlier, amount)

  claim result.value() == @rate.units * @priced(earlier.units, amount.units)

  proof @spans_two(earlier.units, amount.units)
  if amount == 0 { return u128.zero }

  // The amount is at most a limit, so it can finish one reinstatement and start the next, but no
  // more than that.
  number = earlier.units / @limit.units
  left_of_it = @limit - Money.units(earlier.units % @limit.units)
  if amount <= left_of_it { return @at_price(amount, @prices[number]) }

  to_finish = @at_price(left_of_it, @prices[number])
  to_start_next = @at_price(amount - left_of_it, @prices[number + 1])
  to_finish.checked_add(to_start_next) else never
}

fn Terms.at_price(self, amount: Money, price: Int) -> U128 {
  proved require @is_valid(), 0 <= amount <= @limit, 0 <= price <= full_price

  claim result.value() == @rate.units * amount.units * price
  claim result.value() <= Int.max_value() * rate_scale * full_price

  @at_rate(amount).checked_mul(U128 { low: u64(price) }) else never
}

// The amount times the rate, unrounded, in units of 1 / rate_scale of a micro-cent.
fn Terms.at_rate(self, amount: Money) -> U128 {
  proved require amount >= 0, @rate >= 0

  u128.mul_wide(u64(amount.units), u64(@rate.units))
}
