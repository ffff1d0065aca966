// The arithmetic of a reinstatement premium, which is exact until its one rounding.

part of reinstatement

// The premium for an amount of cover at the full price, from a date to the end of the contract. The
// limit cancels out of (rate * limit) * (amount / limit) * (days left / days), which keeps the
// product within 128 bits.
fn Terms.premium_at_full_price(self, amount: Money, from: Date) -> Money {
  proved require @is_valid(), 0 <= amount <= @limit, @first_day <= from <= @last_day

  claim @is_premium(result, amount, from)
  claim result >= 0 and @is_within_ceiling(result, amount)

  days = time.days_between(@first_day, @last_day) + 1
  days_left = time.days_between(from, @last_day) + 1
  for_whole_period = @at_rate(amount)

  // This is at most 63 bits of money, 40 of rate_scale and 22 of days.
  proof mul_monotonic(for_whole_period.value(), Int.max_value() * rate_scale, days_left)
  money_days = for_whole_period.checked_mul(U128 { low: u64(days_left) }) else never
  premium = divide_half_even(money_days, u128.mul_wide(rate_scale, u64(days)))
  proof rounding.common_factor_is_ignored(
    premium,
    money_days.value(),
    rate_scale * days,
    @limit.units,
  )
  proof @stays_within_ceiling(Money.units(premium), amount, days_left, days)
  Money.units(premium)
}

// The same at the terms' prices, once `earlier` has been recovered. The product can pass 128 bits,
// which takes about twice as long to round.
fn Terms.premium_at_prices(self, amount: Money, from: Date, earlier: Money) -> Money {
  proved require @is_valid(), @prices.size > 0, @can_reinstate(earlier, amount)
  proved require @first_day <= from <= @last_day

  claim @is_premium_after(earlier.units, result, amount, from)
  claim result >= 0 and @is_within_ceiling(result, amount)

  days = time.days_between(@first_day, @last_day) + 1
  days_left = time.days_between(from, @last_day) + 1
  for_whole_period = @at_prices(amount, earlier)
  denominator = u128.mul_wide(rate_scale * full_price, u64(days))
  proof @at_most_full_price(earlier.units, amount.units)
  prove for_whole_period.value() <= Int.max_value() * rate_scale * 100
  premium = scale_half_even(for_whole_period, u32(days_left), denominator)
  proof rounding.common_factor_is_ignored(
    premium,
    for_whole_period.value() * days_left,
    denominator.value(),
    @limit.units,
  )
  proof @prices_stay_within_ceiling(
    Money.units(premium),
    amount,
    for_whole_period.value(),
    days_left,
    days,
  )
  Money.units(premium)
}

// The rate times each part of the amount, times that part's price.
fn Terms.at_prices(self, amount: Money, earlier: Money) -> U128 {
  proved require @is_valid(), @prices.size > 0, @can_reinstate(earlier, amount)

  claim result.value() == @rate.units * @priced(earlier.units, amount.units)

  proof @spans_two(earlier.units, amount.units)
  if amount == 0 { return u128.zero }

  // The amount is at most a limit, so it can finish one reinstatement and start the next, but no
  // more than that.
  number = earlier.units / @limit.units
  left_of_it = @limit - Money.units(earlier.units % @limit.units)
  if amount <= left_of_it { return @at_price(amount, @prices[number]) }

  to_finish = @at_price(left_of_it, @prices[number])
  to_start_next = @at_price(amount - left_of_it, @prices[number + 1])
  to_finish.checked_add(to_start_next) else never
}

fn Terms.at_price(self, amount: Money, price: Int) -> U128 {
  proved require @is_valid(), 0 <= amount <= @limit, 0 <= price <= full_price

  claim result.value() == @rate.units * amount.units * price
  claim result.value() <= Int.max_value() * rate_scale * full_price

  @at_rate(amount).checked_mul(U128 { low: u64(price) }) else never
}

// The amount times the rate, unrounded, in units of 1 / rate_scale of a micro-cent.
fn Terms.at_rate(self, amount: Money) -> U128 {
  proved require amount >= 0, @rate >= 0

  u128.mul_wide(u64(amount.units), u64(@rate.units))
}
