// The definitions that a layer's claims are written in. Their arithmetic is exact and unbounded,
// and amounts are in micro-cents. Callers' own claims use the ones that are `pub`, so those keep
// their names and meanings.

part of reinstatement

pub spec fn Terms.is_valid(self) -> Bool {
  @retention >= 0
    and @limit > 0
    and @reinstatements >= 0
    and @rate >= 0
    and @first_day <= @last_day
    and @total_cover() <= Int.max_value()
    and @rate.units * @limit.units <= Int.max_value() * rate_scale
    and (@prices.is_empty() or @prices.size == @reinstatements)
    and every price in @prices { 0 <= price <= 100 }
}

pub spec fn Terms.has_fault(self, error: TermsError) -> Bool {
  match error {
    :negative_retention => @retention < 0
    :limit_not_positive => @limit <= 0
    :negative_reinstatements => @reinstatements < 0
    :negative_rate => @rate < 0
    :ends_before_it_starts => @last_day < @first_day
    :cover_too_large => @total_cover() > Int.max_value()
    :premium_too_large => @rate.units * @limit.units > Int.max_value() * rate_scale
    :wrong_number_of_prices => @prices.size > 0 and @prices.size != @reinstatements
    :negative_price => any price in @prices { price < 0 }
    :price_too_high => any price in @prices { price > 100 }
  }
}

pub spec fn Terms.total_cover(self) -> Int { @limit.units * (1 + @reinstatements) }

pub spec fn Terms.part_in_layer(self, loss: Loss) -> Int {
  min(max(loss.amount.units - @retention.units, 0), @limit.units)
}

// Counts both the date and the contract's last day.
pub spec fn Terms.days_from(self, date: Date) -> Int { time.days_between(date, @last_day) + 1 }

// Whether `premium` is the original premium, times the fraction of the limit that's reinstated,
// times the fraction of the period that's left, rounded once. That's the premium at the full price.
pub spec fn Terms.is_premium(self, premium: Money, reinstated: Money, date: Date) -> Bool {
  is_half_even(
    premium.units,
    (@rate.units * @limit.units) * reinstated.units * @days_from(date),
    rate_scale * @limit.units * @days_from(@first_day),
  )
}

// The same, when `earlier` has been recovered before, and each part of what's reinstated is charged
// at the price of the reinstatement that it falls in.
pub spec fn Terms.is_premium_after(
  self,
  earlier: Int,
  premium: Money,
  reinstated: Money,
  date: Date,
) -> Bool {
  is_half_even(
    premium.units,
    (@rate.units * @limit.units) * @priced(earlier, reinstated.units) * @days_from(date),
    rate_scale * 100 * @limit.units * @days_from(@first_day),
  )
}

// Each part of an amount that's reinstated, times its price, added up over all the reinstatements.
pub spec fn Terms.priced(self, earlier: Int, amount: Int) -> Int {
  opaque

  claim if amount == 0 { result == 0 }
  claim if @is_valid() { result >= 0 }

  range_list(0, @reinstatements).sum(number => @part_in(number, earlier, amount) * @price(number))
}

// Reinstatement 0 is the first limit's worth of cover that's reinstated, 1 is the next, and so on.
pub spec fn Terms.part_in(self, number: Int, earlier: Int, amount: Int) -> Int {
  start = @limit.units * number
  max(min(earlier + amount, start + @limit.units) - max(earlier, start), 0)
}

// A price is always a percentage, and never an amount of money.
pub spec fn Terms.price(self, number: Int) -> Int { @prices.get(number) else 100 }

spec fn Terms.can_reinstate(self, earlier: Money, amount: Money) -> Bool {
  earlier >= 0
    and 0 <= amount <= @limit
    and (amount == 0 or earlier.units + amount.units <= @limit.units * @reinstatements)
}

// The ceiling is the original premium times the fraction of the limit that's reinstated, which
// comes to the rate times the amount. It's rounded as a premium is (rule 5 in NOTES.md).
pub spec fn Terms.is_within_ceiling(self, premium: Money, reinstated: Money) -> Bool {
  every ceiling: Int {
    if is_half_even(ceiling, @rate.units * reinstated.units, rate_scale) {
      premium.units <= ceiling
    }
  }
}
