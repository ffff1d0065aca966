// The lemmas that the proofs in reinstatement.stet and premium.stet use.

part of reinstatement

// Only the reinstatement that's in use and the next one can have a part of the amount.
pub proof fn Terms.spans_two(self, earlier: Int, amount: Int) {
  require @is_valid(), earlier >= 0, 0 <= amount <= @limit.units
  require amount == 0 or earlier + amount <= @limit.units * @reinstatements

  spec number = earlier / @limit.units
  spec first = min(amount, @limit.units - earlier % @limit.units)

  claim @priced(earlier, amount) == first * @price(number) + (amount - first) * @price(number + 1)
  claim if amount > 0 { number < @reinstatements }
  claim if amount > first { number + 1 < @reinstatements }

  @spans_two_of(@reinstatements, earlier, amount, number, first)
}

// The same, for just the first `count` reinstatements.
proof fn Terms.spans_two_of(self, count: Int, earlier: Int, amount: Int, number: Int, first: Int) {
  require count >= 0, number >= 0, 0 <= amount <= @limit.units
  require @limit.units * number <= earlier < @limit.units * (number + 1)
  require first == min(amount, @limit.units * (number + 1) - earlier)
  decreases count

  claim range_list(0, count).sum(each => @part_in(each, earlier, amount) * @price(each))
    == (if number < count { first * @price(number) } else { 0 })
      + (if number + 1 < count { (amount - first) * @price(number + 1) } else { 0 })

  if count > 0 {
    last = count - 1
    @spans_two_of(last, earlier, amount, number, first)

    // The amount starts after the earlier reinstatements.
    prove if last < number { @part_in(last, earlier, amount) == 0 }

    // It goes to the one in use, and what's over goes to the next.
    prove if last == number { @part_in(last, earlier, amount) == first }
    prove if last == number + 1 { @part_in(last, earlier, amount) == amount - first }

    // It's at most a limit, so it can't reach any further.
    prove if last > number + 1 { @part_in(last, earlier, amount) == 0 }
  }
}

// An amount's prices come to at most the full price, and to just that if none are listed.
proof fn Terms.at_most_full_price(self, earlier: Int, amount: Int) {
  require @is_valid(), earlier >= 0, 0 <= amount <= @limit.units
  require amount == 0 or earlier + amount <= @limit.units * @reinstatements

  claim 0 <= @priced(earlier, amount) <= 100 * amount
  claim if @prices.is_empty() { @priced(earlier, amount) == 100 * amount }

  @spans_two(earlier, amount)
}

// Part of the period at any prices never costs more than all of it at the full price, even after
// both are rounded.
proof fn Terms.stays_within_ceiling(
  self,
  premium: Money,
  amount: Money,
  for_whole_period: Int,
  days_left: Int,
  days: Int,
) {
  require 0 <= for_whole_period <= @rate.units * amount.units * 100, 1 <= days_left <= days
  require is_half_even(premium.units, for_whole_period * days_left, rate_scale * 100 * days)

  claim @is_within_ceiling(premium, amount)
}
