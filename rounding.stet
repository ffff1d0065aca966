// The one place where an amount is rounded.

must not panic

import u128 { U128 }

// Whether `rounded` is the whole number nearest to numerator / denominator, and the even one if two
// are equally near.
pub spec fn is_half_even(rounded: Int, numerator: Int, denominator: Int) -> Bool {
  twice_the_error = 2 * (rounded * denominator - numerator).abs()
  twice_the_error < denominator or (twice_the_error == denominator and rounded % 2 == 0)
}

// Divides exactly, and rounds half-to-even. The exact quotient has to fit in an Int.
pub fn divide_half_even(numerator: U128, denominator: U128) -> Int {
  proved require denominator.value() > 0
  proved require numerator.value() <= Int.max_value() * denominator.value()

  claim is_half_even(result, numerator.value(), denominator.value())
  claim result >= 0

  (quotient, distance_down) = numerator.divmod(denominator) else never
  below = Int(quotient.low)
  distance_up = denominator.checked_sub(distance_down) else never
  is_tie = distance_up == distance_down
  if distance_up < distance_down or (is_tie and below % 2 == 1) { below + 1 } else { below }
}

// Multiplies and divides exactly, and rounds half-to-even. The product may be wider than 128 bits,
// but the exact quotient has to fit in an Int.
pub fn scale_half_even(amount: U128, factor: u32, denominator: U128) -> Int {
  proved require factor > 0, 0 < denominator.value() < 1 << 95
  proved require amount.value() * factor <= Int.max_value() * denominator.value()

  claim is_half_even(result, amount.value() * factor, denominator.value())
  claim result >= 0

  // What divides exactly needs no rounding. It's taken out in pairs, since adding an even number
  // doesn't change which way a tie goes.
  (pairs, rest) = amount.divmod(denominator.checked_add(denominator) else never) else never
  scaled_rest = rest.checked_mul(U128 { low: factor }) else never
  rounded_rest = divide_half_even(scaled_rest, denominator)
  spec scaled = 2 * pairs.value() * factor + rounded_rest
  prove is_half_even(scaled, amount.value() * factor, denominator.value())
  prove scaled <= Int.max_value()
  2 * Int(pairs.low) * factor + rounded_rest
}

// A fraction rounds the same way in any terms.
pub proof fn common_factor_is_ignored(rounded: Int, numerator: Int, denominator: Int, factor: Int) {
  require factor > 0

  claim is_half_even(rounded, numerator * factor, denominator * factor)
    == is_half_even(rounded, numerator, denominator)
}
