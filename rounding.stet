// The one place where an amount is rounded.

must not panic

import u128 { U128 }

// Whether `rounded` is the whole number nearest to numerator / denominator, and the even one if two
// are equally near.
pub spec fn is_half_even(rounded: Int, numerator: Int, denominator: Int) -> Bool {
  twice_the_error = 2 * (rounded * denominator - numerator).abs()
  twice_the_error < denominator or (twice_the_error == denominator and rounded % 2 == 0)
}

// Divides exactly, and rounds half-to-even. The exact quotient has to fit in an Int.
pub fn divide_half_even(numerator: U128, denominator: u64) -> Int {
  proved require denominator > 0, numerator.value() <= Int.max_value() * denominator

  claim is_half_even(result, numerator.value(), denominator)
  claim result >= 0

  (quotient, remainder) = numerator.divmod(U128 { low: denominator }) else never
  below = Int(quotient.low)
  distance_down = remainder.low
  distance_up = denominator - distance_down
  is_tie = distance_up == distance_down
  if distance_up < distance_down or (is_tie and below % 2 == 1) { below + 1 } else { below }
}

// A fraction rounds the same way in any terms.
pub proof fn common_factor_is_ignored(rounded: Int, numerator: Int, denominator: Int, factor: Int) {
  require factor > 0

  claim is_half_even(rounded, numerator * factor, denominator * factor)
    == is_half_even(rounded, numerator, denominator)
}
