import u128 { U128 }
import ./tests/helpers { Natural, Positive }

fn divide(numerator: u64, denominator: u64) -> Int {
  divide_half_even(U128 { low: numerator }, U128 { low: denominator })
}

test divide {
  0, 7   => 0
  21, 7  => 3
  24, 10 => 2
  26, 10 => 3
  1, 3   => 0
  2, 3   => 1
}

test "a tie goes to the even neighbor" {
  expect [1, 3, 5, 7, 9].map(halves => divide(u64(halves), 2)) == [0, 2, 2, 4, 4]
}

test "the largest numerator and denominator round correctly" {
  denominator = U128 { low: u64.max_value() }
  largest = u128.mul_wide(u64(Int.max_value()), denominator.low)
  just_over_half_less = largest.wrapping_sub(U128 { low: denominator.low / 2 + 1 })
  just_under_half_less = largest.wrapping_sub(U128 { low: denominator.low / 2 })

  expect divide_half_even(largest, denominator) == Int.max_value()
  expect divide_half_even(just_under_half_less, denominator) == Int.max_value()
  expect divide_half_even(just_over_half_less, denominator) == Int.max_value() - 1
}

test "it agrees with std's rounding" (a: Natural, b: Natural, c: Positive) {
  (part, whole) = (min(Int(b), Int(c)), max(Int(b), Int(c)))
  rounded = divide_half_even(u128.mul_wide(u64(a), u64(part)), U128 { low: u64(whole) })
  expect a.mul_div(part, whole, :half_even) == rounded
}

test "scaling small numbers is the same as multiplying and then dividing" {
  (amount, factor, denominator) = (each(0..30), each(1..6), each(1..7))
  expect scale_half_even(u128.wrap(amount), u32(factor), u128.wrap(denominator))
    == amount.mul_div(factor, denominator, :half_even)
}

test "a product that's wider than 128 bits is rounded exactly" {
  // The products have about 140 bits, and adding `half` to the amount adds a half to the result.
  half: i128 = 1 << 60
  factor: u32 = 1 << 20
  denominator = u128.wrap(2 * half * factor)
  even = 1 << 60

  expect scale_half_even(u128.wrap(2 * half * even + half), factor, denominator) == even
  expect scale_half_even(u128.wrap(2 * half * even + half + 1), factor, denominator) == even + 1
  expect scale_half_even(u128.wrap(2 * half * even - half), factor, denominator) == even
  expect scale_half_even(u128.wrap(2 * half * even - half - 1), factor, denominator) == even - 1
}
