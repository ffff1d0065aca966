import u128 { U128 }

fn divide(numerator: u64, denominator: u64) -> Int {
  divide_half_even(U128 { low: numerator }, denominator)
}

test divide {
  0, 7   => 0
  21, 7  => 3
  24, 10 => 2
  26, 10 => 3
  1, 3   => 0
  2, 3   => 1
}

test "a tie goes to the even neighbor" {
  expect [1, 3, 5, 7, 9].map(halves => divide(u64(halves), 2)) == [0, 2, 2, 4, 4]
}

test "the largest numerator and denominator round correctly" {
  denominator = u64.max_value()
  largest = u128.mul_wide(u64(Int.max_value()), denominator)
  just_over_half_less = largest.wrapping_sub(U128 { low: denominator / 2 + 1 })
  just_under_half_less = largest.wrapping_sub(U128 { low: denominator / 2 })

  expect divide_half_even(largest, denominator) == Int.max_value()
  expect divide_half_even(just_under_half_less, denominator) == Int.max_value()
  expect divide_half_even(just_over_half_less, denominator) == Int.max_value() - 1
}

type Natural = Int where it >= 0
type Positive = Int where it >= 1

test "it agrees with std's rounding" (a: Natural, b: Natural, c: Positive) {
  (part, whole) = (min(Int(b), Int(c)), max(Int(b), Int(c)))
  rounded = divide_half_even(u128.mul_wide(u64(a), u64(part)), u64(whole))
  expect a.mul_div(part, whole, :half_even) == rounded
}
