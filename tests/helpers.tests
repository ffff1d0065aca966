// What the tests share, beside the usual terms in helpers.stet.
import random
import reinstatement { Loss, Money }

// An original premium of $365,000 is $1,000 a day, so these premiums are easy to check by hand.
pub const thousand_a_day = Terms { ..usual, rate: 0.073 }

pub const most_money = Money.units(Int.max_value())

pub type Natural = Int where it >= 0
pub type Positive = Int where it >= 1

pub fn day(text: Str) -> Date { Date.read(text) else panic("not a date") }

pub fn loss(date: Str, amount: Money) -> Loss { Loss { date: day(date), amount } }

// Free and full are each as likely as all the other prices together.
pub fn random_prices(edit rng: random.Rng, count: Int) -> List<Int> {
  List.filled_by(count, _ => [0, 100, rng.below(101)][rng.below(3)])
}
