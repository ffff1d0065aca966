// Compares the package with a plain ledger, which keeps the cover and the reinstatements apart as
// an analyst would, and shares no arithmetic with it.
import big { Integer }
import random
import reinstatement { Layer, Loss, Money, Rate, Terms }
import time { Date }
import ./helpers { Natural, Positive, random_prices }

// Amounts are in micro-cents, and rates in trillionths. Days count from 0, the contract's first.
data Contract {
  retention: Int,
  limit: Int,
  reinstatements: Int,
  rate: Int,
  days: Int,
  first_day: Date = Date { year: 0, month: 1, day: 1 },
  prices: List<Int> = [],
}

data Claim { day: Int, amount: Int }

const trillion = 1_000_000_000_000

fn Contract.date_of(self, day: Int) -> Date {
  @first_day.plus_days(day) else panic("outside the years 0 to 9999")
}

fn new_layer(contract: Contract) -> Layer {
  Layer.new(Terms {
    retention: Money.units(contract.retention),
    limit: Money.units(contract.limit),
    reinstatements: contract.reinstatements,
    rate: Rate.units(contract.rate),
    first_day: contract.first_day,
    last_day: contract.date_of(contract.days - 1),
    prices: contract.prices,
  })
}

// Rounds a half up, and then steps back if that was a tie that landed on an odd number.
fn nearest(numerator: i128, denominator: i128) -> i128 {
  rounded = (2 * numerator + denominator) / (2 * denominator)
  was_tie = (2 * numerator + denominator) % (2 * denominator) == 0
  if was_tie { rounded - rounded % 2 } else { rounded }
}

// How many reinstatements are used up, and how much of the next one.
type Reinstatements { finished: Int = 0, used: Int = 0 }

// Uses up reinstatements in turn to restore the amount, and adds up each part times its price.
fn Reinstatements.restore(edit self, contract: Contract, amount: Int) -> i128 {
  var to_restore = amount, priced: i128 = 0
  while to_restore > 0 {
    part = min(to_restore, contract.limit - @used)
    priced += i128(part) * contract.prices[@finished]
    to_restore -= part
    @used += part
    if @used == contract.limit { self = Reinstatements { finished: @finished + 1 } }
  }

  priced
}

// With prices, the product can be too wide for an i128.
fn priced_premium(contract: Contract, priced: i128, day: Int) -> i128 {
  exact = Integer.from_i128(priced).mul_int(contract.rate).mul_int(contract.days - day)
  denominator = Integer.from_int(100 * trillion).mul_int(contract.days)
  exact.div_rounded(denominator, :half_even)?.to_i128() else panic("a premium fits in Money")
}

fn expect_agreement(contract: Contract, claims: [Claim]) {
  var layer = new_layer(contract)
  var cover = contract.limit, reinstatable = contract.limit * contract.reinstatements
  var reinstatements = Reinstatements {}
  expect layer.original_premium().units == nearest(i128(contract.rate) * contract.limit, trillion)

  for each_claim in claims {
    Claim { day, amount } = each_claim
    loss = Loss { date: contract.date_of(day), amount: Money.units(amount) }
    if amount < 0 or day < 0 or day >= contract.days {
      before = layer
      expect layer.settle(loss) fails
      expect layer == before
      continue
    }

    recovery = if amount > contract.retention { min(amount - contract.retention, cover) } else { 0 }
    reinstated = min(recovery, reinstatable)
    cover += reinstated - recovery
    reinstatable -= reinstated
    premium = if contract.prices.is_empty() {
      nearest(
        i128(contract.rate) * reinstated * (contract.days - day),
        i128(trillion) * contract.days,
      )
    } else {
      priced_premium(contract, reinstatements.restore(contract, reinstated), day)
    }

    settlement = layer.settle(loss)
    expect settlement.recovery.units == recovery
    expect settlement.reinstated.units == reinstated
    expect settlement.premium.units == premium
    expect settlement.cover_left.units == cover + reinstatable
    expect layer.cover_for_next_loss().units == cover
  }
}

// Numbers this small make ties common, and run out of cover.
test "every small contract agrees with the ledger" {
  contract = Contract {
    retention: each(0, 2),
    limit: each(1, 3, 5),
    reinstatements: each(0..3),
    rate: each(0, trillion / 2, trillion, 3 * trillion / 2),
    days: each(1, 3, 4),
  }

  for first in 0..8 {
    for second in 0..8 {
      amounts = [first, second, first, 7, second]
      claims =
        List.filled_by(5, i => Claim { day: (first + i) % contract.days, amount: amounts[i] })
      expect_agreement(contract, claims)
    }
  }
}

test "every small contract with prices agrees with the ledger" {
  contract = Contract {
    retention: 0,
    limit: each(1, 3, 4),
    reinstatements: 3,
    rate: each(trillion, 7 * trillion),
    days: 2,
    prices: [each(0, 50, 100), each(0, 25, 100), each(0, 99)],
  }

  for first in 0..5 {
    for second in 0..5 {
      amounts = [first, second, first, 4, second, 4, 4]
      expect_agreement(contract, List.filled_by(7, i => Claim { day: i % 2, amount: amounts[i] }))
    }
  }
}

type Days = Int where 1 <= it <= 3_652_425  // The years 0 to 9999.

test "any contract agrees with the ledger, or is too large for Money" (
  retention: Natural,
  limit: Positive,
  reinstatements: Natural,
  rate: Natural,
  days: Days,
  losses: List<(Natural, Natural)>,
) {
  contract = Contract { retention, limit, reinstatements, rate, days }
  if i128(limit) * (i128(reinstatements) + 1) > Int.max_value() {
    expect new_layer(contract) fails :cover_too_large
  } else if i128(limit) * rate > i128(Int.max_value()) * trillion {
    expect new_layer(contract) fails :premium_too_large
  } else {
    expect_agreement(contract, losses.map(((day, amount)) => Claim { day: day % days, amount }))
  }
}

// Numbers drawn as above seldom use up the reinstatements for a premium. These are of a real
// treaty's size, and the period starts on any day, so it may take in a leap day or the turn of a
// century.
test "a treaty agrees with the ledger as its cover runs out, between refused losses" (seed: u64) {
  var rng = random.new(seed)
  million = 100_000_000_000_000
  contract = Contract {
    retention: rng.below(10 * million),
    limit: 1 + rng.below(100 * million),
    reinstatements: rng.below(5),
    rate: rng.below(trillion),
    days: 1 + rng.below(1100),
    first_day: Date.from_day_number(rng.below(50_000)),  // From 1970 to 2106.
  }

  var claims = List<Claim>()
  for _ in 0..20 {
    (day, amount) = (rng.below(contract.days), contract.retention + rng.below(2 * contract.limit))
    refused = [
      Claim { day: -1, amount },
      Claim { day: contract.days, amount },
      Claim { day, amount: -1 },
    ]
    claims.push(refused[rng.below(3)])
    claims.push(Claim { day, amount })
  }

  expect_agreement(contract, claims)
}

// The rate goes up to the highest that the limit allows, so the largest products pass 128 bits.
test "a contract of any size agrees with the ledger at any prices" (seed: u64) {
  var rng = random.new(seed)
  reinstatements = 1 + rng.below(6)
  limit = 1 + rng.below(Int.max_value() / 7 / 1000.pow(rng.below(6)))
  highest_rate = Int(min(i128(Int.max_value()) * trillion / limit, i128(Int.max_value())))
  contract = Contract {
    retention: rng.below(limit),
    limit,
    reinstatements,
    rate: highest_rate - rng.below(highest_rate),
    days: 1 + rng.below([3, 366, 3_652_425][rng.below(3)]),
    prices: random_prices(edit rng, reinstatements),
  }

  claims =
    List.filled_by(20, _ => Claim { day: rng.below(contract.days), amount: rng.below(2 * limit) })
  expect_agreement(contract, claims)
}

test "100,000 premiums add up to within a twentieth of a cent of their exact total" {
  contract = Contract {
    retention: 0,
    limit: 500_000_000_000_000,
    reinstatements: 1000,
    rate: 123_456_789_123,
    days: 365,
  }

  var layer = new_layer(contract), charged: i128 = 0, exact: i128 = 0
  for i in 0..100_000 {
    (day, amount) = (i % 365, 1_000_000_007 + i * 77_777_777)
    loss = Loss { date: contract.date_of(day), amount: Money.units(amount) }
    charged += layer.settle(loss).premium.units
    exact += i128(contract.rate) * amount * (365 - day)
  }

  denominator = i128(trillion) * 365
  expect -50_000 * denominator <= charged * denominator - exact <= 50_000 * denominator
}
