// Laws about one premium: its exact value, its rounding, its ceiling and free cover.

part of proved

// What an auditor would recompute. These claims use none of the package's spec functions or
// constants, so a slip in one can't hide here. Exact amounts are in trillionths of a micro-cent.
pub fn settle_one(edit layer: Layer, loss: Loss) -> Settlement {
  spec terms = (old layer).terms
  spec rate = terms.rate.units
  spec days = terms.last_day.day_number() - terms.first_day.day_number() + 1
  spec days_gone = loss.date.day_number() - terms.first_day.day_number()
  spec before = (old layer).recovered.units

  claim succeeds
    == (loss.amount >= 0 and layer.terms.first_day <= loss.date <= layer.terms.last_day)

  claim if succeeds and terms.prices.is_empty() {
    is_within_half(result.premium.units, rate * result.reinstated.units * (days - days_gone), days)
  }

  // With prices, the loss is charged for how far it moves the running bill.
  claim if succeeds and not terms.prices.is_empty() {
    moved = running_bill(terms, before + result.reinstated.units) - running_bill(terms, before)
    is_within_half(result.premium.units, rate * moved * (days - days_gone), 100 * days)
  }

  // Nobody is billed for a loss that only draws on free reinstatements.
  claim if succeeds and draws_only_on_free(terms, before, result.reinstated.units) {
    result.premium == 0
  }

  // What the rounded ceiling means for the unrounded one, the rate times the amount reinstated.
  claim if succeeds {
    charged = result.premium.units * 1_000_000_000_000
    ceiling = rate * result.reinstated.units
    charged <= ceiling + if ceiling % 1_000_000_000_000 == 0 { 0 } else { 500_000_000_000 }
  }

  // Reinstating never costs more than the cover did in the first place.
  claim if succeeds { result.premium <= (old layer).original_premium() }

  settlement = layer.settle(loss)
  spec exact = rate * settlement.reinstated.units

  // The package counts back from the last day, and these claims count on from the first.
  prove terms.days_from(terms.first_day) == days
  prove terms.days_from(loss.date) == days - days_gone
  spec amount = settlement.reinstated.units
  proof if terms.prices.is_empty() {
    limit_cancels(settlement.premium.units, rate, terms.limit.units, amount, days - days_gone, days)
  } else {
    bill_moves(terms, before, amount)
    limit_cancels(
      settlement.premium.units,
      rate,
      terms.limit.units,
      terms.priced(before, amount),
      days - days_gone,
      100 * days,
    )
  }

  proof free_adds_nothing(terms, before, amount)
  spec below = exact / 1_000_000_000_000
  prove rounding.is_half_even(below, exact, 1_000_000_000_000)
    or rounding.is_half_even(below + 1, exact, 1_000_000_000_000)
  settlement
}

// The first `amount` of cover that's reinstated, at its prices: a limit for each reinstatement
// that's finished, and what's been used of the next.
spec fn running_bill(terms: Terms, amount: Int) -> Int {
  limit = terms.limit.units
  if limit <= 0 or amount < 0 { return 0 }
  finished = min(amount / limit, terms.prices.size)
  limit * terms.prices[..finished].sum() + (amount % limit) * (terms.prices.get(finished) else 0)
}

// Whether each micro-cent of the amount belongs to a reinstatement whose price is 0.
spec fn draws_only_on_free(terms: Terms, before: Int, amount: Int) -> Bool {
  terms.limit > 0
    and every at in before..before + amount { terms.prices.get(at / terms.limit.units) == 0 }
}

// Whether the premium is within half a micro-cent of its exact value, and is even if it's just that
// far. The amounts are multiplied by the days in the period, to keep them whole.
spec fn is_within_half(premium: Int, exact: Int, days: Int) -> Bool {
  charged = premium * 1_000_000_000_000 * days
  half = 500_000_000_000 * days
  exact - half <= charged <= exact + half
    and (exact - half < charged < exact + half or premium % 2 == 0)
}

// The scales that those claims assume: a micro-cent is a millionth of 0.01, and a rate's units are
// trillionths.
claim Money.units(1_000_000) == 0.01
claim Rate.units(1_000_000_000_000) == 1
