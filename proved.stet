// Laws about a whole contract, and about what an auditor sees. Nothing imports this file.

must be proved

import ./reinstatement { Layer, Loss, Money, Rate, Settlement, Terms }
import ./rounding

// Whatever losses arrive, in whatever order, each one that's accepted is settled, and what's handed
// to the caller stays within the contract.
pub fn settle_all(terms: Terms, losses: [Loss]) -> List<Settlement> {
  spec accepted = accepted_of(terms, losses)

  claim succeeds == terms.is_valid()

  // No accepted loss is left out, repeated or moved.
  claim if succeeds {
    result.size == accepted.size
      and every at in 0..accepted.size { settles(terms, result[at], accepted[at], accepted[..at]) }
  }

  // Nothing is held back while there's cover, and the total doesn't depend on the losses' order.
  claim if succeeds {
    result.sum(each => each.recovery.units) == due_for(terms, accepted)
  }

  claim if succeeds {
    result.sum(each => each.recovery.units) <= terms.limit.units * (1 + terms.reinstatements)
  }

  claim if succeeds {
    result.sum(each => each.reinstated.units) <= terms.limit.units * terms.reinstatements
  }

  var layer = Layer.new(terms), settlements = List<Settlement>()
  for done, loss in losses {
    spec so_far = accepted_of(terms, losses[..done])

    invariant settlements.size == so_far.size
    invariant every at in 0..so_far.size {
      settles(terms, settlements[at], so_far[at], so_far[..at])
    }

    invariant layer.recovered.units == due_for(terms, so_far)
    invariant settlements.sum(each => each.recovery.units) == layer.recovered.units
    invariant settlements.sum(each => each.reinstated.units)
      == min(layer.recovered.units, terms.limit.units * terms.reinstatements)

    settlement = layer.settle(loss) catch _ { continue }
    settlements.push(settlement)
  }

  settlements
}

spec fn accepted_of(terms: Terms, losses: [Loss]) -> [Loss] {
  losses.filter(loss => loss.amount >= 0 and terms.first_day <= loss.date <= terms.last_day)
}

// What the layer owes for these losses together, in micro-cents.
spec fn due_for(terms: Terms, losses: [Loss]) -> Int {
  min(losses.sum(loss => terms.part_in_layer(loss)), terms.total_cover())
}

// Whether this is the settlement of `loss`, when it comes after the accepted losses in `earlier`.
spec fn settles(terms: Terms, settlement: Settlement, loss: Loss, earlier: [Loss]) -> Bool {
  unused = terms.total_cover() - due_for(terms, earlier)
  settlement.recovery.units == min(terms.part_in_layer(loss), unused)
    and settlement.reinstated.units
      == min(settlement.recovery.units, max(unused - terms.limit.units, 0))
    and settlement.cover_left.units == unused - settlement.recovery.units
    and terms.is_premium(settlement.premium, settlement.reinstated, loss.date)
}

// What an auditor would recompute. These claims use none of the package's spec functions or
// constants, so a slip in one can't hide here. Exact amounts are in trillionths of a micro-cent.
pub fn settle_one(edit layer: Layer, loss: Loss) -> Settlement {
  spec terms = (old layer).terms
  spec rate = terms.rate.units
  spec days = terms.last_day.day_number() - terms.first_day.day_number() + 1
  spec days_gone = loss.date.day_number() - terms.first_day.day_number()

  claim succeeds
    == (loss.amount >= 0 and layer.terms.first_day <= loss.date <= layer.terms.last_day)

  claim if succeeds {
    is_within_half(result.premium.units, rate * result.reinstated.units * (days - days_gone), days)
  }

  // What the rounded ceiling means for the unrounded one, the rate times the amount reinstated.
  claim if succeeds {
    charged = result.premium.units * 1_000_000_000_000
    ceiling = rate * result.reinstated.units
    charged <= ceiling + if ceiling % 1_000_000_000_000 == 0 { 0 } else { 500_000_000_000 }
  }

  // Reinstating never costs more than the cover did in the first place.
  claim if succeeds { result.premium <= (old layer).original_premium() }

  settlement = layer.settle(loss)
  spec exact = rate * settlement.reinstated.units

  // The package counts back from the last day, and these claims count on from the first.
  prove terms.days_from(terms.first_day) == days
  prove terms.days_from(loss.date) == days - days_gone
  proof limit_cancels(
    settlement.premium.units,
    rate,
    terms.limit.units,
    settlement.reinstated.units,
    days - days_gone,
    days,
  )
  spec below = exact / 1_000_000_000_000
  prove rounding.is_half_even(below, exact, 1_000_000_000_000)
    or rounding.is_half_even(below + 1, exact, 1_000_000_000_000)
  settlement
}

// Whether the premium is within half a micro-cent of its exact value, and is even if it's just that
// far. The amounts are multiplied by the days in the period, to keep them whole.
spec fn is_within_half(premium: Int, exact: Int, days: Int) -> Bool {
  charged = premium * 1_000_000_000_000 * days
  half = 500_000_000_000 * days
  exact - half <= charged <= exact + half
    and (exact - half < charged < exact + half or premium % 2 == 0)
}

// The package's rounding of the full formula is the auditor's rounding of the short one.
proof fn limit_cancels(
  premium: Int,
  rate: Int,
  limit: Int,
  amount: Int,
  days_left: Int,
  days: Int,
) {
  require limit > 0
  require rounding.is_half_even(
    premium,
    (rate * limit) * amount * days_left,
    1_000_000_000_000 * limit * days,
  )

  claim is_within_half(premium, rate * amount * days_left, days)
}

// The scales that those claims assume: a micro-cent is a millionth of 0.01, and a rate's units are
// trillionths.
claim Money.units(1_000_000) == 0.01
claim Rate.units(1_000_000_000_000) == 1
