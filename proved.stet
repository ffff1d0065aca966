// Laws about a whole contract, and about what an auditor sees. Nothing imports this file.
import ./reinstatement { Layer, Loss, Settlement, Terms }
import ./rounding

// Whatever losses arrive, in whatever order, what's handed to the caller stays within the contract.
pub fn settle_all(terms: Terms, losses: [Loss]) -> List<Settlement> {
  claim succeeds == terms.is_valid()
  claim if succeeds {
    result.sum(each => each.recovery.units) <= terms.limit.units * (1 + terms.reinstatements)
  }

  claim if succeeds {
    result.sum(each => each.reinstated.units) <= terms.limit.units * terms.reinstatements
  }

  var layer = Layer.new(terms), settlements = List<Settlement>()
  for loss in losses {
    invariant settlements.sum(each => each.recovery.units) == layer.recovered.units
    invariant settlements.sum(each => each.reinstated.units)
      == min(layer.recovered.units, terms.limit.units * terms.reinstatements)

    settlement = layer.settle(loss) catch _ { continue }
    settlements.push(settlement)
  }

  settlements
}

// What the rounded ceiling means for the unrounded one, which is the rate times the amount
// reinstated. Both sides are in trillionths of a micro-cent.
pub fn settle_one(edit layer: Layer, loss: Loss) -> Settlement {
  spec rate = (old layer).terms.rate.units

  claim succeeds
    == (loss.amount >= 0 and layer.terms.first_day <= loss.date <= layer.terms.last_day)
  claim if succeeds {
    charged = result.premium.units * 1_000_000_000_000
    ceiling = rate * result.reinstated.units
    charged <= ceiling + if ceiling % 1_000_000_000_000 == 0 { 0 } else { 500_000_000_000 }
  }

  settlement = layer.settle(loss)
  spec exact = rate * settlement.reinstated.units
  spec below = exact / 1_000_000_000_000
  prove rounding.is_half_even(below, exact, 1_000_000_000_000)
    or rounding.is_half_even(below + 1, exact, 1_000_000_000_000)
  settlement
}
