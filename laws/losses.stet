// Laws about any run of losses on one layer, and the caps on the whole contract.

part of proved

// Whatever losses arrive, in whatever order, each one that's accepted is settled, and what's handed
// to the caller stays within the contract.
pub fn settle_all(terms: Terms, losses: [Loss]) -> List<Settlement> {
  spec accepted = accepted_of(terms, losses)

  claim succeeds == terms.is_valid()

  // No accepted loss is left out, repeated or moved.
  claim if succeeds {
    result.size == accepted.size
      and every at in 0..accepted.size { settles(terms, result[at], accepted[at], accepted[..at]) }
  }

  // Nothing is held back while there's cover, and the total doesn't depend on the losses' order.
  claim if succeeds {
    result.sum(each => each.recovery.units) == due_for(terms, accepted)
  }

  claim if succeeds {
    result.sum(each => each.recovery.units) <= terms.limit.units * (1 + terms.reinstatements)
  }

  claim if succeeds {
    result.sum(each => each.reinstated.units) <= terms.limit.units * terms.reinstatements
  }

  var layer = Layer.new(terms), settlements = List<Settlement>()
  for done, loss in losses {
    spec so_far = accepted_of(terms, losses[..done])

    invariant settlements.size == so_far.size
    invariant every at in 0..so_far.size {
      settles(terms, settlements[at], so_far[at], so_far[..at])
    }

    invariant layer.recovered.units == due_for(terms, so_far)
    invariant settlements.sum(each => each.recovery.units) == layer.recovered.units
    invariant settlements.sum(each => each.reinstated.units)
      == min(layer.recovered.units, terms.limit.units * terms.reinstatements)

    settlement = layer.settle(loss) catch _ { continue }
    settlements.push(settlement)
  }

  settlements
}

spec fn accepted_of(terms: Terms, losses: [Loss]) -> [Loss] {
  losses.filter(loss => loss.amount >= 0 and terms.first_day <= loss.date <= terms.last_day)
}

// What the layer owes for these losses together, in micro-cents.
spec fn due_for(terms: Terms, losses: [Loss]) -> Int {
  min(losses.sum(loss => terms.part_in_layer(loss)), terms.total_cover())
}

// Whether this is the settlement of `loss`, when it comes after the accepted losses in `earlier`.
spec fn settles(terms: Terms, settlement: Settlement, loss: Loss, earlier: [Loss]) -> Bool {
  unused = terms.total_cover() - due_for(terms, earlier)
  settlement.recovery.units == min(terms.part_in_layer(loss), unused)
    and settlement.reinstated.units
      == min(settlement.recovery.units, max(unused - terms.limit.units, 0))
    and settlement.cover_left.units == unused - settlement.recovery.units
    and terms.is_premium_after(
      due_for(terms, earlier),
      settlement.premium,
      settlement.reinstated,
      loss.date,
    )
}
