// The lemmas that account.stet's proofs use.

part of account

// Leaving out a reference leaves out just its own line.
proof fn only_one_goes(lines: [Line], at: Int) {
  require has_unique_references(lines), 0 <= at < lines.size

  claim lines.filter(line => line.reference != lines[at].reference) == lines.without(at)
  claim losses_but(lines, lines[at].reference) == losses_of(lines).without(at)
}

// Only one whole number is the rounding of a fraction.
proof fn one_rounding(premium: Int, numerator: Int, denominator: Int) {
  require numerator >= 0, denominator > 0, rounding.is_half_even(premium, numerator, denominator)

  claim premium == rounded(numerator, denominator)
}

// Only one amount meets the rule for a premium.
pub proof fn only_one_premium(
  terms: Terms,
  earlier: Int,
  premium: Money,
  reinstated: Money,
  date: Date,
) {
  require terms.is_valid(), reinstated >= 0, date <= terms.last_day
  require terms.is_premium_after(earlier, premium, reinstated, date)

  claim premium.units == premium_after(terms, earlier, reinstated.units, date)

  one_rounding(
    premium.units,
    (terms.rate.units * terms.limit.units) * terms.priced(earlier, reinstated.units)
      * terms.days_from(date),
    1_000_000_000_000 * 100 * terms.limit.units * terms.days_from(terms.first_day),
  )
}

// A loss that comes after all the others adds its own premium, and changes none of theirs.
proof fn last_premium(terms: Terms, losses: [(Text, Loss)], last: (Text, Loss)) {
  require every each in losses { comes_before(each, last) }

  claim premium_due(terms, losses + [last])
    == premium_due(terms, losses)
      + premium_of_loss(terms, last.1, losses.sum(each => terms.part_in_layer(each.1)))

  all = losses + [last]

  prove part_before(terms, all, last) == losses.sum(each => terms.part_in_layer(each.1))
  sum_same(
    losses,
    each => premium_of_loss(terms, each.1, part_before(terms, all, each)),
    each => premium_of_loss(terms, each.1, part_before(terms, losses, each)),
  )
}

// The same, for the next of some losses that are in order.
proof fn next_premium(terms: Terms, losses: [(Text, Loss)], at: Int) {
  require can_be_listed(losses), 0 <= at < losses.size

  claim premium_due(terms, losses[..at + 1])
    == premium_due(terms, losses[..at])
      + premium_of_loss(terms, losses[at].1, losses[..at].sum(each => terms.part_in_layer(each.1)))

  last_premium(terms, losses[..at], losses[at])
}

// The premium for the first few losses is no more than that for them all.
proof fn premium_never_falls(terms: Terms, losses: [(Text, Loss)], done: Int) {
  require can_be_listed(losses), 0 <= done <= losses.size
  decreases losses.size - done

  claim premium_due(terms, losses[..done]) <= premium_due(terms, losses)

  if done < losses.size {
    next_premium(terms, losses, done)
    premium_never_falls(terms, losses, done + 1)
  }
}

// The total premium doesn't depend on the order that the losses are given in.
proof fn order_is_ignored(terms: Terms, a: [(Text, Loss)], b: [(Text, Loss)]) {
  require is_permutation(a, b)

  claim premium_due(terms, a) == premium_due(terms, b)

  prove every each in a { part_before(terms, a, each) == part_before(terms, b, each) }
}
