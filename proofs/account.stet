// The lemmas that account.stet's proofs use.

part of account

// Reinstating nothing is free, so dropping a withdrawn loss's line leaves the total as it is.
proof fn nothing_costs_nothing(terms: Terms, earlier: Int, premium: Money, date: Date) {
  require terms.is_valid(), terms.is_premium_after(earlier, premium, 0, date)

  claim premium == 0
}

// Leaving out a reference leaves out just its own line.
proof fn only_one_goes(lines: [Line], at: Int) {
  require has_unique_references(lines), 0 <= at < lines.size

  claim lines.filter(line => line.reference != lines[at].reference) == lines.without(at)
}

proof fn one_rounding(premium: Int, numerator: Int, denominator: Int) {
  require numerator >= 0, denominator > 0, rounding.is_half_even(premium, numerator, denominator)

  claim premium == rounded(numerator, denominator)
}

// Only one amount meets the rule for a premium.
pub proof fn only_one_premium(
  terms: Terms,
  earlier: Int,
  premium: Money,
  reinstated: Money,
  date: Date,
) {
  require terms.is_valid(), reinstated >= 0, date <= terms.last_day
  require terms.is_premium_after(earlier, premium, reinstated, date)

  claim premium.units == premium_after(terms, earlier, reinstated.units, date)

  one_rounding(
    premium.units,
    (terms.rate.units * terms.limit.units) * terms.priced(earlier, reinstated.units)
      * terms.days_from(date),
    1_000_000_000_000 * 100 * terms.limit.units * terms.days_from(terms.first_day),
  )
}

// A loss that comes after all the others adds its own premium, and changes none of theirs.
proof fn last_premium(terms: Terms, losses: [(Text, Loss)], last: (Text, Loss)) {
  require every each in losses { comes_before(each, last) }

  claim premium_due(terms, losses + [last])
    == premium_due(terms, losses)
      + premium_of_loss(terms, last.1, losses.sum(each => terms.part_in_layer(each.1)))

  all = losses + [last]

  prove part_before(terms, all, last) == losses.sum(each => terms.part_in_layer(each.1))
  sum_same(
    losses,
    each => premium_of_loss(terms, each.1, part_before(terms, all, each)),
    each => premium_of_loss(terms, each.1, part_before(terms, losses, each)),
  )
}

proof fn next_premium(terms: Terms, lines: [Line], at: Int) {
  require is_in_order(lines), 0 <= at < lines.size

  claim premium_due(terms, losses_of(lines[..at + 1]))
    == premium_due(terms, losses_of(lines[..at])) + premium_of_loss(
      terms,
      lines[at].loss(),
      lines[..at].sum(each => terms.part_in_layer(each.loss())),
    )

  last_premium(terms, losses_of(lines[..at]), (lines[at].reference, lines[at].loss()))
}

proof fn premium_never_falls(terms: Terms, lines: [Line], done: Int) {
  require is_in_order(lines), 0 <= done <= lines.size
  decreases lines.size - done

  claim premium_due(terms, losses_of(lines[..done])) <= premium_due(terms, losses_of(lines))

  if done < lines.size {
    next_premium(terms, lines, done)
    premium_never_falls(terms, lines, done + 1)
  }
}

proof fn order_is_ignored(terms: Terms, a: [(Text, Loss)], b: [(Text, Loss)]) {
  require is_permutation(a, b)

  claim premium_due(terms, a) == premium_due(terms, b)

  prove every each in a { part_before(terms, a, each) == part_before(terms, b, each) }
}

proof fn nothing_adds_nothing(terms: Terms, losses: [(Text, Loss)], at: Int) {
  require terms.is_valid(), 0 <= at < losses.size, losses[at].1.amount == 0

  claim premium_due(terms, losses) == premium_due(terms, losses.without(at))

  rest = losses.without(at)

  prove every earlier: Int { premium_after(terms, earlier, 0, losses[at].1.date) == 0 }
  sum_same(
    rest,
    each => premium_of_loss(terms, each.1, part_before(terms, losses, each)),
    each => premium_of_loss(terms, each.1, part_before(terms, rest, each)),
  )
}
