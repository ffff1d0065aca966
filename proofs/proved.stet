// The lemmas that the proofs in laws/ use.

part of proved

// Cover that's drawn only from free reinstatements counts for nothing.
proof fn free_adds_nothing(terms: Terms, before: Int, amount: Int) {
  require terms.is_valid(), before >= 0, 0 <= amount <= terms.limit.units
  require amount == 0 or before + amount <= terms.limit.units * terms.reinstatements

  claim if draws_only_on_free(terms, before, amount) { terms.priced(before, amount) == 0 }

  // Only the reinstatements of the first micro-cent and the last have a part of the amount.
  terms.spans_two(before, amount)
  limit = terms.limit.units
  if before % limit + amount > limit { prove (before + amount - 1) / limit == before / limit + 1 }
}

// The auditor's running bill moves by the package's sum over the reinstatements.
proof fn bill_moves(terms: Terms, before: Int, amount: Int) {
  require terms.is_valid(), terms.prices.size > 0, before >= 0, 0 <= amount <= terms.limit.units
  require amount == 0 or before + amount <= terms.limit.units * terms.reinstatements

  claim running_bill(terms, before + amount) - running_bill(terms, before)
    == terms.priced(before, amount)

  terms.spans_two(before, amount)
  limit = terms.limit.units
  number = before / limit
  if before % limit + amount >= limit {
    prove (before + amount) / limit == number + 1
    prove (before + amount) % limit == before % limit + amount - limit
  }
}

// The package's rounding of the full formula is the auditor's rounding of the short one.
proof fn limit_cancels(
  premium: Int,
  rate: Int,
  limit: Int,
  amount: Int,
  days_left: Int,
  days: Int,
) {
  require limit > 0
  require rounding.is_half_even(
    premium,
    (rate * limit) * amount * days_left,
    1_000_000_000_000 * limit * days,
  )

  claim is_within_half(premium, rate * amount * days_left, days)
}

// Line by line, the same losses use the same cover at any prices.
proof fn same_cover(terms: Terms, other: Terms, a: [Line], b: [Line], count: Int) {
  require differ_only_in_prices(terms, other), account.has_same_losses(a, b), 0 <= count <= a.size
  require account.is_settled(terms, a), account.is_settled(other, b)
  decreases count

  claim every at in 0..count { b[at] == Line { ..a[at], premium: b[at].premium } }

  if count > 0 { same_cover(terms, other, a, b, count - 1) }
}

// Line by line, the same losses on the same terms have the same figures.
proof fn same_figures(terms: Terms, a: [Line], b: [Line], count: Int) {
  require terms.is_valid(), account.has_same_losses(a, b), 0 <= count <= a.size
  require account.is_settled(terms, a), account.is_settled(terms, b)
  decreases count

  claim every at in 0..count { a[at] == b[at] }

  if count > 0 {
    at = count - 1
    same_figures(terms, a, b, at)
    earlier = terms.total_cover() - account.cover_before(terms, a, at)
    account.only_one_premium(terms, earlier, a[at].premium, a[at].reinstated, a[at].date)
    account.only_one_premium(terms, earlier, b[at].premium, b[at].reinstated, b[at].date)
  }
}

// A reference's figures on a statement are those of its one line.
proof fn listed_once(lines: [Line], at: Int) {
  require account.has_unique_references(lines), 0 <= at < lines.size

  claim account.listed(lines, lines[at].reference, :recovery) == lines[at].recovery.units
  claim account.listed(lines, lines[at].reference, :reinstated) == lines[at].reinstated.units
  claim account.listed(lines, lines[at].reference, :premium) == lines[at].premium.units
}

// All the cover that's been used was reinstated, apart from the last limit's worth.
proof fn reinstated_so_far(terms: Terms, lines: [Line], count: Int) {
  require terms.is_valid(), account.is_settled(terms, lines), 0 <= count <= lines.size
  decreases count

  claim account.cover_before(terms, lines, count) >= 0
  claim lines[..count].sum(line => line.reinstated.units)
    == terms.total_cover() - max(account.cover_before(terms, lines, count), terms.limit.units)

  if count > 0 { reinstated_so_far(terms, lines, count - 1) }
}
