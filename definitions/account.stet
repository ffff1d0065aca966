// The definitions that an account's claims are written in. Amounts are in micro-cents. Callers' own
// claims can use `Line.loss`.

part of account

pub spec fn Line.loss(self) -> Loss { Loss { date: @date, amount: @amount } }

pub spec fn accepts(terms: Terms, loss: Loss) -> Bool {
  loss.amount >= 0 and terms.first_day <= loss.date <= terms.last_day
}

pub spec fn losses_of(lines: [Line]) -> [(Text, Loss)] {
  lines.map(line => (line.reference, line.loss()))
}

pub spec fn losses_but(lines: [Line], reference: Str) -> [(Text, Loss)] {
  losses_of(lines.filter(line => line.reference != reference))
}

pub spec fn has_reference(lines: [Line], reference: Str) -> Bool {
  any line in lines { line.reference == reference }
}

// No reference is empty, and no two are the same.
pub spec fn has_unique_references(lines: [Line]) -> Bool {
  every j in 0..lines.size {
    lines[j].reference != "" and every i in 0..j { lines[i].reference != lines[j].reference }
  }
}

pub spec fn comes_before(a: (Text, Loss), b: (Text, Loss)) -> Bool {
  if a.1.date == b.1.date { a.0 < b.0 } else { a.1.date < b.1.date }
}

pub spec fn is_in_order(lines: [Line]) -> Bool {
  every j in 0..lines.size {
    every i in 0..j {
      comes_before((lines[i].reference, lines[i].loss()), (lines[j].reference, lines[j].loss()))
    }
  }
}

// Whether a statement could list these losses: they're in order, and each has its own reference.
// It's opaque because it would otherwise slow down a caller's proofs about an entry.
spec fn can_be_listed(losses: [(Text, Loss)]) -> Bool {
  opaque
  every j in 0..losses.size {
    losses[j].0 != "" and every i in 0..j {
      losses[i].0 != losses[j].0 and comes_before(losses[i], losses[j])
    }
  }
}

// Whether the change is all that happened to the order of these losses.
spec fn describes(change: Change, before: [(Text, Loss)], after: [(Text, Loss)]) -> Bool {
  match change {
    :added(at) => 0 <= at < after.size and after.without(at) == before
    :moved(from, to) => 0 <= from < before.size
      and 0 <= to < after.size
      and after[to].0 == before[from].0
      and after.without(to) == before.without(from)
    :removed(at) => 0 <= at < before.size and before.without(at) == after
  }
}

// The lines whose order the adjustments follow.
spec fn order_of(change: Change, before: [Line], after: [Line]) -> [Line] {
  if change is :removed(_) { before } else { after }
}

pub spec fn has_same_losses(a: [Line], b: [Line]) -> Bool {
  a.size == b.size and every at in 0..a.size {
    a[at].reference == b[at].reference and a[at].date == b[at].date and a[at].amount == b[at].amount
  }
}

pub spec fn has_no_negative_figure(line: Line) -> Bool {
  line.recovery >= 0 and line.reinstated >= 0 and line.premium >= 0
}

pub spec fn cover_before(terms: Terms, lines: [Line], at: Int) -> Int {
  require 0 <= at <= lines.size

  if at == 0 { terms.total_cover() } else { lines[at - 1].cover_left.units }
}

// Whether each line is settled by a layer's rules, from the cover that the one before it left.
pub spec fn is_settled(terms: Terms, lines: [Line]) -> Bool {
  every at in 0..lines.size { settles(terms, lines[at], cover_before(terms, lines, at)) }
}

pub spec fn settles(terms: Terms, line: Line, unused: Int) -> Bool {
  accepts(terms, line.loss())
    and has_no_negative_figure(line)
    and line.recovery.units == min(terms.part_in_layer(line.loss()), unused)
    and line.reinstated.units == min(line.recovery.units, max(unused - terms.limit.units, 0))
    and line.cover_left.units == unused - line.recovery.units
    and terms.is_premium_after(
      terms.total_cover() - unused,
      line.premium,
      line.reinstated,
      line.date,
    )
}

pub spec fn adds_up(terms: Terms, statement: Statement) -> Bool {
  lines = statement.lines
  statement.total_recovery.units == lines.sum(line => line.recovery.units)
    and statement.total_reinstated.units == lines.sum(line => line.reinstated.units)
    and statement.total_premium.units == lines.sum(line => line.premium.units)
    and statement.cover_left.units == cover_before(terms, lines, lines.size)
    and statement.cover_left.units == terms.total_cover() - statement.total_recovery.units
}

// The total premium for some losses, given in any order. It can be more than Money holds.
pub spec fn premium_due(terms: Terms, losses: [(Text, Loss)]) -> Int {
  opaque
  losses.sum(each => premium_of_loss(terms, each.1, part_before(terms, losses, each)))
}

// The parts in the layer of all the losses that come before this one.
pub spec fn part_before(terms: Terms, losses: [(Text, Loss)], this: (Text, Loss)) -> Int {
  losses.sum(each => if comes_before(each, this) { terms.part_in_layer(each.1) } else { 0 })
}

// The premium for a loss, when the parts in the layer of those before it add up to `earlier`.
pub spec fn premium_of_loss(terms: Terms, loss: Loss, earlier: Int) -> Int {
  reinstatable = max(terms.total_cover() - terms.limit.units - earlier, 0)
  premium_after(
    terms,
    min(earlier, terms.total_cover()),
    min(terms.part_in_layer(loss), reinstatable),
    loss.date,
  )
}

// The one premium that `Terms.is_premium_after` accepts.
pub spec fn premium_after(terms: Terms, earlier: Int, reinstated: Int, date: Date) -> Int {
  opaque

  claim result >= 0

  rounded(
    (terms.rate.units * terms.limit.units) * terms.priced(earlier, reinstated)
      * terms.days_from(date),
    1_000_000_000_000 * 100 * terms.limit.units * terms.days_from(terms.first_day),
  )
}

pub spec fn rounded(numerator: Int, denominator: Int) -> Int {
  if numerator <= 0 or denominator <= 0 { return 0 }
  below = numerator / denominator
  if rounding.is_half_even(below, numerator, denominator) { below } else { below + 1 }
}

pub spec type Figure = recovery | reinstated | premium

pub spec fn pick(figure: Figure, recovery: Money, reinstated: Money, premium: Money) -> Int {
  match figure {
    :recovery => recovery.units
    :reinstated => reinstated.units
    :premium => premium.units
  }
}

// A reference's figure on a statement, or zero if it isn't there.
pub spec fn listed(lines: [Line], reference: Str, figure: Figure) -> Int {
  lines.sum(line => {
    if line.reference == reference {
      pick(figure, line.recovery, line.reinstated, line.premium)
    } else {
      0
    }
  })
}

// What the adjustments for a reference add up to.
pub spec fn adjusted(adjustments: [Adjustment], reference: Str, figure: Figure) -> Int {
  adjustments.sum(each => {
    if each.reference == reference {
      pick(figure, each.recovery, each.reinstated, each.premium)
    } else {
      0
    }
  })
}

// Whether the adjustments account for every change in every loss's figures, and none is empty.
pub spec fn explains(adjustments: [Adjustment], before: [Line], after: [Line]) -> Bool {
  adjustments.all(each => each.recovery != 0 or each.reinstated != 0 or each.premium != 0)
    and every reference: Text {
      every figure: Figure {
        adjusted(adjustments, reference, figure)
          == listed(after, reference, figure) - listed(before, reference, figure)
      }
    }
}

// The same, for just the references in `done`.
spec fn explains_some(
  adjustments: [Adjustment],
  before: [Line],
  after: [Line],
  done: [Line],
) -> Bool {
  adjustments.all(each => each.recovery != 0 or each.reinstated != 0 or each.premium != 0)
    and every reference: Text {
      every figure: Figure {
        difference = listed(after, reference, figure) - listed(before, reference, figure)
        adjusted(adjustments, reference, figure)
          == if has_reference(done, reference) { difference } else { 0 }
      }
    }
}

// Whether these are the figures that `lines` has for each of the references in `order`.
spec fn are_figures_of(figures: [Figures], order: [Line], lines: [Line]) -> Bool {
  figures.size == order.size and every at, each in figures {
    each.recovery >= 0 and each.reinstated >= 0 and each.premium >= 0 and every figure: Figure {
      pick(figure, each.recovery, each.reinstated, each.premium)
        == listed(lines, order[at].reference, figure)
    }
  }
}

// Whether the adjustments are for some of these lines, once each and in their order.
pub spec fn follows_order(adjustments: [Adjustment], lines: [Line]) -> Bool {
  adjustments.all(each => has_reference(lines, each.reference)) and every i, first in adjustments {
    every j, second in adjustments {
      if i < j { is_listed_before(lines, first.reference, second.reference) }
    }
  }
}

pub spec fn is_listed_before(lines: [Line], first: Str, second: Str) -> Bool {
  every i, a in lines {
    every j, b in lines {
      if a.reference == first and b.reference == second { i < j }
    }
  }
}
