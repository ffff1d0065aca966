// An account of losses that come in late, change or are withdrawn. After each entry, a fresh layer
// settles all of its losses again, so nothing depends on the entries that came before.

must not panic

part proofs/account

import time { Date }
import ./reinstatement { Layer, Loss, LossError, Money, Settlement, Terms, TermsError }
import ./rounding

// A loss on the account, and how it's settled.
pub data Line {
  reference: Text,
  date: Date,
  // The whole loss, before the retention is taken off.
  amount: Money,
  recovery: Money,
  reinstated: Money,
  premium: Money,
  // The cover that's left after this loss.
  cover_left: Money,
}

pub data Statement {
  // By date, and then by reference.
  lines: List<Line>,
  total_recovery: Money,
  total_reinstated: Money,
  total_premium: Money,
  cover_left: Money,
}

// How an entry changed a loss's figures: the new less the old. A negative premium is a refund.
pub data Adjustment { reference: Text, recovery: Money, reinstated: Money, premium: Money }

pub type EntryError =
  | empty_reference
  | already_reported
  | not_on_account
  | negative_amount
  | outside_period
  | total_premium_too_large

EntryError is Shown {
  fn text(self) -> Text {
    match self {
      :empty_reference => "a loss's reference can't be empty"
      :already_reported => "a loss with that reference is already on the account"
      :not_on_account => "no loss with that reference is on the account"
      :negative_amount => "{LossError.negative_amount}"
      :outside_period => "{LossError.outside_period}"
      :total_premium_too_large => "the total premium would be more than Money can hold"
    }
  }
}

// A contract's losses as they're now known, and what's owed for each.
pub type Account { pub readonly terms: Terms, pub readonly statement: Statement }
  claim @terms.is_valid()
  claim is_in_order(@statement.lines) and has_unique_references(@statement.lines)
  claim is_settled(@terms, @statement.lines)
  claim adds_up(@terms, @statement)
  claim every method { @terms == old @terms }

pub fn Account.new(terms: Terms) -> Account fails TermsError {
  claim succeeds == terms.is_valid()
  claim if succeeds { result.terms == terms and result.statement.lines.is_empty() }
  claim if fails error { terms.has_fault(error) }

  statement = Statement {
    lines: [],
    total_recovery: 0,
    total_reinstated: 0,
    total_premium: 0,
    cover_left: Layer.new(terms).cover_left(),
  }

  Account { terms, statement }
}

// Adds a loss to the account, at its place in the order.
pub fn Account.report(edit self, reference: Str, loss: Loss) -> List<Adjustment> fails EntryError {
  spec wanted = losses_of(old @statement.lines) + [(reference, loss)]

  claim if succeeds { is_permutation(losses_of(@statement.lines), wanted) }
  claim if succeeds {
    reference != "" and not has_reference(old @statement.lines, reference)
  }

  claim if fails { identical(self, old self) }
  claim if fails error {
    match error {
      :empty_reference => reference == ""
      :already_reported => has_reference(@statement.lines, reference)
      :not_on_account => false
      :negative_amount => loss.amount < 0
      :outside_period => loss.date < @terms.first_day or loss.date > @terms.last_day
      :total_premium_too_large => premium_due(@terms, wanted) > Int.max_value()
    }
  }

  claim if succeeds { explains(result, old @statement.lines, @statement.lines) }
  claim if succeeds { follows_order(result, @statement.lines) }

  if reference.is_empty() { fail :empty_reference }
  if @find(reference) is not none { fail :already_reported }
  check_loss(@terms, loss)

  var lines = copy @statement.lines
  insert_in_order(edit lines, Line {
    reference,
    date: loss.date,
    amount: loss.amount,
    recovery: 0,
    reinstated: 0,
    premium: 0,
    cover_left: 0,
  })

  proof order_is_ignored(@terms, losses_of(lines), wanted)
  @restate(lines)
}

// Replaces a loss's date and whole amount. An amount of zero leaves it on the account.
pub fn Account.revise(edit self, reference: Str, loss: Loss) -> List<Adjustment> fails EntryError {
  spec wanted = losses_but(old @statement.lines, reference) + [(reference, loss)]

  claim if succeeds { is_permutation(losses_of(@statement.lines), wanted) }
  claim if succeeds { has_reference(old @statement.lines, reference) }
  claim if fails { identical(self, old self) }
  claim if fails error {
    match error {
      :empty_reference | :already_reported => false
      :not_on_account => not has_reference(@statement.lines, reference)
      :negative_amount => loss.amount < 0
      :outside_period => loss.date < @terms.first_day or loss.date > @terms.last_day
      :total_premium_too_large => premium_due(@terms, wanted) > Int.max_value()
    }
  }

  claim if succeeds { explains(result, old @statement.lines, @statement.lines) }
  claim if succeeds { follows_order(result, @statement.lines) }

  at = @find(reference) else fail :not_on_account
  check_loss(@terms, loss)

  var lines = copy @statement.lines
  proof only_one_goes(lines, at)
  line = lines.remove(at)
  insert_in_order(edit lines, Line { ..line, date: loss.date, amount: loss.amount })
  proof order_is_ignored(@terms, losses_of(lines), wanted)
  @restate(lines)
}

// Takes a loss off the account, so that its reference can be reported afresh.
pub fn Account.withdraw(edit self, reference: Str) -> List<Adjustment> fails EntryError {
  spec wanted = losses_but(old @statement.lines, reference)

  claim if succeeds { losses_of(@statement.lines) == wanted }
  claim if succeeds { has_reference(old @statement.lines, reference) }
  claim if fails { identical(self, old self) }
  claim if fails error {
    match error {
      :empty_reference | :already_reported | :negative_amount | :outside_period => false
      :not_on_account => not has_reference(@statement.lines, reference)
      :total_premium_too_large => premium_due(@terms, wanted) > Int.max_value()
    }
  }

  claim if succeeds { explains(result, old @statement.lines, @statement.lines) }
  claim if succeeds { follows_order(result, old @statement.lines) }

  at = @find(reference) else fail :not_on_account

  // A loss of nothing affects no other, and its adjustment comes where it stood.
  var lines = copy @statement.lines
  proof only_one_goes(lines, at)
  lines[at].amount = 0
  prove losses_of(lines).without(at) == wanted
  proof nothing_adds_nothing(@terms, losses_of(lines), at)
  adjustments = @restate(lines)
  proof nothing_costs_nothing(
    @terms,
    @terms.total_cover() - cover_before(@terms, @statement.lines, at),
    @statement.lines[at].premium,
    @statement.lines[at].date,
  )

  // Its line adds nothing to the totals, and leaves the cover as it found it.
  prove @statement.lines[at].recovery == 0
    and @statement.lines[at].reinstated == 0
    and @statement.lines[at].cover_left.units == cover_before(@terms, @statement.lines, at)
  @statement.lines.remove(at)
  adjustments
}

// Makes these the account's losses. Each line comes with the figures that it had before the entry.
fn Account.restate(edit self, lines: [Line]) -> List<Adjustment> fails EntryError {
  proved require is_in_order(lines), has_unique_references(lines)
  proved require every line in lines {
    accepts(@terms, line.loss()) and has_no_negative_figure(line)
  }

  claim if fails error {
    error == :total_premium_too_large and identical(self, old self)
  }

  claim if fails { premium_due(@terms, losses_of(lines)) > Int.max_value() }
  claim if succeeds { has_same_losses(@statement.lines, lines) }
  claim if succeeds { losses_of(@statement.lines) == losses_of(lines) }
  claim if succeeds { explains(result, lines, @statement.lines) }
  claim if succeeds { follows_order(result, @statement.lines) }

  @statement = statement_of(@terms, lines)
  adjustments_between(lines, @statement.lines)
}

fn Account.find(self, reference: Str) -> Int? {
  claim (result is none) == not has_reference(@statement.lines, reference)
  claim if result is some(at) {
    0 <= at < @statement.lines.size and @statement.lines[at].reference == reference
  }

  @statement.lines.find_where(line => line.reference == reference)
}

fn check_loss(terms: Terms, loss: Loss) fails EntryError {
  if loss.amount < 0 { fail :negative_amount }
  if not (terms.first_day <= loss.date <= terms.last_day) { fail :outside_period }
}

// Text compares by its UTF-8 bytes, which is the order of its Unicode characters.
fn Line.is_before(self, other: Line) -> Bool {
  @date < other.date or (@date == other.date and @reference < other.reference)
}

fn insert_in_order(edit lines: List<Line>, take line: Line) {
  proved require is_in_order(lines), has_unique_references(lines)
  proved require line.reference != "", not has_reference(lines, line.reference)

  claim is_in_order(lines) and has_unique_references(lines)
  claim is_permutation(lines, old lines + [line])
  claim is_permutation(losses_of(lines), losses_of(old lines) + [(line.reference, line.loss())])

  at = lines.find_where(other => line.is_before(other)) else lines.size
  lines.insert(at, line)
}

// Settles the lines' losses on a fresh layer, in the order given.
fn statement_of(terms: Terms, lines: [Line]) -> Statement fails EntryError {
  proved require terms.is_valid(), is_in_order(lines)
  proved require every line in lines { accepts(terms, line.loss()) }

  claim if fails error { error == :total_premium_too_large }
  claim if fails { premium_due(terms, losses_of(lines)) > Int.max_value() }
  claim if succeeds {
    result.total_premium.units == premium_due(terms, losses_of(lines))
  }

  claim if succeeds { has_same_losses(result.lines, lines) }
  claim if succeeds { is_settled(terms, result.lines) and adds_up(terms, result) }

  var layer = Layer.new(terms) catch _ { never }
  var settled = List<Line>(), total_reinstated: Money = 0, total_premium: Money = 0
  for done, line in lines {
    // The lines so far make a right statement of their own.
    invariant has_same_losses(settled, lines[..done]) and is_settled(terms, settled)
    invariant layer.terms == terms
    invariant layer.recovered.units == terms.total_cover() - cover_before(terms, settled, done)
    invariant layer.recovered.units == settled.sum(each => each.recovery.units)
    invariant total_reinstated.units == settled.sum(each => each.reinstated.units)
    invariant total_premium.units == settled.sum(each => each.premium.units)

    // The premium so far is what's due, and later losses only add to it, so it's safe to stop
    // early.
    invariant layer.recovered.units
      == min(lines[..done].sum(each => terms.part_in_layer(each.loss())), terms.total_cover())
    invariant total_premium.units == premium_due(terms, losses_of(lines[..done]))

    spec earlier = layer.recovered.units
    paid = layer.settle(Loss { date: line.date, amount: line.amount }) catch _ { never }
    Settlement { recovery, reinstated, premium, cover_left } = paid
    proof one_price(terms, earlier, premium, reinstated, line.date)
    proof next_premium(terms, lines, done)
    proof premium_never_falls(terms, lines, done + 1)
    total_reinstated += reinstated
    total_premium = total_premium.checked_add(premium) else fail :total_premium_too_large
    settled.push(Line { ..line, recovery, reinstated, premium, cover_left })
  }

  Statement {
    lines: settled,
    total_recovery: layer.recovered,
    total_reinstated,
    total_premium,
    cover_left: layer.cover_left(),
  }
}

// Both lists have the same losses in the same order. The premiums have already been rounded, so
// their differences add up without drifting.
fn adjustments_between(before: [Line], after: [Line]) -> List<Adjustment> {
  proved require has_same_losses(after, before), has_unique_references(after)
  proved require every line in before { has_no_negative_figure(line) }
  proved require every line in after { has_no_negative_figure(line) }

  claim explains(result, before, after)
  claim follows_order(result, after)

  var adjustments = List<Adjustment>()
  for at, line in after {
    invariant explains(adjustments, before[..at], after[..at])
    invariant follows_order(adjustments, after[..at])

    recovery = line.recovery - before[at].recovery
    reinstated = line.reinstated - before[at].reinstated
    premium = line.premium - before[at].premium
    if recovery != 0 or reinstated != 0 or premium != 0 {
      adjustments.push(Adjustment { reference: line.reference, recovery, reinstated, premium })
    }
  }

  adjustments
}

// The claims are written in terms of these definitions. Amounts are in micro-cents.

pub spec fn Line.loss(self) -> Loss { Loss { date: @date, amount: @amount } }

pub spec fn accepts(terms: Terms, loss: Loss) -> Bool {
  loss.amount >= 0 and terms.first_day <= loss.date <= terms.last_day
}

pub spec fn losses_of(lines: [Line]) -> [(Text, Loss)] {
  lines.map(line => (line.reference, line.loss()))
}

pub spec fn losses_but(lines: [Line], reference: Str) -> [(Text, Loss)] {
  losses_of(lines.filter(line => line.reference != reference))
}

pub spec fn has_reference(lines: [Line], reference: Str) -> Bool {
  any line in lines { line.reference == reference }
}

// No reference is empty, and no two are the same.
pub spec fn has_unique_references(lines: [Line]) -> Bool {
  every j in 0..lines.size {
    lines[j].reference != "" and every i in 0..j { lines[i].reference != lines[j].reference }
  }
}

pub spec fn comes_before(a: (Text, Loss), b: (Text, Loss)) -> Bool {
  if a.1.date == b.1.date { a.0 < b.0 } else { a.1.date < b.1.date }
}

pub spec fn is_in_order(lines: [Line]) -> Bool {
  every j in 0..lines.size {
    every i in 0..j {
      comes_before((lines[i].reference, lines[i].loss()), (lines[j].reference, lines[j].loss()))
    }
  }
}

pub spec fn has_same_losses(a: [Line], b: [Line]) -> Bool {
  a.size == b.size and every at in 0..a.size {
    a[at].reference == b[at].reference and a[at].date == b[at].date and a[at].amount == b[at].amount
  }
}

pub spec fn has_no_negative_figure(line: Line) -> Bool {
  line.recovery >= 0 and line.reinstated >= 0 and line.premium >= 0
}

pub spec fn cover_before(terms: Terms, lines: [Line], at: Int) -> Int {
  require 0 <= at <= lines.size

  if at == 0 { terms.total_cover() } else { lines[at - 1].cover_left.units }
}

// Whether each line is settled by a layer's rules, from the cover that the one before it left.
pub spec fn is_settled(terms: Terms, lines: [Line]) -> Bool {
  every at in 0..lines.size { settles(terms, lines[at], cover_before(terms, lines, at)) }
}

pub spec fn settles(terms: Terms, line: Line, unused: Int) -> Bool {
  accepts(terms, line.loss())
    and has_no_negative_figure(line)
    and line.recovery.units == min(terms.part_in_layer(line.loss()), unused)
    and line.reinstated.units == min(line.recovery.units, max(unused - terms.limit.units, 0))
    and line.cover_left.units == unused - line.recovery.units
    and is_priced(terms, terms.total_cover() - unused, line.premium, line.reinstated, line.date)
}

pub spec fn is_priced(
  terms: Terms,
  earlier: Int,
  premium: Money,
  reinstated: Money,
  date: Date,
) -> Bool {
  opaque
  terms.is_premium_after(earlier, premium, reinstated, date)
}

pub spec fn adds_up(terms: Terms, statement: Statement) -> Bool {
  lines = statement.lines
  statement.total_recovery.units == lines.sum(line => line.recovery.units)
    and statement.total_reinstated.units == lines.sum(line => line.reinstated.units)
    and statement.total_premium.units == lines.sum(line => line.premium.units)
    and statement.cover_left.units == cover_before(terms, lines, lines.size)
    and statement.cover_left.units == terms.total_cover() - statement.total_recovery.units
}

// The total premium for some losses, given in any order. It can be more than Money holds.
pub spec fn premium_due(terms: Terms, losses: [(Text, Loss)]) -> Int {
  opaque
  losses.sum(each => premium_after(terms, each.1, part_before(terms, losses, each)))
}

// The parts in the layer of all the losses that come before this one.
pub spec fn part_before(terms: Terms, losses: [(Text, Loss)], this: (Text, Loss)) -> Int {
  losses.sum(each => if comes_before(each, this) { terms.part_in_layer(each.1) } else { 0 })
}

// The premium for a loss, when the parts in the layer of those before it add up to `earlier`.
pub spec fn premium_after(terms: Terms, loss: Loss, earlier: Int) -> Int {
  reinstatable = max(terms.total_cover() - terms.limit.units - earlier, 0)
  price_of(
    terms,
    min(earlier, terms.total_cover()),
    min(terms.part_in_layer(loss), reinstatable),
    loss.date,
  )
}

pub spec fn price_of(terms: Terms, earlier: Int, reinstated: Int, date: Date) -> Int {
  opaque

  claim result >= 0

  rounded(
    (terms.rate.units * terms.limit.units) * terms.priced(earlier, reinstated)
      * terms.days_from(date),
    1_000_000_000_000 * 100 * terms.limit.units * terms.days_from(terms.first_day),
  )
}

pub spec fn rounded(numerator: Int, denominator: Int) -> Int {
  if numerator <= 0 or denominator <= 0 { return 0 }
  below = numerator / denominator
  if rounding.is_half_even(below, numerator, denominator) { below } else { below + 1 }
}

pub spec type Figure = recovery | reinstated | premium

pub spec fn pick(figure: Figure, recovery: Money, reinstated: Money, premium: Money) -> Int {
  match figure {
    :recovery => recovery.units
    :reinstated => reinstated.units
    :premium => premium.units
  }
}

// A reference's figure on a statement, or zero if it isn't there.
pub spec fn listed(lines: [Line], reference: Str, figure: Figure) -> Int {
  lines.sum(line => {
    if line.reference == reference {
      pick(figure, line.recovery, line.reinstated, line.premium)
    } else {
      0
    }
  })
}

// What the adjustments for a reference add up to.
pub spec fn adjusted(adjustments: [Adjustment], reference: Str, figure: Figure) -> Int {
  adjustments.sum(each => {
    if each.reference == reference {
      pick(figure, each.recovery, each.reinstated, each.premium)
    } else {
      0
    }
  })
}

// Whether the adjustments account for every change in every loss's figures, and none is empty.
pub spec fn explains(adjustments: [Adjustment], before: [Line], after: [Line]) -> Bool {
  adjustments.all(each => each.recovery != 0 or each.reinstated != 0 or each.premium != 0)
    and every reference: Text {
      every figure: Figure {
        adjusted(adjustments, reference, figure)
          == listed(after, reference, figure) - listed(before, reference, figure)
      }
    }
}

// Whether the adjustments are for some of these lines, once each and in their order.
pub spec fn follows_order(adjustments: [Adjustment], lines: [Line]) -> Bool {
  adjustments.all(each => has_reference(lines, each.reference)) and every i, first in adjustments {
    every j, second in adjustments {
      if i < j { is_listed_before(lines, first.reference, second.reference) }
    }
  }
}

pub spec fn is_listed_before(lines: [Line], first: Str, second: Str) -> Bool {
  every i, a in lines {
    every j, b in lines {
      if a.reference == first and b.reference == second { i < j }
    }
  }
}
