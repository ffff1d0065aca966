// An account of losses that come in late, change or are withdrawn. After each entry, a fresh layer
// settles all of its losses again, so nothing depends on the entries that came before.

must not panic

part definitions/account, proofs/account

import time { Date }
import ./reinstatement { Layer, Loss, LossError, Money, Settlement, Terms, TermsError }
import ./rounding

// A loss on the account, and how it's settled.
pub data Line {
  reference: Text,
  date: Date,
  // The whole loss, before the retention is taken off.
  amount: Money,
  recovery: Money,
  reinstated: Money,
  premium: Money,
  // The cover that's left after this loss.
  cover_left: Money,
}

pub data Statement {
  // By date, and then by reference.
  lines: List<Line>,
  total_recovery: Money,
  total_reinstated: Money,
  total_premium: Money,
  cover_left: Money,
}

// How an entry changed a loss's figures: the new less the old. A negative premium is a refund.
pub data Adjustment { reference: Text, recovery: Money, reinstated: Money, premium: Money }

pub type EntryError =
  | empty_reference
  | already_reported
  | not_on_account
  | negative_amount
  | outside_period
  | total_premium_too_large

EntryError is Shown {
  fn text(self) -> Text {
    match self {
      :empty_reference => "a loss's reference can't be empty"
      :already_reported => "a loss with that reference is already on the account"
      :not_on_account => "no loss with that reference is on the account"
      :negative_amount => "{LossError.negative_amount}"
      :outside_period => "{LossError.outside_period}"
      :total_premium_too_large => "the total premium would be more than Money can hold"
    }
  }
}

// A contract's losses as they're now known, and what's owed for each.
pub type Account { pub readonly terms: Terms, pub readonly statement: Statement }
  claim @terms.is_valid()
  claim is_in_order(@statement.lines) and has_unique_references(@statement.lines)
  claim is_settled(@terms, @statement.lines)
  claim adds_up(@terms, @statement)
  claim every method { @terms == old @terms }

pub fn Account.new(terms: Terms) -> Account fails TermsError {
  claim succeeds == terms.is_valid()
  claim if succeeds { result.terms == terms and result.statement.lines.is_empty() }
  claim if fails error { terms.has_fault(error) }

  statement = Statement {
    lines: [],
    total_recovery: 0,
    total_reinstated: 0,
    total_premium: 0,
    cover_left: Layer.new(terms).cover_left(),
  }

  Account { terms, statement }
}

// Adds a loss to the account, at its place in the order.
pub fn Account.report(edit self, reference: Str, loss: Loss) -> List<Adjustment> fails EntryError {
  spec wanted = losses_of(old @statement.lines) + [(reference, loss)]

  claim if succeeds { is_permutation(losses_of(@statement.lines), wanted) }
  claim if succeeds {
    reference != "" and not has_reference(old @statement.lines, reference)
  }

  claim if fails { identical(self, old self) }
  claim if fails error {
    match error {
      :empty_reference => reference == ""
      :already_reported => has_reference(@statement.lines, reference)
      :not_on_account => false
      :negative_amount => loss.amount < 0
      :outside_period => loss.date < @terms.first_day or loss.date > @terms.last_day
      :total_premium_too_large => premium_due(@terms, wanted) > Int.max_value()
    }
  }

  claim if succeeds { explains(result, old @statement.lines, @statement.lines) }
  claim if succeeds { follows_order(result, @statement.lines) }

  if reference.is_empty() { fail :empty_reference }
  if @find(reference) is not none { fail :already_reported }
  check_entered(@terms, loss)

  var lines = copy @statement.lines
  insert_in_order(edit lines, Line {
    reference,
    date: loss.date,
    amount: loss.amount,
    recovery: 0,
    reinstated: 0,
    premium: 0,
    cover_left: 0,
  })

  proof order_is_ignored(@terms, losses_of(lines), wanted)
  @restate(lines)
}

// Replaces a loss's date and whole amount. An amount of zero leaves it on the account.
pub fn Account.revise(edit self, reference: Str, loss: Loss) -> List<Adjustment> fails EntryError {
  spec wanted = losses_but(old @statement.lines, reference) + [(reference, loss)]

  claim if succeeds { is_permutation(losses_of(@statement.lines), wanted) }
  claim if succeeds { has_reference(old @statement.lines, reference) }
  claim if fails { identical(self, old self) }
  claim if fails error {
    match error {
      :empty_reference | :already_reported => false
      :not_on_account => not has_reference(@statement.lines, reference)
      :negative_amount => loss.amount < 0
      :outside_period => loss.date < @terms.first_day or loss.date > @terms.last_day
      :total_premium_too_large => premium_due(@terms, wanted) > Int.max_value()
    }
  }

  claim if succeeds { explains(result, old @statement.lines, @statement.lines) }
  claim if succeeds { follows_order(result, @statement.lines) }

  at = @find(reference) else fail :not_on_account
  check_entered(@terms, loss)

  var lines = copy @statement.lines
  proof only_one_goes(lines, at)
  line = lines.remove(at)
  insert_in_order(edit lines, Line { ..line, date: loss.date, amount: loss.amount })
  proof order_is_ignored(@terms, losses_of(lines), wanted)
  @restate(lines)
}

// Takes a loss off the account, so that its reference can be reported afresh.
pub fn Account.withdraw(edit self, reference: Str) -> List<Adjustment> fails EntryError {
  spec wanted = losses_but(old @statement.lines, reference)

  claim if succeeds { losses_of(@statement.lines) == wanted }
  claim if succeeds { has_reference(old @statement.lines, reference) }
  claim if fails { identical(self, old self) }
  claim if fails error {
    match error {
      :empty_reference | :already_reported | :negative_amount | :outside_period => false
      :not_on_account => not has_reference(@statement.lines, reference)
      :total_premium_too_large => premium_due(@terms, wanted) > Int.max_value()
    }
  }

  claim if succeeds { explains(result, old @statement.lines, @statement.lines) }
  claim if succeeds { follows_order(result, old @statement.lines) }

  at = @find(reference) else fail :not_on_account

  // A loss of nothing affects no other, and its adjustment comes where it stood.
  var lines = copy @statement.lines
  proof only_one_goes(lines, at)
  lines[at].amount = 0
  prove losses_of(lines).without(at) == wanted
  proof nothing_adds_nothing(@terms, losses_of(lines), at)
  adjustments = @restate(lines)
  proof nothing_costs_nothing(
    @terms,
    @terms.total_cover() - cover_before(@terms, @statement.lines, at),
    @statement.lines[at].premium,
    @statement.lines[at].date,
  )

  // Its line adds nothing to the totals, and leaves the cover as it found it.
  prove @statement.lines[at].recovery == 0
    and @statement.lines[at].reinstated == 0
    and @statement.lines[at].cover_left.units == cover_before(@terms, @statement.lines, at)
  @statement.lines.remove(at)
  adjustments
}

// Makes these the account's losses. Each line comes with the figures that it had before the entry.
fn Account.restate(edit self, lines: [Line]) -> List<Adjustment> fails EntryError {
  proved require is_in_order(lines), has_unique_references(lines)
  proved require every line in lines {
    accepts(@terms, line.loss()) and has_no_negative_figure(line)
  }

  claim if fails error {
    error == :total_premium_too_large and identical(self, old self)
  }

  claim if fails { premium_due(@terms, losses_of(lines)) > Int.max_value() }
  claim if succeeds { has_same_losses(@statement.lines, lines) }
  claim if succeeds { losses_of(@statement.lines) == losses_of(lines) }
  claim if succeeds { explains(result, lines, @statement.lines) }
  claim if succeeds { follows_order(result, @statement.lines) }

  @statement = statement_of(@terms, lines)
  adjustments_between(lines, @statement.lines)
}

fn Account.find(self, reference: Str) -> Int? {
  claim (result is none) == not has_reference(@statement.lines, reference)
  claim if result is some(at) {
    0 <= at < @statement.lines.size and @statement.lines[at].reference == reference
  }

  @statement.lines.find_where(line => line.reference == reference)
}

// Refuses what a layer would, as an EntryError. Settling the loss would find the same faults, but
// only if the total premium hadn't already grown too large.
fn check_entered(terms: Terms, loss: Loss) fails EntryError {
  terms.check_loss(loss) catch e {
    fail match e {
      :negative_amount => EntryError.negative_amount
      :outside_period => EntryError.outside_period
    }
  }
}

// Text compares by its UTF-8 bytes, which is the order of its Unicode characters.
fn Line.is_before(self, other: Line) -> Bool {
  @date < other.date or (@date == other.date and @reference < other.reference)
}

fn insert_in_order(edit lines: List<Line>, take line: Line) {
  proved require is_in_order(lines), has_unique_references(lines)
  proved require line.reference != "", not has_reference(lines, line.reference)

  claim is_in_order(lines) and has_unique_references(lines)
  claim is_permutation(lines, old lines + [line])
  claim is_permutation(losses_of(lines), losses_of(old lines) + [(line.reference, line.loss())])

  at = lines.find_where(other => line.is_before(other)) else lines.size
  lines.insert(at, line)
}

// Settles the lines' losses on a fresh layer, in the order given.
fn statement_of(terms: Terms, lines: [Line]) -> Statement fails EntryError {
  proved require terms.is_valid(), is_in_order(lines)
  proved require every line in lines { accepts(terms, line.loss()) }

  claim if fails error { error == :total_premium_too_large }
  claim if fails { premium_due(terms, losses_of(lines)) > Int.max_value() }
  claim if succeeds {
    result.total_premium.units == premium_due(terms, losses_of(lines))
  }

  claim if succeeds { has_same_losses(result.lines, lines) }
  claim if succeeds { is_settled(terms, result.lines) and adds_up(terms, result) }

  var layer = Layer.new(terms) catch _ { never }
  var settled = List<Line>(), total_reinstated: Money = 0, total_premium: Money = 0
  for done, line in lines {
    // The lines so far make a right statement of their own.
    invariant has_same_losses(settled, lines[..done]) and is_settled(terms, settled)
    invariant layer.terms == terms
    invariant layer.recovered.units == terms.total_cover() - cover_before(terms, settled, done)
    invariant layer.recovered.units == settled.sum(each => each.recovery.units)
    invariant total_reinstated.units == settled.sum(each => each.reinstated.units)
    invariant total_premium.units == settled.sum(each => each.premium.units)

    // The premium so far is what's due, and later losses only add to it, so it's safe to stop
    // early.
    invariant layer.recovered.units
      == min(lines[..done].sum(each => terms.part_in_layer(each.loss())), terms.total_cover())
    invariant total_premium.units == premium_due(terms, losses_of(lines[..done]))

    spec earlier = layer.recovered.units
    paid = layer.settle(Loss { date: line.date, amount: line.amount }) catch _ { never }
    Settlement { recovery, reinstated, premium, cover_left } = paid
    proof only_one_premium(terms, earlier, premium, reinstated, line.date)
    proof next_premium(terms, lines, done)
    proof premium_never_falls(terms, lines, done + 1)
    total_reinstated += reinstated
    total_premium = total_premium.checked_add(premium) else fail :total_premium_too_large
    settled.push(Line { ..line, recovery, reinstated, premium, cover_left })
  }

  Statement {
    lines: settled,
    total_recovery: layer.recovered,
    total_reinstated,
    total_premium,
    cover_left: layer.cover_left(),
  }
}

// Both lists have the same losses in the same order. The premiums have already been rounded, so
// their differences add up without drifting.
fn adjustments_between(before: [Line], after: [Line]) -> List<Adjustment> {
  proved require has_same_losses(after, before), has_unique_references(after)
  proved require every line in before { has_no_negative_figure(line) }
  proved require every line in after { has_no_negative_figure(line) }

  claim explains(result, before, after)
  claim follows_order(result, after)

  var adjustments = List<Adjustment>()
  for at, line in after {
    invariant explains(adjustments, before[..at], after[..at])
    invariant follows_order(adjustments, after[..at])

    recovery = line.recovery - before[at].recovery
    reinstated = line.reinstated - before[at].reinstated
    premium = line.premium - before[at].premium
    if recovery != 0 or reinstated != 0 or premium != 0 {
      adjustments.push(Adjustment { reference: line.reference, recovery, reinstated, premium })
    }
  }

  adjustments
}
