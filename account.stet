// An account of losses that come in late, change or are withdrawn. After each entry, a fresh layer
// settles all of its losses again, so nothing depends on the entries that came before. The words
// that its claims use are in definitions/account.stet, and its lemmas are in proofs/account.stet.

must not panic

part definitions/account, proofs/account

import time { Date }
import ./reinstatement { Layer, Loss, LossError, Money, Settlement, Terms, TermsError }
import ./rounding

// A loss on the account, and how it's settled.
pub data Line {
  reference: Text,
  date: Date,
  // The whole loss, before the retention is taken off.
  amount: Money,
  recovery: Money,
  reinstated: Money,
  premium: Money,
  // The cover that's left after this loss.
  cover_left: Money,
}

pub data Statement {
  // By date, and then by reference.
  lines: List<Line>,
  total_recovery: Money,
  total_reinstated: Money,
  total_premium: Money,
  cover_left: Money,
}

// How an entry changed a loss's figures: the new less the old. A negative premium is a refund.
pub data Adjustment { reference: Text, recovery: Money, reinstated: Money, premium: Money }

pub type EntryError =
  | empty_reference
  | already_reported
  | not_on_account
  | negative_amount
  | outside_period
  | total_premium_too_large

EntryError is Shown {
  fn text(self) -> Text {
    match self {
      :empty_reference => "a loss's reference can't be empty"
      :already_reported => "a loss with that reference is already on the account"
      :not_on_account => "no loss with that reference is on the account"
      :negative_amount => "{LossError.negative_amount}"
      :outside_period => "{LossError.outside_period}"
      :total_premium_too_large => "the total premium would be more than Money can hold"
    }
  }
}

// A contract's losses as they're now known, and what's owed for each.
pub type Account { pub readonly terms: Terms, pub readonly statement: Statement }
  claim @terms.is_valid()
  claim is_in_order(@statement.lines) and has_unique_references(@statement.lines)
  claim is_settled(@terms, @statement.lines)
  claim adds_up(@terms, @statement)
  claim every method { @terms == old @terms }

pub fn Account.new(terms: Terms) -> Account fails TermsError {
  claim succeeds == terms.is_valid()
  claim if succeeds { result.terms == terms and result.statement.lines.is_empty() }
  claim if fails error { terms.has_fault(error) }

  statement = Statement {
    lines: [],
    total_recovery: 0,
    total_reinstated: 0,
    total_premium: 0,
    cover_left: Layer.new(terms).cover_left(),
  }

  Account { terms, statement }
}

// Adds a loss to the account, at its place in the order.
pub fn Account.report(edit self, reference: Str, loss: Loss) -> List<Adjustment> fails EntryError {
  spec wanted = losses_of(old @statement.lines) + [(reference, loss)]

  claim if succeeds { is_permutation(losses_of(@statement.lines), wanted) }
  claim if succeeds {
    reference != "" and not has_reference(old @statement.lines, reference)
  }

  claim if fails { identical(self, old self) }
  claim if fails error {
    match error {
      :empty_reference => reference == ""
      :already_reported => has_reference(@statement.lines, reference)
      :not_on_account => false
      :negative_amount => loss.amount < 0
      :outside_period => loss.date < @terms.first_day or loss.date > @terms.last_day
      :total_premium_too_large => premium_due(@terms, wanted) > Int.max_value()
    }
  }

  claim if succeeds { explains(result, old @statement.lines, @statement.lines) }
  claim if succeeds { follows_order(result, @statement.lines) }

  if reference.is_empty() { fail :empty_reference }
  if @find(reference) is not none { fail :already_reported }
  check_entered(@terms, loss)

  var losses = @losses()
  at = insert_in_order(edit losses, reference, loss)
  proof order_is_ignored(@terms, losses, wanted)
  @restate(losses, :added(at))
}

// Replaces a loss's date and whole amount. An amount of zero leaves it on the account.
pub fn Account.revise(edit self, reference: Str, loss: Loss) -> List<Adjustment> fails EntryError {
  spec wanted = losses_but(old @statement.lines, reference) + [(reference, loss)]

  claim if succeeds { is_permutation(losses_of(@statement.lines), wanted) }
  claim if succeeds { has_reference(old @statement.lines, reference) }
  claim if fails { identical(self, old self) }
  claim if fails error {
    match error {
      :empty_reference | :already_reported => false
      :not_on_account => not has_reference(@statement.lines, reference)
      :negative_amount => loss.amount < 0
      :outside_period => loss.date < @terms.first_day or loss.date > @terms.last_day
      :total_premium_too_large => premium_due(@terms, wanted) > Int.max_value()
    }
  }

  claim if succeeds { explains(result, old @statement.lines, @statement.lines) }
  claim if succeeds { follows_order(result, @statement.lines) }

  from = @find(reference) else fail :not_on_account
  check_entered(@terms, loss)

  var losses = @losses()
  losses.remove(from)
  proof only_one_goes(@statement.lines, from)
  to = insert_in_order(edit losses, reference, loss)
  proof order_is_ignored(@terms, losses, wanted)
  @restate(losses, :moved(from, to))
}

// Takes a loss off the account, so that its reference can be reported afresh.
pub fn Account.withdraw(edit self, reference: Str) -> List<Adjustment> fails EntryError {
  spec wanted = losses_but(old @statement.lines, reference)

  claim if succeeds { losses_of(@statement.lines) == wanted }
  claim if succeeds { has_reference(old @statement.lines, reference) }
  claim if fails { identical(self, old self) }
  claim if fails error {
    match error {
      :empty_reference | :already_reported | :negative_amount | :outside_period => false
      :not_on_account => not has_reference(@statement.lines, reference)
      :total_premium_too_large => premium_due(@terms, wanted) > Int.max_value()
    }
  }

  claim if succeeds { explains(result, old @statement.lines, @statement.lines) }
  claim if succeeds { follows_order(result, old @statement.lines) }

  at = @find(reference) else fail :not_on_account

  var losses = @losses()
  losses.remove(at)
  proof only_one_goes(@statement.lines, at)
  @restate(losses, :removed(at))
}

// What an entry did to the account's order. All the other losses keep theirs.
type Change = added(Int) | moved(Int, Int) | removed(Int)

// Makes these the account's losses, and returns the adjustments. It's the only place where a
// statement changes.
fn Account.restate(edit self, take losses: List<(Text, Loss)>, change: Change) -> List<Adjustment>
    fails EntryError {
  proved require can_be_listed(losses), every each in losses { accepts(@terms, each.1) }
  proved require describes(change, losses_of(@statement.lines), losses)

  claim if fails error {
    error == :total_premium_too_large and identical(self, old self)
  }

  claim if fails { premium_due(@terms, old losses) > Int.max_value() }
  claim if succeeds { losses_of(@statement.lines) == old losses }
  claim if succeeds { explains(result, old @statement.lines, @statement.lines) }
  claim if succeeds {
    follows_order(result, order_of(change, old @statement.lines, @statement.lines))
  }

  statement = statement_of(@terms, losses)
  adjustments = adjustments_between(@statement.lines, statement.lines, change)
  @statement = statement
  adjustments
}

// The losses on the account, in order and with their references, but without their figures.
fn Account.losses(self) -> List<(Text, Loss)> {
  claim result == losses_of(@statement.lines)
  claim can_be_listed(result)

  @statement.lines.map(line => (line.reference, Loss { date: line.date, amount: line.amount }))
}

fn Account.find(self, reference: Str) -> Int? {
  claim (result is none) == not has_reference(@statement.lines, reference)
  claim if result is some(at) {
    0 <= at < @statement.lines.size and @statement.lines[at].reference == reference
  }

  @statement.lines.find_where(line => line.reference == reference)
}

// Refuses what a layer would, as an EntryError. Settling the loss would find the same faults, but
// only if the total premium hadn't already grown too large.
fn check_entered(terms: Terms, loss: Loss) fails EntryError {
  terms.check_loss(loss) catch e {
    fail match e {
      :negative_amount => EntryError.negative_amount
      :outside_period => EntryError.outside_period
    }
  }
}

// Returns the loss's place, by date and then by reference. Text compares by its UTF-8 bytes, which
// is the order of its Unicode characters.
fn insert_in_order(edit losses: List<(Text, Loss)>, reference: Str, loss: Loss) -> Int {
  proved require can_be_listed(losses)
  proved require reference != "", every each in losses { each.0 != reference }

  claim can_be_listed(losses)
  claim is_permutation(losses, old losses + [(reference, loss)])
  claim 0 <= result < losses.size
  claim losses[result] == (reference, loss) and losses.without(result) == old losses

  first_later = losses.find_where(((other_reference, other)) => {
    loss.date < other.date or (loss.date == other.date and reference < other_reference)
  })

  at = first_later else losses.size
  losses.insert(at, (reference, loss))
  at
}

// Settles the losses on a fresh layer, in the order given.
fn statement_of(terms: Terms, take losses: List<(Text, Loss)>) -> Statement fails EntryError {
  proved require terms.is_valid(), can_be_listed(losses)
  proved require every each in losses { accepts(terms, each.1) }

  spec all = old losses

  claim if fails error { error == :total_premium_too_large }
  claim if fails { premium_due(terms, all) > Int.max_value() }
  claim if succeeds { result.total_premium.units == premium_due(terms, all) }
  claim if succeeds { losses_of(result.lines) == all }
  claim if succeeds { is_settled(terms, result.lines) and adds_up(terms, result) }

  var layer = Layer.new(terms) catch _ { never }
  var settled = List<Line>(), total_reinstated: Money = 0, total_premium: Money = 0
  settled.reserve(losses.size)
  for done, (reference, loss) in take losses {
    // The lines so far make a right statement of their own.
    invariant losses_of(settled) == all[..done] and is_settled(terms, settled)
    invariant layer.recovered.units == terms.total_cover() - cover_before(terms, settled, done)
    invariant layer.recovered.units == settled.sum(each => each.recovery.units)
    invariant total_reinstated.units == settled.sum(each => each.reinstated.units)
    invariant total_premium.units == settled.sum(each => each.premium.units)

    // The premium so far is what's due, and later losses only add to it, so it's safe to stop
    // early.
    invariant layer.recovered.units
      == min(all[..done].sum(each => terms.part_in_layer(each.1)), terms.total_cover())
    invariant total_premium.units == premium_due(terms, all[..done])

    spec earlier = layer.recovered.units
    paid = layer.settle(loss) catch _ { never }
    Loss { date, amount } = loss
    Settlement { recovery, reinstated, premium, cover_left } = paid
    proof only_one_premium(terms, earlier, premium, reinstated, loss.date)
    proof next_premium(terms, all, done)
    proof premium_never_falls(terms, all, done + 1)
    total_reinstated += reinstated
    total_premium = total_premium.checked_add(premium) else fail :total_premium_too_large
    settled.push(Line { reference, date, amount, recovery, reinstated, premium, cover_left })
  }

  Statement {
    lines: settled,
    total_recovery: layer.recovered,
    total_reinstated,
    total_premium,
    cover_left: layer.cover_left(),
  }
}

// What a loss is paid and charged.
data Figures { recovery: Money = 0, reinstated: Money = 0, premium: Money = 0 }

fn Line.figures(self) -> Figures {
  Figures { recovery: @recovery, reinstated: @reinstated, premium: @premium }
}

// The premiums have already been rounded, so their differences add up without drifting.
fn adjustments_between(before: [Line], after: [Line], change: Change) -> List<Adjustment> {
  proved require has_unique_references(before), has_unique_references(after)
  proved require every line in before { has_no_negative_figure(line) }
  proved require every line in after { has_no_negative_figure(line) }
  proved require describes(change, losses_of(before), losses_of(after))

  claim explains(result, before, after)
  claim follows_order(result, order_of(change, before, after))

  // A withdrawn loss is adjusted where it stood, and any other where it now stands.
  order = if change is :removed(_) { before } else { after }

  // Line up the old figures with the new. A loss that isn't on a statement has figures of zero.
  var was = before.map(Line.figures), now = after.map(Line.figures)
  match change {
    :added(at) => was.insert(at, Figures {})
    :moved(from, to) => was.insert(to, was.remove(from))
    :removed(at) => now.insert(at, Figures {})
  }

  // Both lists now follow `order`, which has every reference on either statement.
  prove are_figures_of(was, order, before)
  prove are_figures_of(now, order, after)
  prove every line in before { has_reference(order, line.reference) }
  prove every line in after { has_reference(order, line.reference) }

  var adjustments = List<Adjustment>()
  for at, line in order {
    invariant explains_some(adjustments, before, after, order[..at])
    invariant follows_order(adjustments, order[..at])

    if now[at] == was[at] { continue }
    adjustments.push(Adjustment {
      reference: line.reference,
      recovery: now[at].recovery - was[at].recovery,
      reinstated: now[at].reinstated - was[at].reinstated,
      premium: now[at].premium - was[at].premium,
    })
  }

  adjustments
}
