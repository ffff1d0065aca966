// An account of losses that come in late, change or are withdrawn. After each entry, a fresh layer
// settles all of its losses again, so nothing depends on the entries that came before.

must not panic

import time { Date }
import ./reinstatement { Layer, Loss, LossError, Money, Settlement, Terms, TermsError }

// A loss on the account, and how it's settled.
pub data Line {
  reference: Text,
  date: Date,
  // The whole loss, before the retention is taken off.
  amount: Money,
  recovery: Money,
  reinstated: Money,
  premium: Money,
  // The cover that's left after this loss.
  cover_left: Money,
}

pub data Statement {
  // By date, and then by reference.
  lines: List<Line>,
  total_recovery: Money,
  total_reinstated: Money,
  total_premium: Money,
  cover_left: Money,
}

// How an entry changed a loss's figures: the new less the old. A negative premium is a refund.
pub data Adjustment { reference: Text, recovery: Money, reinstated: Money, premium: Money }

pub type EntryError =
  | empty_reference
  | already_reported
  | not_on_account
  | negative_amount
  | outside_period
  | total_premium_too_large

EntryError is Shown {
  fn text(self) -> Text {
    match self {
      :empty_reference => "a loss's reference can't be empty"
      :already_reported => "a loss with that reference is already on the account"
      :not_on_account => "no loss with that reference is on the account"
      :negative_amount => "{LossError.negative_amount}"
      :outside_period => "{LossError.outside_period}"
      :total_premium_too_large => "the total premium would be more than Money can hold"
    }
  }
}

pub type Account { pub readonly terms: Terms, pub readonly statement: Statement }

pub fn Account.new(terms: Terms) -> Account fails TermsError {
  statement = Statement {
    lines: [],
    total_recovery: 0,
    total_reinstated: 0,
    total_premium: 0,
    cover_left: Layer.new(terms).cover_left(),
  }

  Account { terms, statement }
}

// Adds a loss to the account, at its place in the order.
pub fn Account.report(edit self, reference: Str, loss: Loss) -> List<Adjustment> fails EntryError {
  if reference.is_empty() { fail :empty_reference }
  if @find(reference) is not none { fail :already_reported }
  check_loss(@terms, loss)

  var lines = copy @statement.lines
  insert_in_order(edit lines, Line {
    reference,
    date: loss.date,
    amount: loss.amount,
    recovery: 0,
    reinstated: 0,
    premium: 0,
    cover_left: 0,
  })

  @restate(lines)
}

// Replaces a loss's date and whole amount. An amount of zero leaves it on the account.
pub fn Account.revise(edit self, reference: Str, loss: Loss) -> List<Adjustment> fails EntryError {
  at = @find(reference) else fail :not_on_account
  check_loss(@terms, loss)

  var lines = copy @statement.lines
  line = lines.remove(at)
  insert_in_order(edit lines, Line { ..line, date: loss.date, amount: loss.amount })
  @restate(lines)
}

// Takes a loss off the account, so that its reference can be reported afresh.
pub fn Account.withdraw(edit self, reference: Str) -> List<Adjustment> fails EntryError {
  at = @find(reference) else fail :not_on_account

  // A loss of nothing affects no other, and its adjustment comes where it stood.
  var lines = copy @statement.lines
  lines[at].amount = 0
  adjustments = @restate(lines)
  @statement.lines.remove(at)
  adjustments
}

// Makes these the account's losses. Each line comes with the figures that it had before the entry.
fn Account.restate(edit self, lines: [Line]) -> List<Adjustment> fails EntryError {
  @statement = statement_of(@terms, lines)
  adjustments_between(lines, @statement.lines)
}

fn Account.find(self, reference: Str) -> Int? {
  @statement.lines.find_where(line => line.reference == reference)
}

fn check_loss(terms: Terms, loss: Loss) fails EntryError {
  if loss.amount < 0 { fail :negative_amount }
  if not (terms.first_day <= loss.date <= terms.last_day) { fail :outside_period }
}

// Text compares by its UTF-8 bytes, which is the order of its Unicode characters.
fn Line.is_before(self, other: Line) -> Bool {
  @date < other.date or (@date == other.date and @reference < other.reference)
}

fn insert_in_order(edit lines: List<Line>, take line: Line) {
  at = lines.find_where(other => line.is_before(other)) else lines.size
  lines.insert(at, line)
}

// Settles the lines' losses on a fresh layer, in the order given.
fn statement_of(terms: Terms, lines: [Line]) -> Statement fails EntryError {
  var layer = Layer.new(terms) catch _ { never }
  var settled = List<Line>(), total_reinstated: Money = 0, total_premium: Money = 0
  for line in lines {
    paid = layer.settle(Loss { date: line.date, amount: line.amount }) catch _ { never }
    Settlement { recovery, reinstated, premium, cover_left } = paid
    total_reinstated += reinstated
    total_premium = total_premium.checked_add(premium) else fail :total_premium_too_large
    settled.push(Line { ..line, recovery, reinstated, premium, cover_left })
  }

  Statement {
    lines: settled,
    total_recovery: layer.recovered,
    total_reinstated,
    total_premium,
    cover_left: layer.cover_left(),
  }
}

// Both lists have the same losses in the same order. The premiums have already been rounded, so
// their differences add up without drifting.
fn adjustments_between(before: [Line], after: [Line]) -> List<Adjustment> {
  var adjustments = List<Adjustment>()
  for at, line in after {
    recovery = line.recovery - before[at].recovery
    reinstated = line.reinstated - before[at].reinstated
    premium = line.premium - before[at].premium
    if recovery != 0 or reinstated != 0 or premium != 0 {
      adjustments.push(Adjustment { reference: line.reference, recovery, reinstated, premium })
    }
  }

  adjustments
}
