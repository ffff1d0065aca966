// Compares an account with what an analyst would do by hand: keep the losses in a pile, sort them
// and settle the year again after each entry, and subtract the old figures from the new.
import random
import reinstatement {
  Account, Adjustment, EntryError, Layer, Line, Loss, Money, Rate, Statement, Terms,
}
import time { Date }
import ./helpers { random_prices }

type Entry = report(Text, Loss) | revise(Text, Loss) | withdraw(Text)
type Pile = Map<Text, Loss>
type Figures = (Money, Money, Money)

fn Entry.reference(self) -> Text {
  match self {
    :report(reference, _) | :revise(reference, _) | :withdraw(reference) => reference
  }
}

fn enter(edit account: Account, entry: Entry) -> List<Adjustment> {
  match entry {
    :report(reference, loss) => account.report(reference, loss)
    :revise(reference, loss) => account.revise(reference, loss)
    :withdraw(reference) => account.withdraw(reference)
  }
}

fn pile_after(pile: Pile, entry: Entry) -> Pile {
  var after = pile
  match entry {
    :report(reference, loss) | :revise(reference, loss) => after[reference] = loss
    :withdraw(reference) => _ = after.swap_remove(reference)
  }

  after
}

fn references_in_order(pile: Pile) -> List<Text> {
  pile.entry_list()
    .sorted_by(each => (each.value.date.day_number(), each.key.char_list().map(c => Int(c))))
    .map(each => each.key)
}

fn lines_of(terms: Terms, pile: Pile) -> List<Line> {
  var layer = Layer.new(terms)
  references_in_order(pile).map(reference => {
    loss = pile.get(reference) else panic("it's in the pile")
    paid = layer.settle(loss)
    Line {
      reference,
      date: loss.date,
      amount: loss.amount,
      recovery: paid.recovery,
      reinstated: paid.reinstated,
      premium: paid.premium,
      cover_left: paid.cover_left,
    }
  })
}

fn statement_of(terms: Terms, pile: Pile) -> Statement {
  lines = lines_of(terms, pile)
  Statement {
    lines,
    total_recovery: lines.sum(line => line.recovery),
    total_reinstated: lines.sum(line => line.reinstated),
    total_premium: lines.sum(line => line.premium),
    cover_left: lines.last()?.cover_left else Layer.new(terms).cover_left(),
  }
}

fn figures(lines: [Line], reference: Str) -> Figures {
  line = lines.first_where(each => each.reference == reference) else return (0, 0, 0)
  (line.recovery, line.reinstated, line.premium)
}

// Every reason that the entry could be refused for.
fn faults(terms: Terms, pile: Pile, entry: Entry) -> List<EntryError> {
  var found = List<EntryError>()
  if entry is :report(reference, _) {
    if reference == "" { found.push(:empty_reference) }
    if pile.has(reference) { found.push(:already_reported) }
  } else if not pile.has(entry.reference()) {
    found.push(:not_on_account)
  }

  if entry is :report(_, loss) | :revise(_, loss) {
    if loss.amount < 0 { found.push(:negative_amount) }
    if loss.date < terms.first_day or loss.date > terms.last_day { found.push(:outside_period) }
  }

  if not found.is_empty() { return found }

  premium = lines_of(terms, pile_after(pile, entry)).sum(line => i128(line.premium.units))
  if premium > Int.max_value() { [:total_premium_too_large] } else { [] }
}

fn expect_agreement(terms: Terms, entries: [Entry]) {
  var account = Account.new(terms), pile = Pile(), billed = List<Adjustment>()
  for entry in entries {
    before = account
    reasons = faults(terms, pile, entry)
    adjustments = enter(edit account, entry) catch e {
      expect reasons.has(e)
      expect account == before
      continue
    }

    after = pile_after(pile, entry)
    expect reasons.is_empty()
    expect account.statement == statement_of(terms, after)

    order = references_in_order(if entry is :withdraw(_) { pile } else { after })
    expect adjustments == order.filter_map(reference => {
      was = figures(before.statement.lines, reference)
      now = figures(account.statement.lines, reference)
      if was == now { return none }
      Adjustment {
        reference,
        recovery: now.0 - was.0,
        reinstated: now.1 - was.1,
        premium: now.2 - was.2,
      }
    })

    pile = after
    billed.extend(adjustments)
  }

  for entry in entries {
    its_own = billed.filter(each => each.reference == entry.reference())
    expect figures(account.statement.lines, entry.reference())
      == (
        its_own.sum(each => each.recovery),
        its_own.sum(each => each.reinstated),
        its_own.sum(each => each.premium),
      )
  }
}

const references: List<Text> = ["", "A", "a", "C1", "C10", "C2", "\u{ff5e}", "\u{1f600}"]

// There are few references and days, so entries often share them. Some entries have faults.
fn random_entry(edit rng: random.Rng, terms: Terms) -> Entry {
  reference = references[rng.below(references.size)]
  days = time.days_between(terms.first_day, terms.last_day) + 1
  date = Date.from_day_number(terms.first_day.day_number() - 1 + rng.below(days + 2))
  amount = match rng.below(10) {
    0 => -1
    1 => 0
    2 => Int.max_value()
    else => rng.below(terms.retention.units + 2 * terms.limit.units)
  }

  loss = Loss { date, amount: Money.units(amount) }
  match rng.below(5) {
    0 | 1 => :report(reference, loss)
    2 | 3 => :revise(reference, loss)
    else => :withdraw(reference)
  }
}

// Tiny amounts make ties common, and the largest often cost more in total than Money can hold.
table Scale | most_limit: Int           | most_rate: Int {
  tiny      | 6                         | 2_000_000_000_000
  real      | 10_000_000_000_000_000    | 1_000_000_000_000
  largest   | 1_000_000_000_000_000_000 | 9_000_000_000_000
}

fn random_terms(edit rng: random.Rng, scale: Scale) -> Terms {
  first_day = Date.from_day_number(rng.below(50_000))
  Terms {
    retention: Money.units(rng.below(scale.most_limit / 2)),
    limit: Money.units(scale.most_limit - rng.below(scale.most_limit / 2)),
    reinstatements: rng.below(5),
    rate: Rate.units(scale.most_rate / 8 * rng.below(9)),
    first_day,
    last_day: Date.from_day_number(first_day.day_number() + rng.below(9)),
  }
}

test "an account agrees with settling the year again by hand" (seed: u64, scale: Scale) {
  var rng = random.new(seed)
  terms = random_terms(edit rng, scale)
  expect_agreement(terms, List.filled_by(80, _ => random_entry(edit rng, terms)))
}

test "an account with prices agrees with settling the year again by hand" (
  seed: u64,
  scale: Scale,
) {
  var rng = random.new(seed), terms = random_terms(edit rng, scale)
  terms.prices = random_prices(edit rng, terms.reinstatements)
  expect_agreement(terms, List.filled_by(80, _ => random_entry(edit rng, terms)))
}
