// Laws about a whole contract, and about what an auditor sees. Nothing imports this file.

must be proved

import bytes
import json
import ./account { Account, Adjustment, Figure, Line }
import ./reinstatement { Layer, Loss, Money, Rate, Settlement, Terms }
import ./rounding

// Whatever losses arrive, in whatever order, each one that's accepted is settled, and what's handed
// to the caller stays within the contract.
pub fn settle_all(terms: Terms, losses: [Loss]) -> List<Settlement> {
  spec accepted = accepted_of(terms, losses)

  claim succeeds == terms.is_valid()

  // No accepted loss is left out, repeated or moved.
  claim if succeeds {
    result.size == accepted.size
      and every at in 0..accepted.size { settles(terms, result[at], accepted[at], accepted[..at]) }
  }

  // Nothing is held back while there's cover, and the total doesn't depend on the losses' order.
  claim if succeeds {
    result.sum(each => each.recovery.units) == due_for(terms, accepted)
  }

  claim if succeeds {
    result.sum(each => each.recovery.units) <= terms.limit.units * (1 + terms.reinstatements)
  }

  claim if succeeds {
    result.sum(each => each.reinstated.units) <= terms.limit.units * terms.reinstatements
  }

  var layer = Layer.new(terms), settlements = List<Settlement>()
  for done, loss in losses {
    spec so_far = accepted_of(terms, losses[..done])

    invariant settlements.size == so_far.size
    invariant every at in 0..so_far.size {
      settles(terms, settlements[at], so_far[at], so_far[..at])
    }

    invariant layer.recovered.units == due_for(terms, so_far)
    invariant settlements.sum(each => each.recovery.units) == layer.recovered.units
    invariant settlements.sum(each => each.reinstated.units)
      == min(layer.recovered.units, terms.limit.units * terms.reinstatements)

    settlement = layer.settle(loss) catch _ { continue }
    settlements.push(settlement)
  }

  settlements
}

spec fn accepted_of(terms: Terms, losses: [Loss]) -> [Loss] {
  losses.filter(loss => loss.amount >= 0 and terms.first_day <= loss.date <= terms.last_day)
}

// What the layer owes for these losses together, in micro-cents.
spec fn due_for(terms: Terms, losses: [Loss]) -> Int {
  min(losses.sum(loss => terms.part_in_layer(loss)), terms.total_cover())
}

// Whether this is the settlement of `loss`, when it comes after the accepted losses in `earlier`.
spec fn settles(terms: Terms, settlement: Settlement, loss: Loss, earlier: [Loss]) -> Bool {
  unused = terms.total_cover() - due_for(terms, earlier)
  settlement.recovery.units == min(terms.part_in_layer(loss), unused)
    and settlement.reinstated.units
      == min(settlement.recovery.units, max(unused - terms.limit.units, 0))
    and settlement.cover_left.units == unused - settlement.recovery.units
    and terms.is_premium_after(
      due_for(terms, earlier),
      settlement.premium,
      settlement.reinstated,
      loss.date,
    )
}

// What an auditor would recompute. These claims use none of the package's spec functions or
// constants, so a slip in one can't hide here. Exact amounts are in trillionths of a micro-cent.
pub fn settle_one(edit layer: Layer, loss: Loss) -> Settlement {
  spec terms = (old layer).terms
  spec rate = terms.rate.units
  spec days = terms.last_day.day_number() - terms.first_day.day_number() + 1
  spec days_gone = loss.date.day_number() - terms.first_day.day_number()
  spec before = (old layer).recovered.units

  claim succeeds
    == (loss.amount >= 0 and layer.terms.first_day <= loss.date <= layer.terms.last_day)

  claim if succeeds and terms.prices.is_empty() {
    is_within_half(result.premium.units, rate * result.reinstated.units * (days - days_gone), days)
  }

  // With prices, the loss is charged for how far it moves the running bill.
  claim if succeeds and not terms.prices.is_empty() {
    moved = running_bill(terms, before + result.reinstated.units) - running_bill(terms, before)
    is_within_half(result.premium.units, rate * moved * (days - days_gone), 100 * days)
  }

  // Nobody is billed for a loss that only draws on free reinstatements.
  claim if succeeds and draws_only_on_free(terms, before, result.reinstated.units) {
    result.premium == 0
  }

  // What the rounded ceiling means for the unrounded one, the rate times the amount reinstated.
  claim if succeeds {
    charged = result.premium.units * 1_000_000_000_000
    ceiling = rate * result.reinstated.units
    charged <= ceiling + if ceiling % 1_000_000_000_000 == 0 { 0 } else { 500_000_000_000 }
  }

  // Reinstating never costs more than the cover did in the first place.
  claim if succeeds { result.premium <= (old layer).original_premium() }

  settlement = layer.settle(loss)
  spec exact = rate * settlement.reinstated.units

  // The package counts back from the last day, and these claims count on from the first.
  prove terms.days_from(terms.first_day) == days
  prove terms.days_from(loss.date) == days - days_gone
  spec amount = settlement.reinstated.units
  proof if terms.prices.is_empty() {
    limit_cancels(settlement.premium.units, rate, terms.limit.units, amount, days - days_gone, days)
  } else {
    bill_moves(terms, before, amount)
    limit_cancels(
      settlement.premium.units,
      rate,
      terms.limit.units,
      terms.priced(before, amount),
      days - days_gone,
      100 * days,
    )
  }

  proof free_adds_nothing(terms, before, amount)
  spec below = exact / 1_000_000_000_000
  prove rounding.is_half_even(below, exact, 1_000_000_000_000)
    or rounding.is_half_even(below + 1, exact, 1_000_000_000_000)
  settlement
}

// The first `amount` of cover that's reinstated, at its prices: a limit for each reinstatement
// that's finished, and what's been used of the next.
spec fn running_bill(terms: Terms, amount: Int) -> Int {
  limit = terms.limit.units
  if limit <= 0 or amount < 0 { return 0 }
  finished = min(amount / limit, terms.prices.size)
  limit * terms.prices[..finished].sum() + (amount % limit) * (terms.prices.get(finished) else 0)
}

// Whether each micro-cent of the amount belongs to a reinstatement whose price is 0.
spec fn draws_only_on_free(terms: Terms, before: Int, amount: Int) -> Bool {
  terms.limit > 0
    and every at in before..before + amount { terms.prices.get(at / terms.limit.units) == 0 }
}

proof fn free_adds_nothing(terms: Terms, before: Int, amount: Int) {
  require terms.is_valid(), before >= 0, 0 <= amount <= terms.limit.units
  require amount == 0 or before + amount <= terms.limit.units * terms.reinstatements

  claim if draws_only_on_free(terms, before, amount) { terms.priced(before, amount) == 0 }

  // Only the reinstatements of the first micro-cent and the last have a part of the amount.
  terms.spans_two(before, amount)
  limit = terms.limit.units
  if before % limit + amount > limit { prove (before + amount - 1) / limit == before / limit + 1 }
}

proof fn bill_moves(terms: Terms, before: Int, amount: Int) {
  require terms.is_valid(), terms.prices.size > 0, before >= 0, 0 <= amount <= terms.limit.units
  require amount == 0 or before + amount <= terms.limit.units * terms.reinstatements

  claim running_bill(terms, before + amount) - running_bill(terms, before)
    == terms.priced(before, amount)

  terms.spans_two(before, amount)
  limit = terms.limit.units
  number = before / limit
  if before % limit + amount >= limit {
    prove (before + amount) / limit == number + 1
    prove (before + amount) % limit == before % limit + amount - limit
  }
}

// Whether the premium is within half a micro-cent of its exact value, and is even if it's just that
// far. The amounts are multiplied by the days in the period, to keep them whole.
spec fn is_within_half(premium: Int, exact: Int, days: Int) -> Bool {
  charged = premium * 1_000_000_000_000 * days
  half = 500_000_000_000 * days
  exact - half <= charged <= exact + half
    and (exact - half < charged < exact + half or premium % 2 == 0)
}

// The package's rounding of the full formula is the auditor's rounding of the short one.
proof fn limit_cancels(
  premium: Int,
  rate: Int,
  limit: Int,
  amount: Int,
  days_left: Int,
  days: Int,
) {
  require limit > 0
  require rounding.is_half_even(
    premium,
    (rate * limit) * amount * days_left,
    1_000_000_000_000 * limit * days,
  )

  claim is_within_half(premium, rate * amount * days_left, days)
}

// The scales that those claims assume: a micro-cent is a millionth of 0.01, and a rate's units are
// trillionths.
claim Money.units(1_000_000) == 0.01
claim Rate.units(1_000_000_000_000) == 1

// Two layers whose terms differ only in their prices accept the same losses, and give the same
// settlements apart from the premiums.
pub fn prices_change_only_premiums(terms: Terms, other: Terms, losses: [Loss]) -> Bool {
  proved require terms.is_valid(), other.is_valid(), differ_only_in_prices(terms, other)

  claim succeeds and result

  var ours = Layer.new(terms), theirs = Layer.new(other)
  for loss in losses {
    invariant ours.terms == terms and theirs.terms == other and ours.recovered == theirs.recovered

    if settle_without_premium(edit ours, loss) != settle_without_premium(edit theirs, loss) {
      return false
    }
  }

  ours.cover_left() == theirs.cover_left() and ours.original_premium() == theirs.original_premium()
}

fn settle_without_premium(edit layer: Layer, loss: Loss) -> Settlement? {
  paid = layer.settle(loss) catch _ { return none }
  Settlement { ..paid, premium: 0 }
}

spec fn differ_only_in_prices(a: Terms, b: Terms) -> Bool { a == Terms { ..b, prices: a.prices } }

// The same goes for two accounts that have the same losses.
pub proof fn prices_change_only_an_accounts_premiums(a: Account, b: Account) {
  require differ_only_in_prices(a.terms, b.terms)
  require account.has_same_losses(a.statement.lines, b.statement.lines)

  claim every at, line in a.statement.lines {
    b.statement.lines[at] == Line { ..line, premium: b.statement.lines[at].premium }
  }

  same_cover(a.terms, b.terms, a.statement.lines, b.statement.lines, a.statement.lines.size)
}

proof fn same_cover(terms: Terms, other: Terms, a: [Line], b: [Line], count: Int) {
  require differ_only_in_prices(terms, other), account.has_same_losses(a, b), 0 <= count <= a.size
  require account.is_settled(terms, a), account.is_settled(other, b)
  decreases count

  claim every at in 0..count { b[at] == Line { ..a[at], premium: b[at].premium } }

  if count > 0 { same_cover(terms, other, a, b, count - 1) }
}

// Two accounts with the same terms and losses have the same statement, however they came by them.
pub proof fn history_is_ignored(a: Account, b: Account) {
  require a.terms == b.terms
  require is_permutation(account.losses_of(a.statement.lines), account.losses_of(b.statement.lines))

  claim a.statement == b.statement

  (ours, theirs) = (a.statement.lines, b.statement.lines)
  permutation_sorted(
    account.losses_of(ours),
    account.losses_of(theirs),
    (x, y) => account.comes_before(x, y),
  )
  same_figures(a.terms, ours, theirs, ours.size)
}

proof fn same_figures(terms: Terms, a: [Line], b: [Line], count: Int) {
  require terms.is_valid(), account.has_same_losses(a, b), 0 <= count <= a.size
  require account.is_settled(terms, a), account.is_settled(terms, b)
  decreases count

  claim every at in 0..count { a[at] == b[at] }

  if count > 0 {
    at = count - 1
    same_figures(terms, a, b, at)
    earlier = terms.total_cover() - account.cover_before(terms, a, at)
    account.one_price(terms, earlier, a[at].premium, a[at].reinstated, a[at].date)
    account.one_price(terms, earlier, b[at].premium, b[at].reinstated, b[at].date)
  }
}

// A fresh layer, given an account's losses in the order listed, accepts each and pays just what the
// statement shows.
pub fn agrees_with_a_layer(book: Account) -> Bool {
  spec lines = book.statement.lines

  claim succeeds and result

  var layer = Layer.new(book.terms)
  for done, line in book.statement.lines {
    invariant layer.recovered.units
      == book.terms.total_cover() - account.cover_before(book.terms, lines, done)

    spec earlier = layer.recovered.units
    paid = layer.settle(Loss { date: line.date, amount: line.amount })
    proof account.one_price(book.terms, earlier, paid.premium, paid.reinstated, line.date)
    proof account.one_price(book.terms, earlier, line.premium, line.reinstated, line.date)
    Line { recovery, reinstated, premium, cover_left, .. } = line
    if paid != Settlement { recovery, reinstated, premium, cover_left } { return false }
  }

  layer.recovered == book.statement.total_recovery
    and layer.cover_left() == book.statement.cover_left
}

pub type Entry = report(Text, Loss) | revise(Text, Loss) | withdraw(Text)

// Makes any entries on a new account, going on after a refusal, and returns it with all the
// adjustments that were handed out.
pub fn enter_all(terms: Terms, entries: [Entry]) -> (Account, List<Adjustment>) {
  claim succeeds == terms.is_valid()

  // A reference's adjustments add up to its figures on the statement, or to zero if it isn't there.
  claim if succeeds {
    every line in result.0.statement.lines {
      billed(result.1, line.reference)
        == (line.recovery.units, line.reinstated.units, line.premium.units)
    }
  }

  claim if succeeds {
    every reference: Text {
      result.0.statement.lines.any(line => line.reference == reference)
        or billed(result.1, reference) == (0, 0, 0)
    }
  }

  // However often a loss is revised, it's never paid more than the limit, and no more is ever taken
  // back or refunded for it than was paid or charged.
  claim if succeeds {
    every reference: Text {
      (recovery, reinstated, premium) = billed(result.1, reference)
      0 <= reinstated <= recovery <= terms.limit.units and premium >= 0
    }
  }

  // Nor can withdrawing losses and reporting them afresh get more out of the contract than it has.
  claim if succeeds {
    result.0.statement.total_recovery.units <= terms.limit.units * (1 + terms.reinstatements)
      and result.0.statement.total_reinstated.units <= terms.limit.units * terms.reinstatements
  }

  var book = Account.new(terms), adjustments = List<Adjustment>()
  for entry in entries {
    invariant book.terms == terms
    invariant every reference: Text {
      every figure: Figure {
        account.adjusted(adjustments, reference, figure)
          == account.listed(book.statement.lines, reference, figure)
      }
    }

    made = enter(edit book, entry) catch _ { continue }
    adjustments.extend(made)
  }

  spec lines = book.statement.lines
  prove every reference: Text {
    billed(adjustments, reference)
      == (
        account.listed(lines, reference, :recovery),
        account.listed(lines, reference, :reinstated),
        account.listed(lines, reference, :premium),
      )
  }

  prove every at, line in lines {
    billed(adjustments, line.reference)
      == (line.recovery.units, line.reinstated.units, line.premium.units)
  } by {
    listed_once(lines, at)
  }

  proof reinstated_so_far(terms, lines, lines.size)
  (book, adjustments)
}

fn enter(edit book: Account, entry: Entry) -> List<Adjustment> {
  match entry {
    :report(reference, loss) => book.report(reference, loss)
    :revise(reference, loss) => book.revise(reference, loss)
    :withdraw(reference) => book.withdraw(reference)
  }
}

// What a reference's changes in recovery, amount reinstated and premium add up to, in micro-cents.
spec fn billed(adjustments: [Adjustment], reference: Str) -> (Int, Int, Int) {
  its_own = adjustments.filter(each => each.reference == reference)
  (
    its_own.sum(each => each.recovery.units),
    its_own.sum(each => each.reinstated.units),
    its_own.sum(each => each.premium.units),
  )
}

proof fn listed_once(lines: [Line], at: Int) {
  require account.has_unique_references(lines), 0 <= at < lines.size

  claim account.listed(lines, lines[at].reference, :recovery) == lines[at].recovery.units
  claim account.listed(lines, lines[at].reference, :reinstated) == lines[at].reinstated.units
  claim account.listed(lines, lines[at].reference, :premium) == lines[at].premium.units
}

proof fn reinstated_so_far(terms: Terms, lines: [Line], count: Int) {
  require terms.is_valid(), account.is_settled(terms, lines), 0 <= count <= lines.size
  decreases count

  claim account.cover_before(terms, lines, count) >= 0
  claim lines[..count].sum(line => line.reinstated.units)
    == terms.total_cover() - max(account.cover_before(terms, lines, count), terms.limit.units)

  if count > 0 { reinstated_so_far(terms, lines, count - 1) }
}

// Terms that are saved and read back are the same terms, so they never lose their prices.
claim every terms: Terms { bytes.try_decode<Terms>(bytes.encode(terms)) == terms }
claim every terms: Terms { json.try_decode<Terms>(json.encode(terms)) == terms }
claim every book: List<Terms> { bytes.try_decode<List<Terms>>(bytes.encode(book)) == book }
claim every book: List<Terms> { json.try_decode<List<Terms>>(json.encode(book)) == book }
