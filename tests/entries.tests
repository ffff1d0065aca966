// Reporting, revising and withdrawing losses on an account.
import reinstatement { Account, Adjustment, EntryError, Line, Money, Statement, Terms }
import ./helpers { day, loss, usual }

fn change(reference: Str, recovery: Money, reinstated: Money, premium: Money) -> Adjustment {
  Adjustment { reference, recovery, reinstated, premium }
}

fn references(account: Account) -> List<Text> {
  account.statement.lines.map(line => line.reference)
}

// The total recovery, amount reinstated and premium, and the cover left.
fn totals(account: Account) -> (Money, Money, Money, Money) {
  Statement { total_recovery, total_reinstated, total_premium, cover_left, .. } = account.statement
  (total_recovery, total_reinstated, total_premium, cover_left)
}

test "a new account lists nothing, and has all of its cover" {
  account = Account.new(usual)
  expect account.statement.lines.is_empty()
  expect totals(account) == (0, 0, 0, 10_000_000)
}

test "a late report takes the free reinstatement, and gives it back when it's withdrawn" {
  var account = Account.new(Terms { ..usual, reinstatements: 2, prices: [0, 100] })
  expect account.report("B", loss("2027-12-15", 6_000_000))
    == [change("B", 5_000_000, 5_000_000, 0)]
  expect account.report("A", loss("2027-01-15", 6_000_000))
    == [change("A", 5_000_000, 5_000_000, 0), change("B", 0, 0, 29_109.58904110)]
  expect account.withdraw("A")
    == [change("A", -5_000_000, -5_000_000, 0), change("B", 0, 0, -29_109.58904110)]
}

test "a late report takes the reinstatement from a later loss" {
  var account = Account.new(usual)
  expect account.report("B", loss("2027-12-15", 6_000_000))
    == [change("B", 5_000_000, 5_000_000, 29_109.58904110)]
  expect account.report("A", loss("2027-01-15", 6_000_000)) == [
    change("A", 5_000_000, 5_000_000, 601_027.39726027),
    change("B", 0, -5_000_000, -29_109.58904110),
  ]

  expect totals(account) == (10_000_000, 5_000_000, 601_027.39726027, 0)
  expect account.statement.lines[0] == Line {
    reference: "A",
    date: day("2027-01-15"),
    amount: 6_000_000,
    recovery: 5_000_000,
    reinstated: 5_000_000,
    premium: 601_027.39726027,
    cover_left: 5_000_000,
  }
}

// The account at the end of the test above.
fn after_late_report() -> Account {
  var account = Account.new(usual)
  _ = account.report("B", loss("2027-12-15", 6_000_000))
  _ = account.report("A", loss("2027-01-15", 6_000_000))
  account
}

test "an estimate that falls frees cover and reinstatements for later losses" {
  var account = after_late_report()
  expect account.report("C", loss("2027-06-01", 3_000_000))
    == [change("C", 2_000_000, 0, 0), change("B", -2_000_000, 0, 0)]
  expect account.revise("A", loss("2027-01-15", 2_000_000)) == [
    change("A", -4_000_000, -4_000_000, -480_821.91780822),
    change("C", 0, 2_000_000, 146_575.34246575),
    change("B", 2_000_000, 2_000_000, 11_643.83561644),
  ]

  lines = account.statement.lines
  expect references(account) == ["A", "C", "B"]
  expect lines.map(line => line.premium) == [120_205.47945205, 146_575.34246575, 11_643.83561644]
  expect lines.map(line => line.cover_left) == [9_000_000, 7_000_000, 2_000_000]
  expect totals(account) == (8_000_000, 5_000_000, 278_424.65753424, 2_000_000)
}

test "a loss can move to a new date, be withdrawn and be reported afresh" {
  var account = after_late_report()
  _ = account.report("C", loss("2027-06-01", 3_000_000))
  _ = account.revise("A", loss("2027-01-15", 2_000_000))

  expect account.revise("B", loss("2027-03-01", 6_000_000))
    == [change("B", 0, 2_000_000, 407_534.24657534), change("C", 0, -2_000_000, -146_575.34246575)]
  expect account.withdraw("B") == [
    change("B", -5_000_000, -4_000_000, -419_178.08219178),
    change("C", 0, 2_000_000, 146_575.34246575),
  ]
  expect references(account) == ["A", "C"]

  expect account.report("B", loss("2027-03-01", 900_000)).is_empty()
  expect references(account) == ["A", "B", "C"]
  expect totals(account) == (3_000_000, 3_000_000, 266_780.82191780, 7_000_000)
}

test "a loss that moves later is adjusted at its new place" {
  var account = after_late_report()
  expect account.revise("A", loss("2027-12-31", 6_000_000))
    == [change("B", 0, 5_000_000, 29_109.58904110), change("A", 0, -5_000_000, -601_027.39726027)]
}

test "an adjustment is the difference of two rounded premiums, so it doesn't drift" {
  var account = Account.new(usual)
  _ = account.report("A", loss("2027-01-15", 2_000_000))
  expect account.statement.lines[0].premium == 120_205.47945205

  expect account.revise("A", loss("2027-01-15", 3_000_000))
    == [change("A", 1_000_000, 1_000_000, 120_205.47945206)]
  expect account.statement.lines[0].premium == 240_410.95890411
  expect account.revise("A", loss("2027-01-15", 3_000_000)).is_empty()
}

test "a loss that's revised to zero stays on the account until it's withdrawn" {
  var account = Account.new(usual)
  _ = account.report("A", loss("2027-01-01", 2_000_000))
  expect account.revise("A", loss("2027-01-01", 0))
    == [change("A", -1_000_000, -1_000_000, -125_000)]
  expect references(account) == ["A"]

  expect account.withdraw("A").is_empty()
  expect account.withdraw("A") fails :not_on_account
  expect account == Account.new(usual)
}

test "a withdrawal from the middle moves a later loss to a cheaper reinstatement" {
  var account = Account.new(Terms { ..usual, reinstatements: 3, prices: [0, 50, 100] })
  _ = account.report("A", loss("2027-02-01", 4_000_000))
  _ = account.report("B", loss("2027-05-01", 5_000_000))
  _ = account.report("C", loss("2027-09-01", 6_000_000))
  expect account.statement.lines.map(line => line.premium) == [0, 83_904.10958904, 146_232.87671233]

  expect account.withdraw("B")
    == [change("B", -4_000_000, -4_000_000, -83_904.10958904), change("C", 0, 0, -83_561.64383562)]
  expect references(account) == ["A", "C"]
  expect account.statement.lines.map(line => line.cover_left) == [17_000_000, 12_000_000]
  expect account.statement.total_premium == 62_671.23287671
}

test "once the cover is gone, only a withdrawal that frees some returns adjustments" {
  var account = Account.new(Terms { ..usual, reinstatements: 0 })
  expect account.report("A", loss("2027-02-01", 6_000_000)) == [change("A", 5_000_000, 0, 0)]
  expect account.report("B", loss("2027-05-01", 3_000_000)).is_empty()
  expect account.report("C", loss("2027-09-01", 9_000_000)).is_empty()

  expect account.withdraw("B").is_empty()
  expect account.withdraw("A") == [change("A", -5_000_000, 0, 0), change("C", 5_000_000, 0, 0)]
  expect references(account) == ["C"]
  expect account.statement.cover_left == 0
}

test "a loss that's tried on a copy leaves the account as it was" {
  account = after_late_report()
  var trial = copy account
  _ = trial.withdraw("A")
  expect references(trial) == ["B"]
  expect account == after_late_report()
}

test "losses on one date go by reference, whichever is reported first" {
  var account = Account.new(Terms { ..usual, reinstatements: 0 })
  var other_way = copy account
  expect account.report("C2", loss("2027-05-01", 5_000_000)) == [change("C2", 4_000_000, 0, 0)]
  expect account.report("C10", loss("2027-05-01", 4_000_000))
    == [change("C10", 3_000_000, 0, 0), change("C2", -2_000_000, 0, 0)]

  _ = other_way.report("C10", loss("2027-05-01", 4_000_000))
  _ = other_way.report("C2", loss("2027-05-01", 5_000_000))
  expect references(account) == ["C10", "C2"]
  expect account.statement == other_way.statement
}

test "references are compared exactly, and go in Unicode order" {
  // The two ways to write é differ. UTF-16 would put the last two the other way round.
  in_order: List<Text> = [
    " ",
    "A",
    "A ",
    "B",
    "a",
    "e\u{301}",
    "z",
    "\u{e9}",
    "\u{ff5e}",
    "\u{1f600}",
  ]
  var account = Account.new(usual)
  for at in [4, 9, 0, 7, 2, 8, 5, 1, 6, 3] {
    _ = account.report(in_order[at], loss("2027-05-01", 1))
  }

  expect references(account) == in_order
}

test "a refused entry has its own reason, and changes nothing" {
  var account = Account.new(usual)
  _ = account.report("A", loss("2027-01-15", 2_000_000))
  before = account

  expect account.report("A", loss("2027-01-15", 2_000_000)) fails :already_reported
  expect account.report("A", loss("2027-06-01", 3_000_000)) fails :already_reported
  expect account.report("", loss("2027-01-15", 2_000_000)) fails :empty_reference
  expect account.report("B", loss("2027-01-15", -0.00000001)) fails :negative_amount
  expect account.report("B", loss("2026-12-31", 2_000_000)) fails :outside_period
  expect account.report("B", loss("2028-01-01", 2_000_000)) fails :outside_period
  expect account.revise(each("a", ""), loss("2027-01-15", 2_000_000)) fails :not_on_account
  expect account.withdraw(each("Z", "")) fails :not_on_account
  expect account.revise("A", loss("2027-01-15", -1)) fails :negative_amount
  expect account.revise("A", loss("2028-01-01", 2_000_000)) fails :outside_period
  expect account == before
}

test "an entry with several faults is refused for its reference, and then for its amount" {
  var account = Account.new(usual)
  _ = account.report("A", loss("2027-01-15", 2_000_000))
  faulty = loss("2028-01-01", -1)

  expect account.report("B", faulty) fails :negative_amount
  expect account.revise("A", faulty) fails :negative_amount
  expect account.report("A", faulty) fails :already_reported
  expect account.revise("Z", faulty) fails :not_on_account
}

test "a refused entry is told what's wrong with it" {
  expect EntryError.all.map(error => (error, "{error}")) == [
    (:empty_reference, "a loss's reference can't be empty"),
    (:already_reported, "a loss with that reference is already on the account"),
    (:not_on_account, "no loss with that reference is on the account"),
    (:negative_amount, "a loss can't be negative"),
    (:outside_period, "the loss is dated outside the contract period"),
    (:total_premium_too_large, "the total premium would be more than Money can hold"),
  ]
}

const costly = Terms { ..usual, retention: 0, limit: 10_000_000_000, reinstatements: 5, rate: 5 }

test "an entry is refused if the total premium would be too large" {
  var account = Account.new(costly)
  _ = account.report("A", loss("2027-01-01", 10_000_000_000))
  expect account.statement.lines[0].premium == 50_000_000_000

  before = account
  expect account.report("B", loss("2027-01-01", 10_000_000_000)) fails :total_premium_too_large
  expect account == before

  _ = account.report("B", loss("2027-12-31", 10_000_000_000))
  expect account.statement.total_premium == 50_136_986_301.36986301

  accepted = account
  expect account.revise("B", loss("2027-01-01", 10_000_000_000)) fails :total_premium_too_large
  expect account == accepted
}

test "the total premium is tested for size at the account's prices" {
  var account = Account.new(Terms { ..costly, prices: [100, 0, 50, 50, 0] })
  for at in 0..3 {
    _ = account.report("L{at}", loss("2027-01-01", 10_000_000_000))
  }

  expect account.statement.total_premium == 75_000_000_000

  before = account
  expect account.report("L3", loss("2027-01-01", 10_000_000_000)) fails :total_premium_too_large
  expect account == before
}

test "the total premium can be as large as Money, and even a withdrawal can't take it further" {
  // Three reinstatements at 150% cost 2 micro-cents more than Money holds, before any rounding.
  limit = Money.units(Int.max_value() / 9 * 2 + 2)
  var account = Account.new(Terms { ..costly, limit, reinstatements: 3, rate: 1.5 })
  micro_cent = Money.units(1)
  amounts = [micro_cent * 3, micro_cent * 3, micro_cent * 3, micro_cent * 3, limit, limit, limit]
  for at, amount in amounts { _ = account.report("L{at}", loss("2027-01-01", amount)) }
  expect account.statement.total_premium.units == Int.max_value()

  // Each small loss saves half a micro-cent, as its premium of 4.5 rounds down.
  before = account
  expect account.withdraw("L0") fails :total_premium_too_large

  // A loss's own fault is found before the losses ahead of it are settled again.
  expect account.revise("L0", loss("2028-01-01", 1)) fails :outside_period
  expect account == before
}
