// Laws that prices change only premiums.

part of proved

// Two layers whose terms differ only in their prices accept the same losses, and give the same
// settlements apart from the premiums.
pub fn prices_change_only_premiums(terms: Terms, other: Terms, losses: [Loss]) -> Bool {
  proved require terms.is_valid(), other.is_valid(), differ_only_in_prices(terms, other)

  claim succeeds and result

  var ours = Layer.new(terms), theirs = Layer.new(other)
  for loss in losses {
    invariant ours.terms == terms and theirs.terms == other and ours.recovered == theirs.recovered

    if settle_without_premium(edit ours, loss) != settle_without_premium(edit theirs, loss) {
      return false
    }
  }

  ours.cover_left() == theirs.cover_left() and ours.original_premium() == theirs.original_premium()
}

fn settle_without_premium(edit layer: Layer, loss: Loss) -> Settlement? {
  paid = layer.settle(loss) catch _ { return none }
  Settlement { ..paid, premium: 0 }
}

spec fn differ_only_in_prices(a: Terms, b: Terms) -> Bool { a == Terms { ..b, prices: a.prices } }

// The same goes for two accounts that have the same losses.
pub proof fn prices_change_only_an_accounts_premiums(a: Account, b: Account) {
  require differ_only_in_prices(a.terms, b.terms)
  require account.has_same_losses(a.statement.lines, b.statement.lines)

  claim every at, line in a.statement.lines {
    b.statement.lines[at] == Line { ..line, premium: b.statement.lines[at].premium }
  }

  same_cover(a.terms, b.terms, a.statement.lines, b.statement.lines, a.statement.lines.size)
}
