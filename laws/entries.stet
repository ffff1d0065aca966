// Laws about any run of entries on one account, and the adjustments that it hands out.

part of proved

pub type Entry = report(Text, Loss) | revise(Text, Loss) | withdraw(Text)

// Makes any entries on a new account, going on after a refusal, and returns it with all the
// adjustments that were handed out.
pub fn enter_all(terms: Terms, entries: [Entry]) -> (Account, List<Adjustment>) {
  claim succeeds == terms.is_valid()

  // A reference's adjustments add up to its figures on the statement, or to zero if it isn't there.
  claim if succeeds {
    every line in result.0.statement.lines {
      billed(result.1, line.reference)
        == (line.recovery.units, line.reinstated.units, line.premium.units)
    }
  }

  claim if succeeds {
    every reference: Text {
      result.0.statement.lines.any(line => line.reference == reference)
        or billed(result.1, reference) == (0, 0, 0)
    }
  }

  // However often a loss is revised, it's never paid more than the limit, and no more is ever taken
  // back or refunded for it than was paid or charged.
  claim if succeeds {
    every reference: Text {
      (recovery, reinstated, premium) = billed(result.1, reference)
      0 <= reinstated <= recovery <= terms.limit.units and premium >= 0
    }
  }

  // Nor can withdrawing losses and reporting them afresh get more out of the contract than it has.
  claim if succeeds {
    result.0.statement.total_recovery.units <= terms.limit.units * (1 + terms.reinstatements)
      and result.0.statement.total_reinstated.units <= terms.limit.units * terms.reinstatements
  }

  var book = Account.new(terms), adjustments = List<Adjustment>()
  for entry in entries {
    invariant book.terms == terms
    invariant every reference: Text {
      every figure: Figure {
        account.adjusted(adjustments, reference, figure)
          == account.listed(book.statement.lines, reference, figure)
      }
    }

    made = enter(edit book, entry) catch _ { continue }
    adjustments.extend(made)
  }

  spec lines = book.statement.lines
  prove every reference: Text {
    billed(adjustments, reference)
      == (
        account.listed(lines, reference, :recovery),
        account.listed(lines, reference, :reinstated),
        account.listed(lines, reference, :premium),
      )
  }

  prove every at, line in lines {
    billed(adjustments, line.reference)
      == (line.recovery.units, line.reinstated.units, line.premium.units)
  } by {
    listed_once(lines, at)
  }

  proof reinstated_so_far(terms, lines, lines.size)
  (book, adjustments)
}

fn enter(edit book: Account, entry: Entry) -> List<Adjustment> {
  match entry {
    :report(reference, loss) => book.report(reference, loss)
    :revise(reference, loss) => book.revise(reference, loss)
    :withdraw(reference) => book.withdraw(reference)
  }
}

// What a reference's changes in recovery, amount reinstated and premium add up to, in micro-cents.
spec fn billed(adjustments: [Adjustment], reference: Str) -> (Int, Int, Int) {
  its_own = adjustments.filter(each => each.reference == reference)
  (
    its_own.sum(each => each.recovery.units),
    its_own.sum(each => each.reinstated.units),
    its_own.sum(each => each.premium.units),
  )
}
