// A program with claims of its own, which sees the package as a user does. Between them, its claims
// name every definition and lemma that's public, so `stet prove` fails if one of those is lost.
import reinstatement { Account, Layer, Line, Loss, Settlement, Terms }
import time { Date }
import ../tests/helpers { usual }

fn settle_first(terms: Terms, loss: Loss) -> Settlement {
  claim if succeeds { terms.is_valid() }
  claim if succeeds { result.recovery.units == terms.part_in_layer(loss) }
  claim if succeeds {
    terms.is_premium_after(0, result.premium, result.reinstated, loss.date)
  }

  claim if succeeds { terms.is_within_ceiling(result.premium, result.reinstated) }
  claim if succeeds and terms.prices.is_empty() {
    terms.is_premium(result.premium, result.reinstated, loss.date)
  }

  claim if succeeds {
    result.cover_left.units == terms.total_cover() - result.recovery.units
  }

  claim if succeeds { terms.days_from(loss.date) >= 1 }
  claim if terms.has_fault(:negative_rate) { fails }

  // The first loss is charged at the first price.
  claim if succeeds {
    amount = result.reinstated.units
    terms.priced(0, amount) == terms.part_in(0, 0, amount) * terms.price(0)
  }

  var layer = Layer.new(terms)
  paid = layer.settle(loss)
  proof terms.spans_two(0, paid.reinstated.units)
  paid
}

fn report_first(terms: Terms, loss: Loss) -> Line {
  claim if succeeds { result.loss() == loss }
  claim if succeeds {
    terms.is_premium_after(0, result.premium, result.reinstated, loss.date)
  }

  var account = Account.new(terms)
  _ = account.report("A", loss)
  account.statement.lines[0]
}

fn main() -> u8 {
  loss = Loss { date: Date { year: 2027, month: 4, day: 1 }, amount: 4_000_000 }
  if settle_first(usual, loss).premium == report_first(usual, loss).premium { 0 } else { 1 }
}
