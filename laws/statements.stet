// Laws that an account's statement depends only on its terms and losses.

part of proved

// Two accounts with the same terms and losses have the same statement, however they came by them.
pub proof fn history_is_ignored(a: Account, b: Account) {
  require a.terms == b.terms
  require is_permutation(account.losses_of(a.statement.lines), account.losses_of(b.statement.lines))

  claim a.statement == b.statement

  (ours, theirs) = (a.statement.lines, b.statement.lines)
  permutation_sorted(
    account.losses_of(ours),
    account.losses_of(theirs),
    (x, y) => account.comes_before(x, y),
  )
  same_figures(a.terms, ours, theirs, ours.size)
}

// A fresh layer, given an account's losses in the order listed, accepts each and pays just what the
// statement shows.
pub fn agrees_with_a_layer(book: Account) -> Bool {
  spec lines = book.statement.lines

  claim succeeds and result

  var layer = Layer.new(book.terms)
  for done, line in book.statement.lines {
    invariant layer.recovered.units
      == book.terms.total_cover() - account.cover_before(book.terms, lines, done)

    spec earlier = layer.recovered.units
    paid = layer.settle(Loss { date: line.date, amount: line.amount })
    proof account.only_one_premium(book.terms, earlier, paid.premium, paid.reinstated, line.date)
    proof account.only_one_premium(book.terms, earlier, line.premium, line.reinstated, line.date)
    Line { recovery, reinstated, premium, cover_left, .. } = line
    if paid != Settlement { recovery, reinstated, premium, cover_left } { return false }
  }

  layer.recovered == book.statement.total_recovery
    and layer.cover_left() == book.statement.cover_left
}
