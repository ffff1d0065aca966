# Reviews

## 2027-01-07, at c3ea929
Two bugs, both in programs from before there were prices. I found no wrong recovery, premium or
adjustment.

### What I tried
Every trial was a separate program that added the package with `stet add`.
- 40,000 contracts and 513,000 losses and entries, against a ledger in exact fractions that shares no
  code with the package. They had 22,000 rounding ties, the largest amounts and rates, periods from
  one day to 9,999 years, rising and falling prices, bad terms and entries, and odd Unicode references.
  Every figure, adjustment and refusal agreed.
- Reading odd amounts and odd JSON terms, saving a statement, writing to a layer's or an account's
  fields, entries on a copy, and passing an account one of its own references. The demos print what
  README.md says.
- Speed. A million priced losses on a layer take 0.05 s. Reporting 2,000 to an account takes 0.15 s,
  10,000 take 4 s and 20,000 take 18 s.
- The same callers and saved data with the package before prices (53b4feb) and now.

### Bugs
Both use these terms, with no prices: a retention of 1,000,000, a limit of 5,000,000, one
reinstatement, a rate of 0.125, and January 1 to December 31, 2027.

**1. A list of terms that was saved as bytes before prices no longer opens.** With
`data Book { treaties: List<Terms> }` and `Book is Bytes`, the package at 53b4feb saves a book of just
those terms as this, in hex, and reads it back:

    814bd4a106e432953e97559265866deeeb1c00a2941a1d1953511d00407a10f35a0119bf521e00406352bfc601

- Right answer: `bytes.try_decode<Book>` returns that book, with no prices. README.md says of an older
  program that "the terms that it saved still open", and NOTES.md says so too.
- What happens: the program compiles as before, and `try_decode` returns none, so the whole saved book
  is unreadable. A list of two fails too. Old bytes do open if the terms are in a field, an optional,
  a Set, a Map or a list of the caller's own records, and so does an old list in JSON.

**2. A program that reads its terms from CSV, or from flat JSON, no longer compiles.** It declares
`data Treaty { name: Text, terms: format.Flat<Terms> }` and `Treaty is csv.Csv`, reads this with
`csv.decode<Treaty>(text, ',')`, and settles a loss of 4,000,000 on April 1:

    name,retention,limit,reinstatements,rate,first_day,last_day
    X,1000000,5000000,1,0.125,2027-01-01,2027-12-31

- Right answer: a premium of 282534.24657534, which it prints at 53b4feb. The ticket says "Programs
  that use the package today needn't change", and README.md's exceptions don't name this one.
- What happens: `error: refused: This can't be flattened, because it isn't written as members of its
  own`. The same record with `Treaty is Json` worked at 53b4feb and now gets the same error, from
  `json.decode` or `json.encode`.

### For the owner to decide
These aren't bugs, but I tried each, and each could hurt a user.
- **A misspelled `prices` is charged in full.** `json.decode` reads those terms with `"price":[0]` as
  having no prices, so a full loss on January 1 costs 625,000 and not 0. `json.decode_strict` refuses
  it. Should README.md tell users to read terms that way?
- **A copy has its own cover.** If `book.layer()` returns those terms' layer, three calls of
  `book.layer().settle(loss)` recover 15,000,000 from a cover of 10,000,000. In a loop, `stet check`
  only warns that the copy may be slow. README.md describes the trap, and NOTES.md allows copies.
- **A stray space pays a loss twice.** An account takes "A" and "A " as two losses, as NOTES.md says.
- **A price above 100 is refused,** so a treaty at 125% can't be entered. That's NOTES.md's open
  question.
- **At huge amounts, prices can change what an account recovers,** by deciding which entries fit. With
  no retention, a limit of 30 billion, a rate of 200% and two full losses on January 1, it recovers 60
  billion at prices of 50 and 50. At 100 and 100 it refuses the second loss.

## 2027-01-07, second review, at aacd8c0
One new bug, again in programs from before there were prices, and more inputs for bug 1. The code
hasn't changed since the first review, so bugs 1 and 2 are still open. I didn't repeat its ledger.

### What I tried
Separate programs that added the package, most of them both before prices (53b4feb) and now.
- Upgrading a program that had been released, and had recorded its saved types. That found bug 3.
- Terms saved in 12 more shapes, as bytes and JSON, with each version reading what the other wrote.
- Printing and logging terms, alone and inside other values, and using them as keys. Nothing changed.
- Callers' own proofs: that saved terms read back, that a call never panics, and `must terminate`,
  `must be proved` and `must only panic explicitly`. Those all still pass.
- A caller's function that's exported to Python. It gives the premiums of the ticket's case 4, with no
  prices and with a price of 75.
- Odd prices in JSON. 62.5, 0.5, "50", a number over 64 bits and a repeated list are all refused.
- Speed. With no prices, 15 million losses take about 0.23 s, as they did before. Reporting, revising
  and withdrawing 2,000 losses takes 0.4 s with 2,000 prices, and 7.5 s with a million.

### Bugs
**3. A released program that saves its terms no longer builds.** Its src/main.stet has this, and a
`main` that calls `bytes.encode` on one treaty with no prices:

    data Treaty { terms: Terms }
    Treaty is Bytes

With the package at 53b4feb, run `stet accept`, without which `stet release` refuses such a program,
and release it. Then `stet add` today's package, and run `stet build`.

- Right answer: it builds. The ticket says "Programs that use the package today needn't change", and
  README.md's exceptions don't name this one. It does build with the package at 9220c73, which already
  has prices.
- What happens: `stet check`, `build`, `test` and `release` all fail, with two `old-bytes` errors:
  "`Treaty.terms` is now read through a conversion" and "`Treaty.terms` used to hold a `Terms`, and
  would now read it as a `SavedTerms`". A plain `stet accept` is refused too. The build fails in the
  same way with `Treaty is Json { is_saved = true }`.
- The program builds again once its author vouches for both changes, by the words that the errors give
  for `stet accept`. README.md doesn't say that this is needed, or whether it's safe.
- With `terms: List<Terms>` in bytes, vouching is refused as well. The error only offers to migrate the
  field, or to give up the old data as `lost`.

**More of bug 1.** Old bytes also come back as none if the field is a `[Terms; 2]`, a `Deque<Terms>` or
a `List<List<Terms>>`, holding that bug's terms. They open from a case, a tuple, a Box, a Frozen, an
empty list, and a list of optionals, cases, tuples or Frozens. All 12 shapes open from old JSON.

### For the owner to decide
I tried each of these, with the first review's terms.
- **Older code drops prices without a word.** With `prices: [0]`, a full loss on January 1 costs 0. It
  costs 625,000 if the terms pass through a helper that rebuilds them from the six old fields, and
  `stet check` gives no warning. It also costs 625,000 if a program that's still on the old package
  reads those terms by `json.decode`. Should README.md warn of both?
- **An upgrade can't be rolled back once terms are saved as bytes.** The old package reads today's
  bytes as none, even for terms with no prices. NOTES.md says that saved terms always list their
  prices, but not that this follows.
- **README.md's list of programs that need an edit misses one.** A caller's claim that `Layer.new`
  accepts any terms whose six old fields are sound was proved before. It's now false, since the prices
  could be bad. That comes with the ticket's refusals, so I don't count it as a bug.
