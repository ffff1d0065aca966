# Reviews

## 2027-01-07, at c3ea929
Two bugs, both in programs from before there were prices. I found no wrong recovery, premium or
adjustment.

### What I tried
Every trial was a separate program that added the package with `stet add`.
- 40,000 contracts and 513,000 losses and entries, against a ledger in exact fractions that shares no
  code with the package. They had 22,000 rounding ties, the largest amounts and rates, periods from
  one day to 9,999 years, rising and falling prices, bad terms and entries, and odd Unicode references.
  Every figure, adjustment and refusal agreed.
- Reading odd amounts and odd JSON terms, saving a statement, writing to a layer's or an account's
  fields, entries on a copy, and passing an account one of its own references. The demos print what
  README.md says.
- Speed. A million priced losses on a layer take 0.05 s. Reporting 2,000 to an account takes 0.15 s,
  10,000 take 4 s and 20,000 take 18 s.
- The same callers and saved data with the package before prices (53b4feb) and now.

### Bugs
Both use these terms, with no prices: a retention of 1,000,000, a limit of 5,000,000, one
reinstatement, a rate of 0.125, and January 1 to December 31, 2027.

**1. A list of terms that was saved as bytes before prices no longer opens.** With
`data Book { treaties: List<Terms> }` and `Book is Bytes`, the package at 53b4feb saves a book of just
those terms as this, in hex, and reads it back:

    814bd4a106e432953e97559265866deeeb1c00a2941a1d1953511d00407a10f35a0119bf521e00406352bfc601

- Right answer: `bytes.try_decode<Book>` returns that book, with no prices. README.md says of an older
  program that "the terms that it saved still open", and NOTES.md says so too.
- What happens: the program compiles as before, and `try_decode` returns none, so the whole saved book
  is unreadable. A list of two fails too. Old bytes do open if the terms are in a field, an optional,
  a Set, a Map or a list of the caller's own records, and so does an old list in JSON.

**2. A program that reads its terms from CSV, or from flat JSON, no longer compiles.** It declares
`data Treaty { name: Text, terms: format.Flat<Terms> }` and `Treaty is csv.Csv`, reads this with
`csv.decode<Treaty>(text, ',')`, and settles a loss of 4,000,000 on April 1:

    name,retention,limit,reinstatements,rate,first_day,last_day
    X,1000000,5000000,1,0.125,2027-01-01,2027-12-31

- Right answer: a premium of 282534.24657534, which it prints at 53b4feb. The ticket says "Programs
  that use the package today needn't change", and README.md's exceptions don't name this one.
- What happens: `error: refused: This can't be flattened, because it isn't written as members of its
  own`. The same record with `Treaty is Json` worked at 53b4feb and now gets the same error, from
  `json.decode` or `json.encode`.

### For the owner to decide
These aren't bugs, but I tried each, and each could hurt a user.
- **A misspelled `prices` is charged in full.** `json.decode` reads those terms with `"price":[0]` as
  having no prices, so a full loss on January 1 costs 625,000 and not 0. `json.decode_strict` refuses
  it. Should README.md tell users to read terms that way?
- **A copy has its own cover.** If `book.layer()` returns those terms' layer, three calls of
  `book.layer().settle(loss)` recover 15,000,000 from a cover of 10,000,000. In a loop, `stet check`
  only warns that the copy may be slow. README.md describes the trap, and NOTES.md allows copies.
- **A stray space pays a loss twice.** An account takes "A" and "A " as two losses, as NOTES.md says.
- **A price above 100 is refused,** so a treaty at 125% can't be entered. That's NOTES.md's open
  question.
- **At huge amounts, prices can change what an account recovers,** by deciding which entries fit. With
  no retention, a limit of 30 billion, a rate of 200% and two full losses on January 1, it recovers 60
  billion at prices of 50 and 50. At 100 and 100 it refuses the second loss.
