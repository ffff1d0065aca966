# Notes

## Open questions
None.

## Rules that must always hold
1. A loss recovers its part above the retention, up to the limit, and never more than the cover that's
   unused when it arrives.
2. Recoveries over the whole contract never exceed the limit times one plus the number of
   reinstatements.
3. Nobody pays to reinstate more than the loss used up, or more than the reinstatements allow.
4. Each reinstatement premium is its exact value rounded once, half-to-even, so it's within half a
   micro-cent of that value.
5. No reinstatement premium exceeds its ceiling: the unrounded rate times the limit, scaled by the
   fraction of the limit reinstated, and then rounded as a premium is. The owner decided that rounding
   wins over the unrounded ceiling. Reinstating 3 micro-cents at a rate of 50% on the first day costs
   exactly 1.5, which is also that ceiling, and 2 is charged.
6. A refusal changes nothing. Its error and its words name a fault that the terms, the loss or the
   entry really have, and just one if they have several.
7. The terms of a layer or an account never change. What a layer has recovered never falls, though an
   account's totals can.
8. An account's statement depends only on the terms and the losses now on it, never on the entries
   that led there. It's what a fresh layer gives for those losses in the account's order, so rules 1
   to 5 hold for it. Each total is the sum of the figures listed.
9. For each reference, all the adjustments ever returned add up exactly to its figures on the
   statement, or to zero if it's withdrawn.
10. Prices change only premiums, and never a recovery, an amount reinstated or the cover left. Cover
    that's reinstated free costs nothing, and terms with no prices charge every reinstatement in full.
11. Terms that any version of the package saved open as the same terms, with any prices that they had,
    whatever they were kept in. A format that can't hold prices refuses the terms.
12. A program from before there were prices builds unchanged and gives the same answers, unless
    README.md names it as an exception.

## Other rules
- The rate may be above 100%.
- The original premium has to fit in `Money` even if every reinstatement is free.
- Terms print their prices only if they have some.
- References aren't trimmed or normalized, so "A", "a" and "A " are three losses, and " " isn't empty.
- Revising or withdrawing the empty reference is refused because it isn't on the account.
- A withdrawal, like any entry, is refused if it would make the total premium too large. It can raise
  the total by micro-cents, when the reinstatement passes to losses whose premiums round up.
