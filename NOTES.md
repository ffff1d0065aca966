# Notes

## Open questions
None.

## Rules that must always hold
1. A loss recovers its part above the retention, up to the limit, and never more than the cover that's
   unused when it arrives.
2. Recoveries over the whole contract never exceed the limit times one plus the number of
   reinstatements.
3. Nobody pays to reinstate more than the loss used up, or more than the reinstatements allow.
4. Each reinstatement premium is its exact value rounded once, half-to-even, so it's within half a
   micro-cent of that value.
5. No reinstatement premium exceeds its ceiling: the unrounded rate times the limit, scaled by the
   fraction of the limit reinstated, and then rounded as a premium is.
6. A loss or an entry that's refused changes nothing.
7. A layer's terms never change, and what it has recovered never falls. An account's terms never
   change either, but its totals can fall.
8. A refusal names a fault that the terms, the loss or the entry really have, in its error and in its
   words.
9. An account's statement depends only on the terms and the losses now on it, never on the entries
   that led there. It's what a fresh layer gives for those losses in the account's order, so rules 1
   to 5 hold for it. Each total is the sum of the figures listed.
10. For each reference, all the adjustments ever returned add up exactly to its figures on the
    statement, or to zero if it's withdrawn.
11. Prices change only premiums, and never a recovery, an amount reinstated or the cover left.
12. Cover that's reinstated free costs nothing.
13. Terms with no prices charge every reinstatement in full.
14. Terms that any version of the package saved open as the same terms, whatever they were kept in.
15. Terms that this package saves and reads back never lose their prices. A format that can't hold
    them refuses the terms.
16. A program from before there were prices builds unchanged and gives the same answers, unless
    README.md names it as an exception.

## Other rules
The owner decided these:
- Rounding wins over the unrounded ceiling. Reinstating 3 micro-cents at 50% on the first day costs
  exactly 1.5, which is also that ceiling, and 2 is charged.
- The rate is a rate on line, and may be above 100%.
- Both end days of the period count, and so does the day of the loss.
- A plain layer settles losses in the order given. In an account, a loss "arrives" at its place in the
  account's order: by date, and then by reference, character by character in Unicode order.
- Layers can be copied, and so can accounts, to try out a loss. A copy has its own cover.
- Only an account has references and refuses repeats.
- References aren't trimmed or normalized, so "A", "a" and "A " are three losses, and " " isn't empty.
- A price above 100 is refused, since the ceiling on a premium must hold (rule 5).
- An account's total premium is tested for size at its prices, so lower prices can let in an entry
  that full ones would refuse.

On prices:
- The terms list no prices, or one for each reinstatement, in order. Each is a whole percentage of the
  full price, from 0 to 100, and they may rise or fall. Any other list is refused.
- Each limit's worth of cover that's reinstated is one reinstatement, even if it's free.
- A loss that spans two reinstatements pays for each part at its own price. The parts are added up
  exactly, and then rounded once.
- The original premium ignores prices, so it has to fit in `Money` even if every reinstatement is free.
- Terms print their prices only if they have some. Saved terms always list them, and those that were
  saved without the list open with no prices.

These fill gaps:
- If terms, a loss or an entry have several faults, the refusal names just one of them.
- Revising or withdrawing the empty reference is refused because it isn't on the account.
- A withdrawal, like any entry, is refused if it would make the total premium too large. It can raise
  the total by micro-cents, when the reinstatement passes to losses whose premiums round up.
