# Notes

## Open questions
1. **Two of the spec's rules can disagree, by up to half a micro-cent. Which should win?** A premium
   is rounded half-to-even, and it also never exceeds the original premium scaled by the fraction of
   the limit reinstated. But reinstating 3 micro-cents at a rate of 50% on the first day costs exactly
   1.5, which is also that ceiling, and half-to-even makes it 2. Here the rounding wins, as it's what
   an auditor recomputes, and the ceiling is read as an amount of money, rounded the same way. The two
   rules agree whenever the ceiling is a whole number of micro-cents, as it is for amounts in whole
   cents at a rate of up to six decimal places. The original premium in that ceiling is the unrounded
   rate times the limit. With a limit of 5 micro-cents in the example, `original_premium()` rounds 2.5
   to 2, and three fifths of that would be only 1.2. It needn't be a tie or a tiny amount: reinstating
   1,000,000.02 at 8.33333% on the first day costs 83,333.30166667, against a ceiling of
   83,333.301666666. The alternative is to round down whenever the ceiling would be passed.
2. **Is "the premium rate" a rate on line?** It's taken to be, since the spec has no other way to state
   the original premium: that premium is the rate times the limit, and every reinstatement is charged
   at 100% of it, pro rata. A rate above 100% is accepted, so writing 12.5 for 12.5% charges a hundred
   times too much. The alternative is to refuse a rate above 1.
3. **Does the day of the loss count as time left?** It does here, so a loss on the first day pays for
   the whole period, and one on the last day pays for one day.
4. **Should losses be settled in date order?** The spec speaks of the cover unused when a loss
   "arrives", so they're settled in the order given, whatever their dates. The order can change which
   losses recover and which are reinstated, and so the premiums. On README.md's layer, two full losses
   dated January 15 and December 15 cost about 601,027 in that order, and 29,110 in the other. The
   alternative is to refuse a loss that's dated before the last one settled, so that callers must sort.
5. **Should a layer be impossible to copy?** It's an ordinary value here, so an analyst can try a loss
   on a copy. But a program that settles on a copy by mistake, such as one that a getter returned, pays
   the same cover again, and may get no warning. The alternative is `unique type Layer`, which makes
   that a compile error, and also stops every program from copying or comparing layers.
6. **Can the same loss be given twice?** A loss has only a date and an amount, and two real losses can
   share both, so each is settled. A feed that repeats one is paid and charged twice, within the caps.
   The alternative is to give each loss an id, and refuse an id that has been settled.

## Rules that must always hold
1. A loss recovers its part above the retention, up to the limit, and never more than the cover that's
   unused when it arrives.
2. Recoveries over the whole contract never exceed the limit times one plus the number of
   reinstatements.
3. Nobody pays to reinstate more than the loss used up, or more than the reinstatements allow.
4. Each reinstatement premium is its exact value rounded once, half-to-even, so it's within half a
   micro-cent of that value.
5. No reinstatement premium exceeds the original premium scaled by the fraction of the limit
   reinstated (see question 1).
6. A loss that's refused changes nothing.
7. A layer's terms never change, and what it has recovered never falls.
8. A refusal names a fault that the terms or the loss really have, in its error and in its words.

## Other rules
- If terms or a loss have several faults, the refusal names just one of them.
