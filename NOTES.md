# Notes

## Open questions
- **What is the "closest" alternative?** Taken as the smallest imbalance, leaving out any division that another whole division beats for both partners. Without that exception, the winner could be to hand each partner the things that they don't want, since 0 points to 0 is in perfect proportion.
- **Should the proportion hold even when it helps nobody?** If the larger owner already has all 100 of their points, the only way to reach the proportion is to give them something that only the other partner values. SPEC.md says "exactly", so the proposal does that, and the report points it out.
- **May points be fractions?** Taken as no: they're whole numbers from 0 to 100.
- **Do the points stay private afterward?** Taken as no. Each partner fills in a sheet alone, but the report shows both, so that either can check it.

## Rules that must always hold
1. Everything we own is handed out, and nothing is handed out twice.
2. The proposal splits at most one item, and the alternative splits none.
3. In the proposal, my points and my partner's stand exactly in the proportion of our shares.
4. The proposal gives me at least my ownership share of the whole, by my own points, and no trade would leave us both better off.
5. If something that we marked indivisible has to be split, we're told so, and it isn't split when an equally good proposal keeps it whole. Equally good means that it gives each of us the same points.
6. The alternative is the closest there is, it's never worse for both of us than another whole division, and its imbalance is stated exactly.
7. A sheet that doesn't spread exactly 100 points over the same items as my partner's is refused, never adjusted.

## Other rules
- Names of items and of partners are compared as the tables print them, without regard to case, to invisible characters, to spaces at either end, or to the kind and number of spaces between words. The first sheet's spelling is printed. The two partners' names have to differ, and a name of which nothing would show is refused.
- A sheet is UTF-8, and may be separated by commas, semicolons, tabs or bars, whichever follows `item` in its first row. Empty rows are skipped.
- An item that both partners gave 0 points goes to the larger owner, or to the first of two equal owners. It's never split, so it isn't labeled even if it was marked indivisible.
- Items with the same ratio keep the first sheet's order, divisible ones first, unless another order splits nothing or spares an indivisible item. That never changes anyone's points in the proposal.
- Of equally close alternatives, the one with the most points in all is chosen, then the one that moves the fewest items from the proposal, and then the one that's better for the first partner. The item that the proposal splits doesn't count as moved, though the report marks it as changed.
- If the proposal splits nothing, no separate alternative is printed.
- A decimal beside a fraction is rounded half up to two places, and says "about" if it isn't exact.
- Control characters in names are printed as U+FFFD.
