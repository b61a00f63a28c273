# Notes

## Open questions
- **What is the "closest" alternative?** Taken as the smallest imbalance, leaving out any division that another whole division beats for both partners. Without that exception, the winner could be to hand each partner the things that they don't want, since 0 points to 0 is in perfect proportion.
- **May the alternative cost one partner points, and gain the other nothing?** Taken as yes, if that's closer to the proportion. Say Maya values two items at 50 and 50, Noor at 70 and 30, and they own 60:40. The alternative gives Noor the item worth 30 to her, though swapping would give her 70 and leave Maya at 50, and the report doesn't mention the swap. It can even give a partner nothing, while the other gets an item that they gave 0 points, which is noted. Leaving out such divisions would waste nothing, but the imbalance would be larger: 22 points in that example, and not 2.
- **Should the proportion hold even when it helps nobody?** If the larger owner already has all 100 of their points, the only way to reach the proportion is to give them something that only the other partner values. SPEC.md says "exactly", so the proposal does that, and the report points it out.
- **May points be fractions?** Taken as no: they're whole numbers from 0 to 100.
- **Do the points stay private afterward?** Taken as no. Each partner fills in a sheet alone, but the report shows both, so that either can check it.
- **Must shares that are written with % add up to 100?** Taken as no: the sign is ignored, and only the proportion counts. So a slip such as `60%:50%` is divided as 6:5, and `0.6:40%` as 3:200. The report's first line shows the ownership that was used. They could be refused instead.
- **Should a sheet that isn't strict CSV be repaired?** Taken as no. A quote in an unquoted cell (`27" mirror`, even between tabs) or a line that ends in CR alone is refused, with its line. Repairing would save the partner an edit, but a stray quote can also be the only sign of a damaged row.
- **Are letters that look alike the same letter?** Taken as no. "Maya" with a Cyrillic а is another name, so two partners or items can still look the same in the report. Treating them as one would need a table of such letters, and could refuse real names.

## Rules that must always hold
1. Everything we own is handed out, and nothing is handed out twice.
2. The proposal splits at most one item, and the alternative splits none.
3. In the proposal, my points and my partner's stand exactly in the proportion of our shares.
4. The proposal gives me at least my ownership share of the whole, by my own points, and no trade would leave us both better off.
5. If something that we marked indivisible has to be split, we're told so, and it isn't split when an equally good proposal keeps it whole. Equally good means that it gives each of us the same points.
6. The alternative is the closest there is, it's never worse for both of us than another whole division, and its imbalance is stated exactly.
7. A sheet that doesn't spread exactly 100 points over the same items as my partner's is refused, never adjusted.

## Other rules
- Names of items and of partners are compared as the tables print them, without regard to case, to invisible characters, to spaces at either end, or to the kind and number of spaces between words. The first sheet's spelling is printed. The two partners' names have to differ, and a name of which nothing would show is refused.
- A sheet is UTF-8, and may be separated by commas, semicolons, tabs or bars, whichever follows `item` in its first row. Empty rows are skipped.
- An item that both partners gave 0 points goes to the larger owner, or to the first of two equal owners. It's never split, so it isn't labeled even if it was marked indivisible.
- Items with the same ratio keep the first sheet's order, divisible ones first, unless another order splits nothing or spares an indivisible item. That never changes anyone's points in the proposal.
- Of equally close alternatives, the one with the most points in all is chosen, then the one that moves the fewest items from the proposal, and then the one that's better for the first partner. The item that the proposal splits doesn't count as moved, though the report marks it as changed.
- If the proposal splits nothing, no separate alternative is printed.
- A decimal beside a fraction is rounded half up to two places, and says "about" if it isn't exact.
- Control characters in names are printed as U+FFFD. So are direction marks, except that the tables leave out the invisible ones.
