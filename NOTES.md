# Notes

## Open questions
None.

## Rules that must always hold
1. Everything we own is handed out, and nothing is handed out twice.
2. The proposal splits at most one item, and the alternative splits none.
3. In the proposal, my points and my partner's stand exactly in the proportion of our shares.
4. The proposal gives me at least my ownership share of the whole, by my own points, and no trade would leave us both better off.
5. If something that we marked indivisible has to be split, we're told so, and it isn't split when an equally good proposal keeps it whole. Equally good means that it gives each of us the same points.
6. When an alternative is printed, no other division that splits nothing gives one of us more without giving the other less. Of the divisions for which that's true, the alternative is the closest, and its imbalance is stated exactly.
7. A sheet that doesn't spread exactly 100 points over the same items as my partner's is refused, never adjusted. Two rows that `--same` matches are the same item, and each row is paired with exactly one on the other sheet.
8. Percentages that don't add up to exactly 100 are refused, never rescaled.
9. The workable division hands out everything once, splits at most one item and never an indivisible one, and is exactly in the proportion of our shares.
10. No workable division gives us more than the one that's printed, and we're told that there's none only if there's none. One that gives us both 0 points doesn't count.
11. Counting the payment as points, before it's rounded, the alternative leaves us exactly in the proportion of our shares.
12. The report shows every match that we asked for, so that both of us can check it.
13. Without `--same`, no answer depends on that option: items are matched by name alone.
14. Every payment shows the worth that it came from, and we're told just when it leaves us below our shares. That counts it as points before it's rounded, and getting exactly our shares isn't below them.
15. Two names that differ only by direction marks, or by tabs or line breaks in place of spaces, are the same name.
16. An item whose name in the report ends in `(indivisible)` is one that we marked with `--indivisible`.

## Other rules
- If either share has a % sign, both are percentages. Any refusal of them exits with 2, prints no report, and says that percentages must add up to 100, along with the limits on each share. Shares with no % sign are a proportion.
- Points are whole numbers from 0 to 100.
- Names of items and of partners are compared as the tables print them, without regard to case, to invisible characters, to spaces at either end, or to the kind and number of spaces between words. The first sheet's spelling is printed. The two partners' names have to differ, and a name of which nothing would show is refused.
- `--same FIRST=SECOND` makes one item of the first sheet's FIRST and the second sheet's SECOND. The value is cut at its first `=`. If it has none, or a side of which nothing would show, the command exits with 2 and names `--same`. A name that isn't on its own sheet exits with 1, and is given.
- A row that `--same` mentions is no longer matched by its name. So names may be swapped (`A=B` and `B=A`), and if the other sheet has a row of that name, it needs a match of its own, or the sheets are refused.
- Each matched item has one line directly under `Ownership`, in the first sheet's order and with each sheet's own spelling. That holds even if the match was given twice, its two names are the same, or nobody values the item.
- `--indivisible` takes either sheet's name for an item. A name that's on both sheets means the first sheet's item.
- Look-alike letters from different alphabets are different letters, so "Maya" with a Cyrillic а is another name.
- A sheet is UTF-8, and may be separated by commas, semicolons, tabs or bars, whichever follows `item` in its first row. Empty rows are skipped.
- A sheet that isn't strict CSV is refused with its line, and isn't repaired. That includes a quote in an unquoted cell (`27" mirror`), and a line that ends in CR alone.
- An item that both partners gave 0 points goes to the larger owner, or to the first of two equal owners. It's never split, so it isn't labeled even if it was marked indivisible.
- Items with the same ratio keep the first sheet's order, divisible ones first, unless another order splits nothing or spares an indivisible item. That never changes anyone's points in the proposal.
- The proposal keeps the exact proportion even when that helps nobody, by giving a partner something that they gave 0 points. The report has a note that says so.
- One whole division beats another if it gives one partner more and the other at least as much, each by their own points. Two that give each partner the same points don't beat each other.
- The "closest" alternative has the least imbalance of the whole divisions that none beats, even where a beaten one is closer, or exactly in proportion. So it never gives a partner an item that they gave 0 points and the other values.
- Of equally close alternatives, the one with the most points in all is chosen, then the one that moves the fewest items from the proposal, and then the one that's better for the first partner. The item that the proposal splits doesn't count as moved, though the report marks it as changed.
- If the proposal splits nothing, no separate alternative is printed, even if the proposal gives someone an item that they don't value.
- The best workable division is printed only when the proposal would split an indivisible item, between the proposal and the alternative. If there's one, the warning points to it. If there's none, the section says so in one line, and the warning points to the alternative.
- Of equally good workable divisions, the alternative is chosen if it's one of them, else one that splits nothing, else any, the same on every run.
- In the workable division's table, each partner's items keep the proposal's order, and every row that differs from the proposal is marked as changed, the split row too.
- After the workable division, the report says what each partner gives up against the proposal. Then, where they apply, it says that each gets less than their own share of 100, that the alternative beats this division, and which items a partner receives and gave 0 points.
- `--worth` never changes a division. It adds the worth and the payment at the end, just when an alternative is printed and has an imbalance. Both always show two decimals. The payment is rounded once, half up, and says "about" if rounding changed it, even to 0.00.
- The amount after `--worth` is digits, with one or two more after a point if it has one, above 0 and at most a billion. So `5.`, `.5`, `1.500`, `+5` and `1e3` are refused, as `48,000` is: the command exits with 2, prints no report, and names `--worth`.
- The report shows both partners' points.
- A decimal beside a fraction is rounded half up to two places, and says "about" if it isn't exact.
- In the report and in messages, a name is printed as if its direction marks (U+061C, U+200E, U+200F, U+202A to U+202E, and U+2066 to U+2069) had never been there. It's then trimmed, and each run of tabs, CRs and LFs inside it is one space. Spaces beside such a run are kept.
- The report prints other control characters in names as U+FFFD.
