# Notes

## Rules that must always hold
1. Everything we own is handed out, and nothing is handed out twice.
2. The proposal splits at most one item, and the alternative splits none.
3. In the proposal, my points and my partner's stand exactly in the proportion of our shares.
4. The proposal gives me at least my ownership share of the whole, by my own points, and no trade would leave us both better off.
5. The proposal splits an item that we marked indivisible only if every equally good proposal splits one, though perhaps a different one, and then we're told so. Equally good means that it gives each of us the same points.
6. When an alternative is printed, no other division that splits nothing gives one of us more without giving the other less. Of the divisions for which that's true, the alternative is the closest, and its imbalance is stated exactly.
7. A sheet that doesn't spread exactly 100 points over the same items as my partner's is refused, never adjusted. Two rows that `--same` matches are the same item, and each row is paired with exactly one on the other sheet.
8. Percentages that don't add up to exactly 100 are refused, never rescaled.
9. The workable division hands out everything once, splits at most one item and never an indivisible one, and is exactly in the proportion of our shares. No other such division gives us more, and we're told that there's none only if there's none. One that gives us both 0 points doesn't count.
10. Counting a payment as points, before it's rounded, the alternative leaves us exactly in the proportion of our shares, and we're told just when that's below our shares. Getting exactly our shares isn't below them. Every payment shows the worth that it came from.
11. The report shows every match that we asked for, so that both of us can check it.
12. An item whose name in the report ends in `(indivisible)` is one that we marked with `--indivisible`.
13. Names are compared as the tables print them, so two that differ only by direction marks, or by tabs or line breaks in place of spaces, are the same name.
    - In the report and in messages, a name loses its direction marks (U+061C, U+200E, U+200F, U+202A to U+202E, and U+2066 to U+2069). It's then trimmed, and each run of tabs, CRs and LFs inside it is one space. Spaces beside such a run are kept. The report prints other control characters as U+FFFD, and has the first sheet's spelling of each item.
    - Comparing also ignores case, invisible characters, and the kind and number of spaces between words. Look-alike letters from different alphabets differ, so "Maya" with a Cyrillic а is another name.

## Other rules

### Sheets and options
- A sheet is UTF-8, and may be separated by commas, semicolons, tabs or bars, whichever follows `item` in its first row. Empty rows are skipped.
- A sheet that isn't strict CSV is refused with its line, and isn't repaired. That includes a quote in an unquoted cell (`27" mirror`), and a line that ends in CR alone.
- A name of which nothing would show is refused, on a sheet or on either side of a `--same`.
- `--same` may swap names (`A=B` and `B=A`). If the other sheet has a row with a matched row's name, it needs a match of its own, or the sheets are refused.
- A point in `--worth` needs digits on both sides. So `5.` and `.5` are refused, as are `1.500`, `+5`, `1e3` and `48,000`.
- A refusal of an option's value names the option, or else gives the name that isn't on its sheet. Any refusal of percentages says that they must add up to 100, along with the limits on each share.

### Ties and zeros
- An item that both partners gave 0 points goes to the larger owner, or to the first of two equal owners. It's never split, so it isn't labeled even if it was marked indivisible.
- The proposal keeps the exact proportion even when that helps nobody, by giving a partner something that they gave 0 points. Even then, no separate alternative is printed if the proposal splits nothing.
- Items with the same ratio keep the first sheet's order, divisible ones first, unless another order splits nothing or spares an indivisible item. That never changes anyone's points in the proposal.
- Of equally close alternatives, the one with the most points in all is chosen, then the one that moves the fewest items from the proposal, and then the one that's better for the first partner. The item that the proposal splits doesn't count as moved, though the report marks it as changed.
- Of equally good workable divisions, the alternative is chosen if it's one of them, else one that splits nothing, else any, the same on every run.

### The report
- A matched item has one line under `Ownership` even if the match was given twice, its two names are the same, or nobody values the item.
- If no division is workable, that section says so in one line, and the warning points to the alternative.
- In the workable division's table, each partner's items keep the proposal's order, and every row that differs from the proposal is marked as changed, the split row too.
- The last lines on the proposal, and on the workable division, are notes on the items that a partner receives and gave 0 points.
- A decimal beside a fraction, the worth and the payment always show two places. Each is rounded half up, and says "about" if that changed it, even to 0.00.
