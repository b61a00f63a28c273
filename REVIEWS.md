# Reviews

## 2027-01-09, after `--same` was added (0b0147f)

**No bug was found.**

### What was tried
- 12,000 random runs of the built program, against a separate search of every division in exact fractions. They had up to 8 items, many ties and zeros, shares from 1:1 to the limits, swapped and repeated matches, `--indivisible` by either name, and `--worth` from 0.01 to a billion. The matches, divisions, views, imbalances, notes and payments all agreed. README.md's example prints as shown.
- Sheets with a byte-order mark, other separators, blank rows, bad quotes, lone CRs, odd points, a `Total` row or their content twice. Sheets that were cut short, linked or piped in, the report as a sheet, and a full or closed output.
- Odd shares and amounts. Names with accents, other alphabets, emoji, `=`, escapes and invisible characters, and matches that are backward or disagree.
- 100,000 rows with 40,000 matches, or with 40,000 indivisible marks. Each took under a second.

### For the owner to decide
None of these is counted as a bug, since each follows a written rule or could fairly be wanted. The first three could cost a partner something.

1. **Should the report say when the alternative and its payment leave both partners below their shares?** Maya has `Name,60` and `Mats,40`, and Noor has `Name,70` and `Mats,30`. With `--shares 65:35 --worth 48000`, the alternative gives Maya the name and Noor the mats, and "Maya pays Noor 720.00". That leaves them 58.5 and 31.5 points, against shares of 65 and 35. With the items the other way round, and Noor paying 15120.00, they'd have 71.5 and 38.5. The report doesn't mention that, and only a workable division gets the line "Each gets less than their own share of 100."
2. **Should a second `--worth` or `--shares` be refused?** The last one wins, with no warning. Adding `--worth 4800` to the command above prints "Maya pays Noor 72.00". The report shows the shares that it used, but never the worth, so the other partner can't see what the payment came from.
3. **Should `--indivisible` warn when its name means a different item on each sheet?** Maya has `Room,70` and `Studio,30`, and Noor has `Studio,50` and `Brand,50`. With `--shares 1:1 --same Room=Studio --same Studio=Brand --indivisible Studio`, Maya's `Studio` is marked, as the ticket asks. If Noor meant her own, it's split 5/6 to 1/6, and the only sign is which row has the label.
4. **Should a tab or a line break inside a name count as spacing?** `Yoga mats` on one sheet is refused against a spreadsheet cell that has a line break or a tab between those words (exit 1), and so is `--same "Yoga mats=Yoga mats"`. It takes a `--same` with that very character, or U+FFFD. NOTES.md allows this, since names are compared as the tables print them, but README.md says "whatever their case and spacing".
5. **Should Turkish capitals match?** `İsim` and `isim` are refused as different items (exit 1), as are `Işık` and `ışık`, since case follows Unicode's default rules. `--same` settles it. Neither README.md nor NOTES.md gives this exception.
