# Reviews

## 2027-01-09, after `--same` was added (0b0147f)

**No bug was found.**

### What was tried
- 12,000 random runs of the built program, against a separate search of every division in exact fractions. They had up to 8 items, many ties and zeros, shares from 1:1 to the limits, swapped and repeated matches, `--indivisible` by either name, and `--worth` from 0.01 to a billion. The matches, divisions, views, imbalances, notes and payments all agreed. README.md's example prints as shown.
- Sheets with a byte-order mark, other separators, blank rows, bad quotes, lone CRs, odd points, a `Total` row or their content twice. Sheets that were cut short, linked or piped in, the report as a sheet, and a full or closed output.
- Odd shares and amounts. Names with accents, other alphabets, emoji, `=`, escapes and invisible characters, and matches that are backward or disagree.
- 100,000 rows with 40,000 matches, or with 40,000 indivisible marks. Each took under a second.

### For the owner to decide
None of these is counted as a bug, since each follows a written rule or could fairly be wanted. The first three could cost a partner something.

1. **Should the report say when the alternative and its payment leave both partners below their shares?** Maya has `Name,60` and `Mats,40`, and Noor has `Name,70` and `Mats,30`. With `--shares 65:35 --worth 48000`, the alternative gives Maya the name and Noor the mats, and "Maya pays Noor 720.00". That leaves them 58.5 and 31.5 points, against shares of 65 and 35. With the items the other way round, and Noor paying 15120.00, they'd have 71.5 and 38.5. The report doesn't mention that, and only a workable division gets the line "Each gets less than their own share of 100."
2. **Should a second `--worth` or `--shares` be refused?** The last one wins, with no warning. Adding `--worth 4800` to the command above prints "Maya pays Noor 72.00". The report shows the shares that it used, but never the worth, so the other partner can't see what the payment came from.
3. **Should `--indivisible` warn when its name means a different item on each sheet?** Maya has `Room,70` and `Studio,30`, and Noor has `Studio,50` and `Brand,50`. With `--shares 1:1 --same Room=Studio --same Studio=Brand --indivisible Studio`, Maya's `Studio` is marked, as the ticket asks. If Noor meant her own, it's split 5/6 to 1/6, and the only sign is which row has the label.
4. **Should a tab or a line break inside a name count as spacing?** `Yoga mats` on one sheet is refused against a spreadsheet cell that has a line break or a tab between those words (exit 1), and so is `--same "Yoga mats=Yoga mats"`. It takes a `--same` with that very character, or U+FFFD. NOTES.md allows this, since names are compared as the tables print them, but README.md says "whatever their case and spacing".
5. **Should Turkish capitals match?** `İsim` and `isim` are refused as different items (exit 1), as are `Işık` and `ışık`, since case follows Unicode's default rules. `--same` settles it. Neither README.md nor NOTES.md gives this exception.

## 2027-01-09, a second look at the same code (b85ea5d)

**No bug was found.**

### What was tried
- 21,943 random runs against a separate model in exact fractions, 13,940 of them with 9 to 150 items, where the last review stopped at 8. They used all four separators, three styles of quoting, names that resemble separators or the report's words, and options in any order. Everything agreed, including the alternative's tie-breaks, the "(changed)" marks, the order of the workable division's rows, the lines after it, and that tied items are reordered only when that helps. The 24 given cases print and exit as given.
- The command line: options before and between the sheets, `--`, shortened or empty options, names that look like options, bytes that aren't UTF-8, and one sheet given twice.
- Sheets in UTF-16 or Latin-1, with `sep=`, NULs, extra columns or a separator in the partner's name, and the line numbers in errors after a cell of several lines.
- A sheet replaced during 1,000 runs, a piped sheet that stalls for 100 seconds, a slow reader on a non-blocking output, and other locales.
- A million items, a million blank rows, a name of a megabyte, and 200 valued items with names of 30,000 characters. The slowest took about 2 seconds.

### For the owner to decide
None of these is counted as a bug, since each follows a written rule, or depends on where the report is read. The numbers go on from the last review's.

6. **Should `(indivisible)` in a name on the sheets get a warning?** Maya has `Name (indivisible),60` and `Mats,40`, and Noor has `Name (indivisible),70` and `Mats,30`. With `--shares 1:1` and no `--indivisible`, that row looks just like a marked one, yet it's split 3/13 to 10/13, with no warning and no workable division. Partners who think that this is how to mark an item see what looks like a confirmation.
7. **Is "none is needed" right when the proposal wastes an item?** Maya has `Name,50`, `Mats,50` and `Slots,0`, and Noor has `Name,0`, `Mats,0` and `Slots,100`. With `--shares 1:2 --worth 48000`, Noor gets the mats, which she gave 0 points, and they have 50 and 100. The report has its note on that, but no alternative or payment, as NOTES.md says. With `--shares 33.33:66.67`, it offers 100 points each and "Maya pays Noor 16003.20", which leaves both better off, at 66.66 and 133.34. So they only learn of that deal if the proposal happens to split something.
8. **Should the tables keep their columns with Hebrew or Arabic item names?** Maya has `שם,60` and `מזרנים,40`, and Noor has `שם,70` and `מזרנים,30`, with `--shares 1:1`. The report's bytes are right. But laid out by Unicode's rules for mixed directions, a row's first three cells run backward under headings that don't: Noor's 70 is under "Item", then comes Maya's 60, and then the name. So it can be read as Maya's 70 and Noor's 60. This was seen by passing the report through FriBidi, and not in a terminal or a browser.
9. **Should the warning name every tied item that could be split instead?** Both have `Name,50` and `Lease,50`. With `--shares 3:2` and both marked indivisible, it says that the proposal "would need to split" the lease. Yet an equally good proposal keeps the lease whole and splits the name, as dropping `--indivisible Name` shows. Partners who could share a name, but not a lease, aren't told. README.md names this gap ("perhaps a different one"), but rule 5 of NOTES.md doesn't.
10. **Should a refusal show why two names that look alike differ?** If Maya's `Name` is wrapped in the invisible U+2068 and U+2069, as pasted text can be, the sheets are refused (exit 1) with `"Name" is on Noor's sheet, but not on Maya's`. `--same Name=Name` is refused too, and neither message shows the marks. `Kids' class` and `Kids’ class`, as autocorrect writes it, are also refused as different items.
