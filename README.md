# divide

Divides a partnership's belongings between two people by their own valuations, so that their satisfaction stands exactly in the proportion of their ownership. It uses the adjusted winner procedure: order the items by the ratio of the two valuations, and transfer them in that order, splitting at most one, until the points balance.

## Running it

Each partner privately writes a CSV sheet that spreads 100 whole points over the same items. The first row is `item` and their own name. This is examples/maya.csv:

    item,Maya
    Studio name,35
    Morning slots,25
    Evening slots,10
    Client list,15
    Mats and props,5
    Sound system,10

Build the command, and give it the two sheets:

    stet release -o out/divide
    out/divide examples/maya.csv examples/noor.csv --shares 50:50 --indivisible "Studio name" --worth 48000

- `--shares A:B` is the ownership, in the order of the sheets, such as `60:40`, `2:1` or `62.5:37.5`. Each share is above 0 and at most a billion, with up to four decimals. If either has a % sign, as in `60%:40%`, both are percentages, and they must add up to exactly 100.
- `--same FIRST=SECOND` says that the first sheet's FIRST is the second sheet's SECOND. Repeat it for each item that the partners worded differently. The value is cut at its first `=`, so FIRST can't contain one, though SECOND can.
- `--indivisible ITEM` marks an item that can't be split. Repeat it for each one. It takes either sheet's name for the item, and looks on the first sheet first. It's the only way to mark one: a sheet is refused if an item's name ends in `(indivisible)`, which is the report's label.
- `--worth AMOUNT` is the agreed value of everything together, and may be left out. It's digits with up to two decimals, such as `48000` or `1250.50`, above 0 and at most a billion.

Giving `--shares` or `--worth` more than once is refused, even with the same value.

That example prints:

    Ownership: Maya 50%, Noor 50% (1:1)

    "Studio name" is marked indivisible, but the proposal would need to split it.
    The workable division below keeps it whole, and is still exact.

    Proposal (can't be carried out as it stands)
    --------------------------------------------

    Item                       Maya's points  Noor's points  Goes to
    Morning slots                         25              5  Maya
    Sound system                          10              4  Maya
    Studio name (indivisible)             35             30  split: 56/65 to Maya, 9/65 to Noor
    Client list                           15             20  Noor
    Mats and props                         5             11  Noor
    Evening slots                         10             30  Noor

    In points         Maya's view             Noor's view
    Maya receives     65 2/13 (about 65.15)   34 11/13 (about 34.85)
    Noor receives     34 11/13 (about 34.85)  65 2/13 (about 65.15)
    Own share of 100  50                      50

    By their own points, Maya has 65 2/13 and Noor has 65 2/13: exactly 1:1.

    Best workable division
    ----------------------

    Item                       Maya's points  Noor's points  Goes to
    Morning slots                         25              5  Maya
    Studio name (indivisible)             35             30  Maya (changed)
    Sound system                          10              4  split: 5/14 to Maya, 9/14 to Noor (changed)
    Client list                           15             20  Noor
    Mats and props                         5             11  Noor
    Evening slots                         10             30  Noor

    In points         Maya's view           Noor's view
    Maya receives     63 4/7 (about 63.57)  36 3/7 (about 36.43)
    Noor receives     36 3/7 (about 36.43)  63 4/7 (about 63.57)
    Own share of 100  50                    50

    By their own points, Maya has 63 4/7 and Noor has 63 4/7: exactly 1:1.
    Against the proposal, Maya gives up 1 53/91 (about 1.58) and Noor gives up 1 53/91 (about 1.58).

    Closest alternative that splits nothing
    ---------------------------------------

    Item                       Maya's points  Noor's points  Goes to
    Morning slots                         25              5  Maya
    Studio name (indivisible)             35             30  Maya (changed)
    Sound system                          10              4  Noor (changed)
    Client list                           15             20  Noor
    Mats and props                         5             11  Noor
    Evening slots                         10             30  Noor

    In points         Maya's view  Noor's view
    Maya receives     60           35
    Noor receives     40           65
    Own share of 100  50           50

    By their own points, Maya has 60 and Noor has 65.
    Exact imbalance, in points: 2 1/2 (2.50).
    Against a 1:1 division of their total, Noor is that much over and Maya that much under.
    Everything together is worth 48000.00.
    To make it exact, Noor pays Maya 1200.00.

The **imbalance** is how many points one partner has above their share of the two partners' combined points. Here 60 and 65 would be 62 1/2 each. The **closest alternative** is the whole division with the least imbalance, leaving out any that another whole division **beats**, by giving one partner more and the other at least as much. So it wastes no points, even where that would come closer to the proportion. Unlike the proposal, it may give a partner less than their own share of 100.

A division is **workable** if it's exactly in the proportion of the shares, splits at most one item, and splits none that's marked indivisible. One that gives both partners 0 points doesn't count. When the proposal would split an indivisible item, the report has the **best workable division**, which gives them the most points, or else it says that there's none. It may move any items, and it costs both partners something, so the report says how much. It also says so if each gets less than their own share of 100, or if the alternative beats it.

With `--worth`, a point is worth a hundredth of the amount. If the alternative has an imbalance, the report gives the worth, and then the **payment** that makes it exact: the partner who is over pays the imbalance times the worth of a point. Here that's 2 1/2 times 480. It's rounded once, half up, and says "about" if that changed it. Being in proportion can still leave both partners short. If the payment, counted as points before it's rounded, leaves them below their shares, a last line says so: "Counting the payment, each gets less than their own share of 100." The option never changes a division.

Items are matched by name, whatever their case and spacing. Each run of tabs and line breaks in a name counts as one space, and is printed as one. Invisible direction marks, which pasted text can have, don't count and aren't printed. The same goes for the partners' names, and for those in `--same` and `--indivisible`.

If Maya wrote `Mats` where Noor wrote `Yoga mats`, add `--same "Mats=Yoga mats"`, and leave both sheets as they are. The two rows then count as one item, with the points that each partner wrote there, under the first sheet's name. The report lists every **match**, in the first sheet's order and with each sheet's own spelling, so that both can check it:

    Ownership: Maya 50%, Noor 50% (1:1)
    "Mats" is "Yoga mats" on Noor's sheet.

A row that `--same` mentions is no longer matched by its name, and it can't be matched with two different rows.

The exit code is 0 if a report was printed, even one that says an indivisible item would need splitting. It's 1 for a mistake in the sheets, an unknown `--indivisible` or `--same` item, or matches that disagree, 2 for a wrong command line (such as a second `--worth`, or a `--same` without two names) or an unreadable file, and 3 if the output was lost.

## Limits

- Straight and curly apostrophes differ, as in `Kids' class` and `Kids’ class`, and so do Turkish `İ` and `i`. Items whose names differ in those ways need `--same`.
- Some viewers reverse the columns of a row that has a right-to-left name, such as one in Hebrew or Arabic. The partners' points then appear under the wrong headings.

## What's proved, and what's tested

The proofs cover the steps below one at a time. That each step is handed the right things is only tested: the two sheets in the order of the shares, and every `--same` and `--indivisible` that you gave.

Proved of the shares, from the two numbers that are read from `--shares`:
- If there's a % sign, they're accepted exactly when they add up to 100, and each partner then owns just the percentage that was written.
- If there's none, they're accepted, in the proportion that was written.
- If the shares are refused, the command exits with 2 and prints no report.

Proved of the sheets, once their rows and the names in `--same` have been read:
- If a sheet is accepted, each row after its header is one entry, with the points that were written, and they add up to exactly 100. It has the row's name, after its spacing and direction marks have been tidied. That tidying is only tested.
- No item on an accepted sheet has a name that, as names are compared, ends in `(indivisible)`. That the report labels only the marked items is only tested.
- Two such sheets are refused exactly when one of these is true:
  - The partners' names count as the same.
  - A `--same` name isn't on its sheet, or a row is matched with two different rows.
  - Apart from the rows that `--same` mentions, one sheet has an item that the other lacks.
  - An `--indivisible` item is on neither sheet.
- Otherwise each row is paired with exactly one on the other sheet: the one that `--same` names, or else the one of the same name.
- Each item is either set aside because nobody values it, or divided with each partner's own points. One that's divided is indivisible just when it was marked so, by either name.
- The list of matches that's worked out has every one that was asked for and no other, once each, in the first sheet's order and with each sheet's own spelling.

Proved, for any points and shares, of the items that at least one partner values:
- Working out the proposal, the alternative and the workable division always ends, and never crashes or overflows.
- The proposal hands out every item exactly once, and splits at most one.
- In it, the partners' points stand exactly in the proportion of their shares.
- It gives each partner at least their ownership share of 100 points, and no trade would leave both better off, however many items it split. A trade may still help one at no cost to the other, if the exact proportion gives someone an item that they gave 0 points.
- It splits an indivisible item only if every division that gives them the same points splits one too, though perhaps a different one. If one such division splits nothing, neither does the proposal.
- The alternative hands out every item exactly once, and splits none. No other whole division gives one partner more without giving the other less, and of the whole divisions for which that's true, none has less imbalance.
- The alternative never gives a partner an item that they gave 0 points.
- Of the unbeaten divisions that are equally close, it has the most points in all, then the fewest items moved from the proposal, and then the most points for the first partner.
- The imbalance that's worked out is exact, and names the right partner.
- The workable division hands out every item exactly once, splits at most one and never an indivisible one, is exactly in the proportion of the shares, and gives more than 0 points.
- No workable division gives either partner more, and the search finds none only if there's none.
- Of equally good workable divisions, the alternative is chosen if it's one of them, and otherwise one that splits nothing, if there is one.
- A payment is worked out just when the alternative is out of proportion. Before it's rounded, it's above 0 and no more than everything is worth, and counting it as points leaves the partners exactly in proportion.
- All four figures that are worked out for the views are exact: each partner's own side, and their view of the other's.

Proved of the text:
- A written fraction, such as `7 2/3`, reads back as exactly the amount. The decimal beside it, or in a payment, is the nearest hundredth, and says "about" just when it isn't exact.
- The report begins with the ownership line, and then a line for each match. What those lines say is only tested, including the percentages and the two names of each match.
- If the proposal splits an indivisible item, the report has a warning that says so. That it names the right item is only tested.
- If there's a payment, the report ends with a line for the worth that it was worked out from, and one for the payment. A third line follows just when the payment, before it's rounded, leaves each partner below their own share of 100. What those lines say is only tested, including the amounts and who pays.
- Once the sheets are accepted, the command exits with 0 only if it has written out the whole report.

Only tested:
- That the report prints each of those results, and in the right place. Reports on generated sheets of up to 40 rows are read back, and the ownership, items, points, owners, portions, views, imbalance, warning, notes, worth and payment are checked against the sheets. That also covers who gets the items that nobody values, that fractions are in lowest terms, and the lines after the workable division: what each partner gives up, and whether it's below their shares or beaten.
- That `--same` adds its lines to the report, and changes nothing else there. Generated sheets are divided with and without some items renamed.
- That the report stays the same if names have direction marks, or tabs and line breaks in place of spaces. A report that has every kind of line with a name is compared under generated spellings.
- Finding the separator, splitting a file into rows and trimmed cells, skipping only the empty rows, reading the header, and that a good sheet is accepted. Generated sheets are written out and read back.
- Reading the command line, cutting each `--same` into its two names, reading each share and the worth as a number within its limits, and which names count as the same, for items as well as partners.
- The order of tied items when no order avoids the split, the order of the workable division's rows, the speed, the wording of the messages, and the other exit codes.

Checked at run time: overflow in the rest of the program, that what a partner gives up is never negative, and that the items to divide have different names and 100 points from each partner.

The claims are at the top of the functions that they're about. src/fairness.stet, src/ties.stet and src/workability.stet have the longer arguments, and src/sharing.stet says what counts as a trade.

NOTES.md has the rules that must always hold, and the smaller ones.
