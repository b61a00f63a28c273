# divide

`divide` is a command for two partners who have to share out what their business owns. Each privately spreads 100 points over the items. The command then proposes a division in which their points stand exactly in the proportion of their ownership, and which splits at most one item. It uses the adjusted winner procedure, which transfers the items in order of the ratio of the two valuations until the points balance.

## Dividing the belongings

Each partner writes a CSV sheet that spreads 100 whole points over the same items. The first row is `item` and their own name. This is examples/maya.csv:

    item,Maya
    Studio name,35
    Morning slots,25
    Evening slots,10
    Client list,15
    Mats and props,5
    Sound system,10

And this is examples/noor.csv:

    item,Noor
    Studio name,30
    Morning slots,5
    Evening slots,30
    Client list,20
    Mats and props,11
    Sound system,4

Build the command, and give it the two sheets and the ownership shares, in the same order:

    stet release -o out/divide
    out/divide examples/maya.csv examples/noor.csv --shares 50:50

It prints this report:

    Ownership: Maya 50%, Noor 50% (1:1)

    Proposal
    --------

    Item            Maya's points  Noor's points  Goes to
    Morning slots              25              5  Maya
    Sound system               10              4  Maya
    Studio name                35             30  split: 56/65 to Maya, 9/65 to Noor
    Client list                15             20  Noor
    Mats and props              5             11  Noor
    Evening slots              10             30  Noor

    In points         Maya's view             Noor's view
    Maya receives     65 2/13 (about 65.15)   34 11/13 (about 34.85)
    Noor receives     34 11/13 (about 34.85)  65 2/13 (about 65.15)
    Own share of 100  50                      50

    By their own points, Maya has 65 2/13 and Noor has 65 2/13: exactly 1:1.

    Closest alternative that splits nothing
    ---------------------------------------

    Item            Maya's points  Noor's points  Goes to
    Morning slots              25              5  Maya
    Studio name                35             30  Maya (changed)
    Sound system               10              4  Noor (changed)
    Client list                15             20  Noor
    Mats and props              5             11  Noor
    Evening slots              10             30  Noor

    In points         Maya's view  Noor's view
    Maya receives     60           35
    Noor receives     40           65
    Own share of 100  50           50

    By their own points, Maya has 60 and Noor has 65.
    Exact imbalance, in points: 2 1/2 (2.50).
    Against a 1:1 division of their total, Noor is that much over and Maya that much under.

The **proposal** is exact, and gives each partner at least their own share of 100 points. Each partner's **view** shows both sides of a division in that partner's points.

If the proposal splits an item, the **closest alternative** follows, which splits none. Its **imbalance** is how many points one partner has above their share of the two partners' combined points. Here 60 and 65 would be 62 1/2 each. One division **beats** another if it gives one partner more and the other at least as much. The alternative has the least imbalance of the whole divisions that no other whole division beats, so it wastes no points, even where that would come closer to the proportion. Unlike the proposal, it may give a partner less than their own share of 100.

## When an item can't be split

Add `--indivisible "Studio name"` to the command above, and the report warns of the split:

    "Studio name" is marked indivisible, but the proposal would need to split it.
    The workable division below keeps it whole, and is still exact.

It also has this section, between the proposal and the alternative:

    Best workable division
    ----------------------

    Item                       Maya's points  Noor's points  Goes to
    Morning slots                         25              5  Maya
    Studio name (indivisible)             35             30  Maya (changed)
    Sound system                          10              4  split: 5/14 to Maya, 9/14 to Noor (changed)
    Client list                           15             20  Noor
    Mats and props                         5             11  Noor
    Evening slots                         10             30  Noor

    In points         Maya's view           Noor's view
    Maya receives     63 4/7 (about 63.57)  36 3/7 (about 36.43)
    Noor receives     36 3/7 (about 36.43)  63 4/7 (about 63.57)
    Own share of 100  50                    50

    By their own points, Maya has 63 4/7 and Noor has 63 4/7: exactly 1:1.
    Against the proposal, Maya gives up 1 53/91 (about 1.58) and Noor gives up 1 53/91 (about 1.58).

A division is **workable** if it's exactly in the proportion of the shares, splits at most one item, and splits none that's marked indivisible. One that gives both partners 0 points doesn't count. The section appears only when the proposal would split an indivisible item. It has the workable division with the most points, or says that there's none. That division may move any items, and it costs both partners something, so the report says how much. It then says so if each gets less than their own share of 100, and if the alternative beats it.

## Making up the difference with money

If the partners agree on what everything together is worth, add it as `--worth 48000`. When the alternative has an imbalance, the report then ends with the **payment** that makes it exact:

    Everything together is worth 48000.00.
    To make it exact, Noor pays Maya 1200.00.

A point is worth a hundredth of the amount, and the partner who is over pays for the imbalance. Here that's 2 1/2 times 480, and it's only rounded at the end. Being in proportion can still leave both partners short. If the payment does, a last line says so: "Counting the payment, each gets less than their own share of 100." The option never changes a division.

## When the sheets name an item differently

Items are matched by name, whatever their case and spacing. If Maya wrote `Mats` where Noor wrote `Yoga mats`, add `--same "Mats=Yoga mats"`, and leave both sheets as they are. The two rows then count as one item, with the points that each partner wrote there, under the first sheet's name. The report lists every **match**, in the first sheet's order and with each sheet's own spelling, so that both can check it:

    Ownership: Maya 50%, Noor 50% (1:1)
    "Mats" is "Yoga mats" on Noor's sheet.

## Options and exit codes

- `--shares A:B` is required, and may be a proportion such as `60:40`, `2:1` or `62.5:37.5`. Each share is above 0 and at most a billion, with up to four decimals. If either has a % sign, as in `60%:40%`, both are percentages, and they must add up to exactly 100.
- `--indivisible ITEM` is repeated for each item. It takes either sheet's name for the item, and looks on the first sheet first. It's the only way to mark one: a sheet is refused if an item's name ends in `(indivisible)`, which is the report's label.
- `--worth AMOUNT` is digits with up to two decimals, such as `48000` or `1250.50`. It's above 0 and at most a billion.
- `--same FIRST=SECOND` is repeated for each match. The value is cut at its first `=`, so FIRST can't contain one, though SECOND can. A row that it mentions is no longer matched by its name, and can't be matched with two different rows.

Giving `--shares` or `--worth` more than once is refused, even with the same value.

| Exit code | Meaning |
|-|-|
| 0 | A report was printed, even if it says that an indivisible item would need splitting. |
| 1 | There's a mistake in the sheets, both have the same partner's name, an `--indivisible` or `--same` item is unknown, or the matches disagree. No report is printed. |
| 2 | A file can't be read, or the command line is wrong, as with refused shares, a second `--worth` or a `--same` without two names. No report is printed. |
| 3 | The output was lost. |

## Limits

- Straight and curly apostrophes differ, as in `Kids' class` and `Kids’ class`, and so do Turkish `İ` and `i`. Items whose names differ in those ways need `--same`.
- Some viewers reverse the columns of a row that has a right-to-left name, such as one in Hebrew or Arabic. The partners' points then appear under the wrong headings.

## What's proved, and what's tested

The arithmetic of the divisions is proved for every input. Reading the text that goes in, and wording the text that comes out, are mostly only tested.

### Proved

- **The shares** are used in just the proportion of the two numbers that were read. Percentages are accepted exactly when they add up to 100, and refused shares exit with 2 and no report.
- **An accepted sheet** has one item for each row that was read, with its tidied name and its points, and those add up to 100. As names are compared, none ends in `(indivisible)`.
- **Two such sheets** are refused exactly when the partners' names are the same, the rows don't pair off by name and by `--same`, or an `--indivisible` item is on neither. Otherwise each item that's valued keeps both partners' points and its mark, and the list of matches is just those that were asked for.
- **Each division** hands out every valued item exactly once. Finding it always ends, and never crashes or overflows. The figures that are worked out for the views and the imbalance are exact.
- **The proposal** is exactly in proportion, splits at most one item, and gives each partner at least their share of 100 points. No trade would leave both better off, though one may help a partner at no cost to the other. It splits an item only if every division with the same points does. It splits an indivisible item only if every such division splits one, though perhaps a different one.
- **The alternative** splits nothing, and is the closest of the whole divisions that no other beats, with ties broken as NOTES.md says. It gives nobody an item that they gave 0 points.
- **The workable division** is workable, no other gives either partner more, and none is found only if there's none. Ties are broken as NOTES.md says.
- **A payment** is worked out just when there's a worth and the alternative has an imbalance. Before it's rounded, it's above 0, is at most the worth, and leaves the partners exactly in proportion. Whether it, or the workable division, leaves them below their shares is decided correctly.
- **The report** begins with the ownership line and a line for each match, and has a warning if the proposal splits an indivisible item. If there's a payment, it ends with the worth's line, the payment's, and a third just when the partners are left short. A written fraction is exact, and a decimal is the nearest hundredth, with "about" just when it's rounded. Once the sheets are accepted, the command exits with 0 only if it wrote the whole report.

### Only tested

- **Reading the input** is tested: the command line, the numbers in the options, splitting a sheet into rows and cells, and that a good sheet is accepted. So are how names are tidied and which count as the same.
- **Passing it on** is tested: that the sheets are in the order of the shares, and that every `--same`, `--indivisible` and `--worth` is used.
- **What the report's lines say** is tested, including every name, amount and label, who pays, and which lines appear apart from those above. Reports on generated sheets of up to 40 rows are read back and checked against the sheets.
- **The rest** is tested too: who gets the items that nobody values, what each partner gives up for the workable division and whether the alternative beats it, lowest terms, the order of rows and of tied items, the messages, the other exit codes and the speed.

Three things are checked as the program runs: overflow outside the searches, that what a partner gives up is never negative, and that the items to divide have different names and 100 points from each partner.

## Working on the code

NOTES.md has the rules that must always hold, and the smaller ones. src/main.stet reads the command line, src/agreement.stet puts the sheets together, src/settlement.stet works out what the partners are offered, and src/report.stet lays it out. The claims are at the top of the functions that they're about. src/fairness.stet, src/ties.stet and src/workability.stet have the longer arguments, and src/sharing.stet says what counts as a trade.

Each subject's tests are beside its module, as in src/payment.tests. src/testing has the helpers that they share, and the whole reports that they compare with. A change has to pass `stet prove --thorough`, and then `stet test --thorough --scripts`.
