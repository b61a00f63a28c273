Ownership: Maya 42 6/7%, Noor 57 1/7% (3:4)
"Neon sign" is "Yoga = life sign" on Noor's sheet.

Proposal
--------

Item                     Maya's points  Noor's points  Goes to
Neon sign (indivisible)             60             20  Maya
Mats                                40             80  Noor

In points         Maya's view           Noor's view
Maya receives     60                    20
Noor receives     40                    80
Own share of 100  42 6/7 (about 42.86)  57 1/7 (about 57.14)

By their own points, Maya has 60 and Noor has 80: exactly 3:4.

Closest alternative that splits nothing
---------------------------------------

The proposal splits nothing, so none is needed.
