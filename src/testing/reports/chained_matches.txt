Ownership: Maya 50%, Noor 50% (1:1)
"Room" is "Studio" on Noor's sheet.
"Studio" is "Brand" on Noor's sheet.

Proposal
--------

Item                  Maya's points  Noor's points  Goes to
Room                             70             50  split: 5/6 to Maya, 1/6 to Noor
Studio (indivisible)             30             50  Noor

In points         Maya's view           Noor's view
Maya receives     58 1/3 (about 58.33)  41 2/3 (about 41.67)
Noor receives     41 2/3 (about 41.67)  58 1/3 (about 58.33)
Own share of 100  50                    50

By their own points, Maya has 58 1/3 and Noor has 58 1/3: exactly 1:1.

Closest alternative that splits nothing
---------------------------------------

Item                  Maya's points  Noor's points  Goes to
Room                             70             50  Maya (changed)
Studio (indivisible)             30             50  Noor

In points         Maya's view  Noor's view
Maya receives     70           50
Noor receives     30           50
Own share of 100  50           50

By their own points, Maya has 70 and Noor has 50.
Exact imbalance, in points: 10.
Against a 1:1 division of their total, Maya is that much over and Noor that much under.
