Ownership: Maya 33 3333/10000%, Noor 66 6667/10000% (333333:666667)

Proposal
--------

Item         Maya's points  Noor's points  Goes to
Mats                    50             30  split: 1666665/2166667 to Maya, 500002/2166667 to Noor
Client list             50             70  Noor

In points         Maya's view                       Noor's view
Maya receives     38 999904/2166667 (about 38.46)   23 166609/2166667 (about 23.08)
Noor receives     61 1166763/2166667 (about 61.54)  76 2000058/2166667 (about 76.92)
Own share of 100  33 3333/10000 (about 33.33)       66 6667/10000 (about 66.67)

By their own points, Maya has 38 999904/2166667 and Noor has 76 2000058/2166667: exactly 333333:666667.

Closest alternative that splits nothing
---------------------------------------

Item         Maya's points  Noor's points  Goes to
Mats                    50             30  Maya (changed)
Client list             50             70  Noor

In points         Maya's view                  Noor's view
Maya receives     50                           30
Noor receives     50                           70
Own share of 100  33 3333/10000 (about 33.33)  66 6667/10000 (about 66.67)

By their own points, Maya has 50 and Noor has 70.
Exact imbalance, in points: 10 1/25000 (about 10.00).
Against a 333333:666667 division of their total, Maya is that much over and Noor that much under.
Everything together is worth 999999999.99.
To make it exact, Maya pays Noor about 100000400.00.
