Ownership: Maya 60%, Noor 40% (3:2)

Proposal
--------

Item         Maya's points  Noor's points  Goes to
Mats                    50             30  Maya
Client list             50             70  split: 11/31 to Maya, 20/31 to Noor

In points         Maya's view             Noor's view
Maya receives     67 23/31 (about 67.74)  54 26/31 (about 54.84)
Noor receives     32 8/31 (about 32.26)   45 5/31 (about 45.16)
Own share of 100  60                      40

By their own points, Maya has 67 23/31 and Noor has 45 5/31: exactly 3:2.

Closest alternative that splits nothing
---------------------------------------

Item         Maya's points  Noor's points  Goes to
Mats                    50             30  Maya
Client list             50             70  Noor (changed)

In points         Maya's view  Noor's view
Maya receives     50           30
Noor receives     50           70
Own share of 100  60           40

By their own points, Maya has 50 and Noor has 70.
Exact imbalance, in points: 22.
Against a 3:2 division of their total, Noor is that much over and Maya that much under.
