Ownership: Maya 40%, Noor 60% (2:3)

Proposal
--------

Item          Maya's points  Noor's points  Goes to
Name                     70             50  split: 20/31 to Maya, 11/31 to Noor
Mats, blocks             30             50  Noor
Fern                      0              0  Noor

In points         Maya's view             Noor's view
Maya receives     45 5/31 (about 45.16)   32 8/31 (about 32.26)
Noor receives     54 26/31 (about 54.84)  67 23/31 (about 67.74)
Own share of 100  40                      60

By their own points, Maya has 45 5/31 and Noor has 67 23/31: exactly 2:3.

Closest alternative that splits nothing
---------------------------------------

Item          Maya's points  Noor's points  Goes to
Name                     70             50  Maya (changed)
Mats, blocks             30             50  Noor
Fern                      0              0  Noor

In points         Maya's view  Noor's view
Maya receives     70           50
Noor receives     30           50
Own share of 100  40           60

By their own points, Maya has 70 and Noor has 50.
Exact imbalance, in points: 22.
Against a 2:3 division of their total, Maya is that much over and Noor that much under.
