Ownership: Maya 80%, Noor 20% (4:1)

Proposal
--------

Item                       Maya's points  Noor's points  Goes to
Studio name (indivisible)            100             50  Maya
Mats                                   0             50  split: 1/2 to Maya, 1/2 to Noor

In points         Maya's view  Noor's view
Maya receives     100          75
Noor receives     0            25
Own share of 100  80           20

By their own points, Maya has 100 and Noor has 25: exactly 4:1.
Note: Maya gave "Mats" 0 points, so gains nothing from it.

Closest alternative that splits nothing
---------------------------------------

Item                       Maya's points  Noor's points  Goes to
Studio name (indivisible)            100             50  Maya
Mats                                   0             50  Noor (changed)

In points         Maya's view  Noor's view
Maya receives     100          50
Noor receives     0            50
Own share of 100  80           20

By their own points, Maya has 100 and Noor has 50.
Exact imbalance, in points: 20.
Against a 4:1 division of their total, Noor is that much over and Maya that much under.
