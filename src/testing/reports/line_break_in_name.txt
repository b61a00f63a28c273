Ownership: Maya 50%, Noor 50% (1:1)

Proposal
--------

Item                     Maya's points  Noor's points  Goes to
Yoga mats (indivisible)             40             30  Maya
Studio name                         60             70  split: 3/13 to Maya, 10/13 to Noor

In points         Maya's view             Noor's view
Maya receives     53 11/13 (about 53.85)  46 2/13 (about 46.15)
Noor receives     46 2/13 (about 46.15)   53 11/13 (about 53.85)
Own share of 100  50                      50

By their own points, Maya has 53 11/13 and Noor has 53 11/13: exactly 1:1.

Closest alternative that splits nothing
---------------------------------------

Item                     Maya's points  Noor's points  Goes to
Yoga mats (indivisible)             40             30  Maya
Studio name                         60             70  Noor (changed)

In points         Maya's view  Noor's view
Maya receives     40           30
Noor receives     60           70
Own share of 100  50           50

By their own points, Maya has 40 and Noor has 70.
Exact imbalance, in points: 15.
Against a 1:1 division of their total, Noor is that much over and Maya that much under.
