Ownership: Maya 50%, Noor 50% (1:1)
"Mats" is "Yoga mats" on Noor's sheet.

Proposal
--------

Item           Maya's points  Noor's points  Goes to
Client list               50             30  Maya
Evening slots             30             25  split: 4/11 to Maya, 7/11 to Noor
Mats                      20             45  Noor

In points         Maya's view             Noor's view
Maya receives     60 10/11 (about 60.91)  39 1/11 (about 39.09)
Noor receives     39 1/11 (about 39.09)   60 10/11 (about 60.91)
Own share of 100  50                      50

By their own points, Maya has 60 10/11 and Noor has 60 10/11: exactly 1:1.

Closest alternative that splits nothing
---------------------------------------

Item           Maya's points  Noor's points  Goes to
Client list               50             30  Maya
Evening slots             30             25  Noor (changed)
Mats                      20             45  Noor

In points         Maya's view  Noor's view
Maya receives     50           30
Noor receives     50           70
Own share of 100  50           50

By their own points, Maya has 50 and Noor has 70.
Exact imbalance, in points: 10.
Against a 1:1 division of their total, Noor is that much over and Maya that much under.
