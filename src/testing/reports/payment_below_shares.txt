Ownership: Maya 65%, Noor 35% (13:7)

Proposal
--------

Item  Maya's points  Noor's points  Goes to
Mats             40             30  Maya
Name             60             70  split: 9/19 to Maya, 10/19 to Noor

In points         Maya's view             Noor's view
Maya receives     68 8/19 (about 68.42)   63 3/19 (about 63.16)
Noor receives     31 11/19 (about 31.58)  36 16/19 (about 36.84)
Own share of 100  65                      35

By their own points, Maya has 68 8/19 and Noor has 36 16/19: exactly 13:7.

Closest alternative that splits nothing
---------------------------------------

Item  Maya's points  Noor's points  Goes to
Name             60             70  Maya (changed)
Mats             40             30  Noor (changed)

In points         Maya's view  Noor's view
Maya receives     60           70
Noor receives     40           30
Own share of 100  65           35

By their own points, Maya has 60 and Noor has 30.
Exact imbalance, in points: 1 1/2 (1.50).
Against a 13:7 division of their total, Maya is that much over and Noor that much under.
Everything together is worth 48000.00.
To make it exact, Maya pays Noor 720.00.
Counting the payment, each gets less than their own share of 100.
