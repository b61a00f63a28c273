Ownership: Maya 40%, Noor 60% (2:3)

Proposal
--------

Item                 Maya's points  Noor's points  Goes to
Lease (indivisible)             28             28  Maya
Mats                            20             20  split: 3/5 to Maya, 2/5 to Noor
Name (indivisible)              52             52  Noor

In points         Maya's view  Noor's view
Maya receives     40           40
Noor receives     60           60
Own share of 100  40           60

By their own points, Maya has 40 and Noor has 60: exactly 2:3.

Closest alternative that splits nothing
---------------------------------------

Item                 Maya's points  Noor's points  Goes to
Lease (indivisible)             28             28  Maya
Mats                            20             20  Maya (changed)
Name (indivisible)              52             52  Noor

In points         Maya's view  Noor's view
Maya receives     48           48
Noor receives     52           52
Own share of 100  40           60

By their own points, Maya has 48 and Noor has 52.
Exact imbalance, in points: 8.
Against a 2:3 division of their total, Maya is that much over and Noor that much under.
Everything together is worth 1000.00.
To make it exact, Maya pays Noor 80.00.
