Ownership: Maya 66 2/3%, Noor 33 1/3% (2:1)

Proposal
--------

Item             Maya's points  Noor's points  Goes to
Mats                        20             10  Maya
Indivisible rug             70             70  split: 16/21 to Maya, 5/21 to Noor
Name                        10             20  Noor

In points         Maya's view           Noor's view
Maya receives     73 1/3 (about 73.33)  63 1/3 (about 63.33)
Noor receives     26 2/3 (about 26.67)  36 2/3 (about 36.67)
Own share of 100  66 2/3 (about 66.67)  33 1/3 (about 33.33)

By their own points, Maya has 73 1/3 and Noor has 36 2/3: exactly 2:1.

Closest alternative that splits nothing
---------------------------------------

Item             Maya's points  Noor's points  Goes to
Indivisible rug             70             70  Maya (changed)
Mats                        20             10  Noor (changed)
Name                        10             20  Noor

In points         Maya's view           Noor's view
Maya receives     70                    70
Noor receives     30                    30
Own share of 100  66 2/3 (about 66.67)  33 1/3 (about 33.33)

By their own points, Maya has 70 and Noor has 30.
Exact imbalance, in points: 3 1/3 (about 3.33).
Against a 2:1 division of their total, Maya is that much over and Noor that much under.
Everything together is worth 1250.50.
To make it exact, Maya pays Noor about 41.68.
