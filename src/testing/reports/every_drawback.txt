Ownership: Maya 66 2/3%, Noor 33 1/3% (2:1)

"Studio name" is marked indivisible, but the proposal would need to split it.
The workable division below keeps it whole, and is still exact.

Proposal (can't be carried out as it stands)
--------------------------------------------

Item                       Maya's points  Noor's points  Goes to
Evening slots                         35              0  Maya
Studio name (indivisible)             60             70  split: 33/40 to Maya, 7/40 to Noor
Mats                                   5             30  Noor

In points         Maya's view           Noor's view
Maya receives     84 1/2 (84.50)        57 3/4 (57.75)
Noor receives     15 1/2 (15.50)        42 1/4 (42.25)
Own share of 100  66 2/3 (about 66.67)  33 1/3 (about 33.33)

By their own points, Maya has 84 1/2 and Noor has 42 1/4: exactly 2:1.

Best workable division
----------------------

Item                       Maya's points  Noor's points  Goes to
Studio name (indivisible)             60             70  Maya (changed)
Evening slots                         35              0  Noor (changed)
Mats                                   5             30  Noor

In points         Maya's view           Noor's view
Maya receives     60                    70
Noor receives     40                    30
Own share of 100  66 2/3 (about 66.67)  33 1/3 (about 33.33)

By their own points, Maya has 60 and Noor has 30: exactly 2:1.
Against the proposal, Maya gives up 24 1/2 (24.50) and Noor gives up 12 1/4 (12.25).
Each gets less than their own share of 100.
The alternative below gives one partner more and the other at least as much.
Note: Noor gave "Evening slots" 0 points, so gains nothing from it.

Closest alternative that splits nothing
---------------------------------------

Item                       Maya's points  Noor's points  Goes to
Evening slots                         35              0  Maya
Studio name (indivisible)             60             70  Maya (changed)
Mats                                   5             30  Noor

In points         Maya's view           Noor's view
Maya receives     95                    70
Noor receives     5                     30
Own share of 100  66 2/3 (about 66.67)  33 1/3 (about 33.33)

By their own points, Maya has 95 and Noor has 30.
Exact imbalance, in points: 11 2/3 (about 11.67).
Against a 2:1 division of their total, Maya is that much over and Noor that much under.
