Ownership: Maya 50%, Noor 50% (1:1)

"Studio name" is marked indivisible, but the proposal would need to split it.
The workable division below keeps it whole, and is still exact.

Proposal (can't be carried out as it stands)
--------------------------------------------

Item                       Maya's points  Noor's points  Goes to
Morning slots                         25              5  Maya
Sound system                          10              4  Maya
Studio name (indivisible)             35             30  split: 56/65 to Maya, 9/65 to Noor
Client list                           15             20  Noor
Mats and props                         5             11  Noor
Evening slots                         10             30  Noor

In points         Maya's view             Noor's view
Maya receives     65 2/13 (about 65.15)   34 11/13 (about 34.85)
Noor receives     34 11/13 (about 34.85)  65 2/13 (about 65.15)
Own share of 100  50                      50

By their own points, Maya has 65 2/13 and Noor has 65 2/13: exactly 1:1.

Best workable division
----------------------

Item                       Maya's points  Noor's points  Goes to
Morning slots                         25              5  Maya
Studio name (indivisible)             35             30  Maya (changed)
Sound system                          10              4  split: 5/14 to Maya, 9/14 to Noor (changed)
Client list                           15             20  Noor
Mats and props                         5             11  Noor
Evening slots                         10             30  Noor

In points         Maya's view           Noor's view
Maya receives     63 4/7 (about 63.57)  36 3/7 (about 36.43)
Noor receives     36 3/7 (about 36.43)  63 4/7 (about 63.57)
Own share of 100  50                    50

By their own points, Maya has 63 4/7 and Noor has 63 4/7: exactly 1:1.
Against the proposal, Maya gives up 1 53/91 (about 1.58) and Noor gives up 1 53/91 (about 1.58).

Closest alternative that splits nothing
---------------------------------------

Item                       Maya's points  Noor's points  Goes to
Morning slots                         25              5  Maya
Studio name (indivisible)             35             30  Maya (changed)
Sound system                          10              4  Noor (changed)
Client list                           15             20  Noor
Mats and props                         5             11  Noor
Evening slots                         10             30  Noor

In points         Maya's view  Noor's view
Maya receives     60           35
Noor receives     40           65
Own share of 100  50           50

By their own points, Maya has 60 and Noor has 65.
Exact imbalance, in points: 2 1/2 (2.50).
Against a 1:1 division of their total, Noor is that much over and Maya that much under.
Everything together is worth 48000.00.
To make it exact, Noor pays Maya 1200.00.
