Ownership: Maya 50%, Noor 50% (1:1)

"Studio name" is marked indivisible, but the proposal would need to split it.
The workable division below keeps it whole, and is still exact.

Proposal (can't be carried out as it stands)
--------------------------------------------

Item                       Maya's points  Noor's points  Goes to
Morning slots                         20              5  Maya
Client list                           15              5  Maya
Studio name (indivisible)             35             35  split: 11/14 to Maya, 3/14 to Noor
Sound system                          25             35  Noor
Evening slots                          5             20  Noor

In points         Maya's view     Noor's view
Maya receives     62 1/2 (62.50)  37 1/2 (37.50)
Noor receives     37 1/2 (37.50)  62 1/2 (62.50)
Own share of 100  50              50

By their own points, Maya has 62 1/2 and Noor has 62 1/2: exactly 1:1.

Best workable division
----------------------

Item                       Maya's points  Noor's points  Goes to
Morning slots                         20              5  Maya
Studio name (indivisible)             35             35  Maya (changed)
Client list                           15              5  split: 1/4 to Maya, 3/4 to Noor (changed)
Sound system                          25             35  Noor
Evening slots                          5             20  Noor

In points         Maya's view     Noor's view
Maya receives     58 3/4 (58.75)  41 1/4 (41.25)
Noor receives     41 1/4 (41.25)  58 3/4 (58.75)
Own share of 100  50              50

By their own points, Maya has 58 3/4 and Noor has 58 3/4: exactly 1:1.
Against the proposal, Maya gives up 3 3/4 (3.75) and Noor gives up 3 3/4 (3.75).

Closest alternative that splits nothing
---------------------------------------

Item                       Maya's points  Noor's points  Goes to
Morning slots                         20              5  Maya
Studio name (indivisible)             35             35  Maya (changed)
Client list                           15              5  Noor (changed)
Sound system                          25             35  Noor
Evening slots                          5             20  Noor

In points         Maya's view  Noor's view
Maya receives     55           40
Noor receives     45           60
Own share of 100  50           50

By their own points, Maya has 55 and Noor has 60.
Exact imbalance, in points: 2 1/2 (2.50).
Against a 1:1 division of their total, Noor is that much over and Maya that much under.
