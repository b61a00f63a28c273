Ownership: Maya 50%, Noor 50% (1:1)

"Studio name" is marked indivisible, but the proposal would need to split it.
The workable division below keeps it whole, and is still exact.

Proposal (can't be carried out as it stands)
--------------------------------------------

Item                       Maya's points  Noor's points  Goes to
Client list                           10              5  Maya
Morning slots                         40             25  Maya
Studio name (indivisible)             30             20  split: 2/5 to Maya, 3/5 to Noor
Evening slots                         15             35  Noor
Sound system                           5             15  Noor

In points         Maya's view  Noor's view
Maya receives     62           38
Noor receives     38           62
Own share of 100  50           50

By their own points, Maya has 62 and Noor has 62: exactly 1:1.

Best workable division
----------------------

Item                       Maya's points  Noor's points  Goes to
Client list                           10              5  Maya
Studio name (indivisible)             30             20  Maya (changed)
Morning slots                         40             25  split: 7/13 to Maya, 6/13 to Noor (changed)
Evening slots                         15             35  Noor
Sound system                           5             15  Noor

In points         Maya's view            Noor's view
Maya receives     61 7/13 (about 61.54)  38 6/13 (about 38.46)
Noor receives     38 6/13 (about 38.46)  61 7/13 (about 61.54)
Own share of 100  50                     50

By their own points, Maya has 61 7/13 and Noor has 61 7/13: exactly 1:1.
Against the proposal, Maya gives up 6/13 (about 0.46) and Noor gives up 6/13 (about 0.46).

Closest alternative that splits nothing
---------------------------------------

Item                       Maya's points  Noor's points  Goes to
Morning slots                         40             25  Maya
Studio name (indivisible)             30             20  Maya (changed)
Client list                           10              5  Noor (changed)
Evening slots                         15             35  Noor
Sound system                           5             15  Noor

In points         Maya's view  Noor's view
Maya receives     70           45
Noor receives     30           55
Own share of 100  50           50

By their own points, Maya has 70 and Noor has 55.
Exact imbalance, in points: 7 1/2 (7.50).
Against a 1:1 division of their total, Maya is that much over and Noor that much under.
