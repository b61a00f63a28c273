Ownership: Maya 50%, Noor 50% (1:1)

"Studio name" is marked indivisible, but the proposal would need to split it.
The alternative below keeps it whole.

Proposal (can't be carried out as it stands)
--------------------------------------------

Item                       Maya's points  Noor's points  Goes to
Evening slots                         15             10  Maya
Studio name (indivisible)             80             70  split: 1/2 to Maya, 1/2 to Noor
Mats                                   5             20  Noor

In points         Maya's view  Noor's view
Maya receives     55           45
Noor receives     45           55
Own share of 100  50           50

By their own points, Maya has 55 and Noor has 55: exactly 1:1.

Best workable division
----------------------

No division in exactly 1:1 keeps every indivisible item whole.

Closest alternative that splits nothing
---------------------------------------

Item                       Maya's points  Noor's points  Goes to
Studio name (indivisible)             80             70  Maya (changed)
Evening slots                         15             10  Noor (changed)
Mats                                   5             20  Noor

In points         Maya's view  Noor's view
Maya receives     80           70
Noor receives     20           30
Own share of 100  50           50

By their own points, Maya has 80 and Noor has 30.
Exact imbalance, in points: 25.
Against a 1:1 division of their total, Maya is that much over and Noor that much under.
Everything together is worth 12345.67.
To make it exact, Maya pays Noor about 3086.42.
