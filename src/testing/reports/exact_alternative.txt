Ownership: Maya 50%, Noor 50% (1:1)

"Studio name" is marked indivisible, but the proposal would need to split it.
The workable division below keeps it whole, and is still exact.

Proposal (can't be carried out as it stands)
--------------------------------------------

Item                       Maya's points  Noor's points  Goes to
Mats                                  25              5  Maya
Studio name (indivisible)             55             45  split: 7/10 to Maya, 3/10 to Noor
Website (indivisible)                  5              5  Noor
Lease (indivisible)                   15             45  Noor

In points         Maya's view     Noor's view
Maya receives     63 1/2 (63.50)  36 1/2 (36.50)
Noor receives     36 1/2 (36.50)  63 1/2 (63.50)
Own share of 100  50              50

By their own points, Maya has 63 1/2 and Noor has 63 1/2: exactly 1:1.

Best workable division
----------------------

Item                       Maya's points  Noor's points  Goes to
Studio name (indivisible)             55             45  Maya (changed)
Mats                                  25              5  Noor (changed)
Website (indivisible)                  5              5  Noor
Lease (indivisible)                   15             45  Noor

In points         Maya's view  Noor's view
Maya receives     55           45
Noor receives     45           55
Own share of 100  50           50

By their own points, Maya has 55 and Noor has 55: exactly 1:1.
Against the proposal, Maya gives up 8 1/2 (8.50) and Noor gives up 8 1/2 (8.50).

Closest alternative that splits nothing
---------------------------------------

Item                       Maya's points  Noor's points  Goes to
Studio name (indivisible)             55             45  Maya (changed)
Mats                                  25              5  Noor (changed)
Website (indivisible)                  5              5  Noor
Lease (indivisible)                   15             45  Noor

In points         Maya's view  Noor's view
Maya receives     55           45
Noor receives     45           55
Own share of 100  50           50

By their own points, Maya has 55 and Noor has 55: exactly 1:1.
