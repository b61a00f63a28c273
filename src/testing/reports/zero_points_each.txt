Ownership: Maya 66 2/3%, Noor 33 1/3% (2:1)

"Lease" is marked indivisible, but the proposal would need to split it.
The alternative below keeps it whole.

Proposal (can't be carried out as it stands)
--------------------------------------------

Item                       Maya's points  Noor's points  Goes to
Studio name (indivisible)            100              0  Maya
Lease (indivisible)                    0            100  split: 1/2 to Maya, 1/2 to Noor

In points         Maya's view           Noor's view
Maya receives     100                   50
Noor receives     0                     50
Own share of 100  66 2/3 (about 66.67)  33 1/3 (about 33.33)

By their own points, Maya has 100 and Noor has 50: exactly 2:1.
Note: Maya gave "Lease" 0 points, so gains nothing from it.

Best workable division
----------------------

No division in exactly 2:1 keeps every indivisible item whole.

Closest alternative that splits nothing
---------------------------------------

Item                       Maya's points  Noor's points  Goes to
Studio name (indivisible)            100              0  Maya
Lease (indivisible)                    0            100  Noor (changed)

In points         Maya's view           Noor's view
Maya receives     100                   0
Noor receives     0                     100
Own share of 100  66 2/3 (about 66.67)  33 1/3 (about 33.33)

By their own points, Maya has 100 and Noor has 100.
Exact imbalance, in points: 33 1/3 (about 33.33).
Against a 2:1 division of their total, Noor is that much over and Maya that much under.
Everything together is worth 0.01.
To make it exact, Noor pays Maya about 0.00.
