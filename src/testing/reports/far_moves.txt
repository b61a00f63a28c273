Ownership: Maya 60%, Noor 40% (3:2)

"Studio name" is marked indivisible, but the proposal would need to split it.
The workable division below keeps it whole, and is still exact.

Proposal (can't be carried out as it stands)
--------------------------------------------

Item                        Maya's points  Noor's points  Goes to
Evening slots                           8              4  Maya
Lease (indivisible)                    23             18  Maya
Studio name (indivisible)              44             43  split: 172/217 to Maya, 45/217 to Noor
Sound system (indivisible)              6              7  Noor
Website (indivisible)                  14             18  Noor
Mats                                    5             10  Noor

In points         Maya's view               Noor's view
Maya receives     65 190/217 (about 65.88)  56 18/217 (about 56.08)
Noor receives     34 27/217 (about 34.12)   43 199/217 (about 43.92)
Own share of 100  60                        40

By their own points, Maya has 65 190/217 and Noor has 43 199/217: exactly 3:2.

Best workable division
----------------------

Item                        Maya's points  Noor's points  Goes to
Evening slots                           8              4  Maya
Studio name (indivisible)              44             43  Maya (changed)
Sound system (indivisible)              6              7  Maya (changed)
Mats                                    5             10  split: 11/20 to Maya, 9/20 to Noor (changed)
Lease (indivisible)                    23             18  Noor (changed)
Website (indivisible)                  14             18  Noor

In points         Maya's view     Noor's view
Maya receives     60 3/4 (60.75)  59 1/2 (59.50)
Noor receives     39 1/4 (39.25)  40 1/2 (40.50)
Own share of 100  60              40

By their own points, Maya has 60 3/4 and Noor has 40 1/2: exactly 3:2.
Against the proposal, Maya gives up 5 109/868 (about 5.13) and Noor gives up 3 181/434 (about 3.42).

Closest alternative that splits nothing
---------------------------------------

Item                        Maya's points  Noor's points  Goes to
Lease (indivisible)                    23             18  Maya
Studio name (indivisible)              44             43  Maya (changed)
Evening slots                           8              4  Noor (changed)
Sound system (indivisible)              6              7  Noor
Website (indivisible)                  14             18  Noor
Mats                                    5             10  Noor

In points         Maya's view  Noor's view
Maya receives     67           61
Noor receives     33           39
Own share of 100  60           40

By their own points, Maya has 67 and Noor has 39.
Exact imbalance, in points: 3 2/5 (3.40).
Against a 3:2 division of their total, Maya is that much over and Noor that much under.
