Ownership: Noor 10%, Maya 90% (1:9)

Proposal
--------

Item         Noor's points  Maya's points  Goes to
Mats                    40              0  split: 5/18 to Noor, 13/18 to Maya
Studio name             60            100  Maya

In points         Noor's view           Maya's view
Noor receives     11 1/9 (about 11.11)  0
Maya receives     88 8/9 (about 88.89)  100
Own share of 100  10                    90

By their own points, Noor has 11 1/9 and Maya has 100: exactly 1:9.
Note: Maya gave "Mats" 0 points, so gains nothing from it.

Closest alternative that splits nothing
---------------------------------------

Item         Noor's points  Maya's points  Goes to
Mats                    40              0  Noor (changed)
Studio name             60            100  Maya

In points         Noor's view  Maya's view
Noor receives     40           0
Maya receives     60           100
Own share of 100  10           90

By their own points, Noor has 40 and Maya has 100.
Exact imbalance, in points: 26.
Against a 1:9 division of their total, Noor is that much over and Maya that much under.
