Ownership: Maya 83 1/3%, Noor 16 2/3% (5:1)

Proposal
--------

Item         Maya's points  Noor's points  Goes to
Studio name            100             50  Maya
Mats                     0             30  Maya
Blocks                   0             20  Noor

In points         Maya's view           Noor's view
Maya receives     100                   80
Noor receives     0                     20
Own share of 100  83 1/3 (about 83.33)  16 2/3 (about 16.67)

By their own points, Maya has 100 and Noor has 20: exactly 5:1.
Note: Maya gave "Mats" 0 points, so gains nothing from it.

Closest alternative that splits nothing
---------------------------------------

The proposal splits nothing, so none is needed.
