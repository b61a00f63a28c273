Ownership: Maya 55%, Noor 45% (11:9)

Proposal
--------

Item   Maya's points  Noor's points  Goes to
Name              30             30  Maya
Mats              25             25  Maya
Lease             45             45  Noor

In points         Maya's view  Noor's view
Maya receives     55           55
Noor receives     45           45
Own share of 100  55           45

By their own points, Maya has 55 and Noor has 45: exactly 11:9.

Closest alternative that splits nothing
---------------------------------------

The proposal splits nothing, so none is needed.
