item,Noor
Studio name,30
Morning slots,5
Evening slots,30
Client list,20
Mats and props,11
Sound system,4
