item,Maya
Studio name,35
Morning slots,25
Evening slots,10
Client list,15
Mats and props,5
Sound system,10
