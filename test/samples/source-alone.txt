Schools connected: 0 of 0
Total cost: Rs 2,500, the cheapest possible

Masts
-----
Site      Role    Sections  Mast  Limit      Cost  Hops  Serves  Fed from
Exchange  source         0   0 m    2 m  Rs 2,500     0       0  -
