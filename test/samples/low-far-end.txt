Schools connected: 1 of 1
Total cost: Rs 3,500, the cheapest possible

Masts
-----
Site         Role    Sections  Mast  Limit      Cost  Hops  Serves  Fed from
Exchange     source         0   0 m   12 m      Rs 0     0       1  -
Thottam UPS  school         1   3 m   12 m  Rs 3,500     1       1  Exchange

Links to build
--------------
No.  From      To            Length   Margin  Clearance  Result  Governed by
  1  Exchange  Thottam UPS  2.00 km  35.2 dB     2.49 m  kept    trees at 2.00 km (mango tree)
