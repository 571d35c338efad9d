Schools connected: 2 of 2
Total cost: Rs 8,000, the cheapest possible

Masts
-----
Site       Role    Sections  New  Mast  Limit      Cost  Hops  Serves  Fed from
Town       source         0    0   0 m   12 m      Rs 0     0       2  -
Aalur LPS  school         3    1   9 m   12 m  Rs 4,500     1       2  Town
Chola UPS  school         1    1   3 m   12 m  Rs 3,500     2       1  Aalur LPS

Links to build
--------------
No.  From       To          Length   Margin  Clearance  Result  Governed by
  1  Town       Aalur LPS  1.00 km  41.2 dB     6.32 m  kept    trees at 0.50 km
  2  Aalur LPS  Chola UPS  1.00 km  41.2 dB     0.56 m  kept    trees at 0.20 km
