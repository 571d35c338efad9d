Schools connected: 1 of 1
Total cost: Rs 2,000, the cheapest possible

Masts
-----
Site       Role    Sections  New  Mast  Limit      Cost  Hops  Serves  Fed from
Town       source         3    0   9 m   12 m  Rs 2,000     0       1  -
Aalur LPS  school         0    0   0 m   12 m      Rs 0     1       1  Town

Links to build
--------------
No.  From  To          Length   Margin  Clearance  Result  Governed by
  1  Town  Aalur LPS  1.00 km  41.2 dB     2.32 m  kept    trees at 0.50 km
