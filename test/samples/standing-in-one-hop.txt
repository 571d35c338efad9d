Schools connected: 2 of 2
Total cost: Rs 4,000, the cheapest possible

Masts
-----
Site       Role    Sections  New  Mast  Limit      Cost  Hops  Serves  Fed from
Town       source         2    1   6 m   12 m  Rs 4,000     0       2  -
Aalur LPS  school         1    0   3 m   12 m      Rs 0     1       1  Town
Chola UPS  school         2    0   6 m   12 m      Rs 0     1       1  Town

Links to build
--------------
No.  From  To          Length   Margin  Clearance  Result  Governed by
  1  Town  Aalur LPS  1.00 km  41.2 dB     3.32 m  kept    trees at 0.50 km
  3  Town  Chola UPS  2.00 km  35.2 dB     0.31 m  kept    trees at 0.50 km

Spare links, which also work with these masts
---------------------------------------------
No.  From       To          Length   Margin  Clearance  Result  Governed by
  2  Aalur LPS  Chola UPS  1.00 km  41.2 dB     3.32 m  kept    trees at 0.50 km
