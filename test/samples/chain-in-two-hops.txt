Schools connected: 4 of 4
Total cost: Rs 11,000, the cheapest possible

Masts
-----
Site       Role    Sections  Mast  Limit      Cost  Hops  Serves  Fed from
Town       source         2   6 m   12 m  Rs 7,500     0       4  -
Aalur LPS  school         0   0 m   12 m      Rs 0     1       1  Town
Chola UPS  school         0   0 m   12 m      Rs 0     1       3  Town
Kaadu LPS  school         0   0 m   12 m      Rs 0     2       1  Chola UPS
Mala HS    school         1   3 m   12 m  Rs 3,500     2       1  Chola UPS

Links to build
--------------
No.  From       To          Length   Margin  Clearance  Result  Governed by
  1  Town       Aalur LPS  1.00 km  41.2 dB     3.82 m  kept    trees at 0.50 km
  3  Chola UPS  Kaadu LPS  1.00 km  41.2 dB     0.82 m  kept    trees at 0.50 km
  5  Town       Chola UPS  2.00 km  35.2 dB     0.85 m  kept    trees at 0.60 km
  6  Chola UPS  Mala HS    2.00 km  35.2 dB     0.25 m  kept    trees at 1.40 km

Spare links, which also work with these masts
---------------------------------------------
No.  From       To          Length   Margin  Clearance  Result  Governed by
  2  Aalur LPS  Chola UPS  1.00 km  41.2 dB     0.82 m  kept    trees at 0.50 km
  4  Kaadu LPS  Mala HS    1.00 km  41.2 dB     2.32 m  kept    trees at 0.50 km

Dropped links, which don't work with these masts
------------------------------------------------
No.  From  To          Length   Margin  Clearance  Result   Governed by
  7  Town  Kaadu LPS  3.00 km  31.7 dB    -3.84 m  blocked  trees at 0.90 km
