Schools connected: 3 of 3
Total cost: Rs 12,500, the cheapest possible

Masts
-----
Site       Role    Sections  Mast  Limit       Cost  Hops  Serves  Fed from
Town       source         0   0 m    0 m       Rs 0     0       3  -
Aalur LPS  school         0   0 m   12 m       Rs 0     1       2  Town
Chola UPS  school         0   0 m   12 m       Rs 0     2       1  Aalur LPS
Kaadu LPS  school         0   0 m   12 m       Rs 0     2       1  Hill
Hill       relay          1   3 m   12 m  Rs 12,500     1       1  Town

Links to build
--------------
No.  From       To          Length   Margin  Clearance  Result  Governed by
  1  Town       Aalur LPS  1.00 km  41.2 dB     0.82 m  kept    trees at 0.50 km
  2  Aalur LPS  Chola UPS  1.00 km  41.2 dB     0.82 m  kept    trees at 0.50 km
  4  Town       Hill       1.50 km  37.7 dB     1.73 m  kept    trees at 0.70 km
  5  Hill       Kaadu LPS  1.50 km  37.7 dB     0.97 m  kept    trees at 0.50 km

Spare links, which also work with these masts
---------------------------------------------
No.  From       To          Length   Margin  Clearance  Result  Governed by
  3  Chola UPS  Kaadu LPS  1.00 km  41.2 dB     0.82 m  kept    trees at 0.50 km

Dropped links, which don't work with these masts
------------------------------------------------
No.  From       To          Length   Margin  Clearance  Result   Governed by
  6  Aalur LPS  Kaadu LPS  2.00 km  35.2 dB    -7.12 m  blocked  trees at 1.00 km
