Schools connected: 4 of 4
Total cost: Rs 18,000, the cheapest possible

Masts
-----
Site       Role    Sections  Mast  Limit       Cost  Hops  Serves  Fed from
Town       source         4  12 m   12 m  Rs 18,000     0       4  -
Aalur LPS  school         0   0 m   12 m       Rs 0     1       1  Town
Chola UPS  school         0   0 m   12 m       Rs 0     1       1  Town
Kaadu LPS  school         0   0 m   12 m       Rs 0     1       2  Town
Mala HS    school         0   0 m   12 m       Rs 0     2       1  Kaadu LPS

Links to build
--------------
No.  From       To          Length   Margin  Clearance  Result  Governed by
  1  Town       Aalur LPS  1.00 km  41.2 dB     6.62 m  kept    ground at 0.97 km, then trees at 0.50 km with 6.82 m
  4  Kaadu LPS  Mala HS    1.00 km  41.2 dB     0.82 m  kept    trees at 0.50 km
  5  Town       Chola UPS  2.00 km  35.2 dB     5.05 m  kept    trees at 0.60 km
  7  Town       Kaadu LPS  3.00 km  31.7 dB     0.36 m  kept    trees at 0.90 km

Spare links, which also work with these masts
---------------------------------------------
No.  From       To          Length   Margin  Clearance  Result  Governed by
  2  Aalur LPS  Chola UPS  1.00 km  41.2 dB     0.82 m  kept    trees at 0.50 km
  3  Chola UPS  Kaadu LPS  1.00 km  41.2 dB     0.82 m  kept    trees at 0.50 km

Dropped links, which don't work with these masts
------------------------------------------------
No.  From       To        Length   Margin  Clearance  Result   Governed by
  6  Chola UPS  Mala HS  2.00 km  35.2 dB    -1.85 m  blocked  trees at 1.40 km
