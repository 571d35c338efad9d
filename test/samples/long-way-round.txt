Schools connected: 2 of 4
Total cost: Rs 7,000, the cheapest possible

Unreachable schools
-------------------
Site       Why
Chola UPS  it needs 2 hops, and its limit is 1
Mala HS    every route that's short enough passes through an unreachable school

Masts
-----
Site       Role    Sections  Mast  Limit      Cost  Hops  Serves  Fed from
Town       source         0   0 m    0 m      Rs 0     0       2  -
Aalur LPS  school         0   0 m    0 m      Rs 0     1       2  Town
Kaadu LPS  school         0   0 m    0 m      Rs 0     4       1  Church
Hill       relay          0   0 m    0 m  Rs 5,000     2       1  Aalur LPS
Church     relay          0   0 m    0 m  Rs 2,000     3       1  Hill

Links to build
--------------
No.  From       To          Length   Margin  Clearance  Result  Governed by
  1  Town       Aalur LPS  1.00 km  41.2 dB     0.82 m  kept    trees at 0.50 km
  5  Aalur LPS  Hill       1.50 km  37.7 dB     0.33 m  kept    trees at 0.70 km
  6  Hill       Church     1.00 km  41.2 dB     0.82 m  kept    trees at 0.50 km
  7  Church     Kaadu LPS  1.00 km  41.2 dB     0.82 m  kept    trees at 0.50 km

Links to sites that aren't built, tried with the tallest masts at both ends
---------------------------------------------------------------------------
No.  From       To          Length   Margin  Clearance  Result  Governed by
  2  Aalur LPS  Chola UPS  1.00 km  41.2 dB     0.82 m  unused  trees at 0.50 km
  3  Chola UPS  Kaadu LPS  1.00 km  41.2 dB     0.82 m  unused  trees at 0.50 km
  4  Chola UPS  Mala HS    1.00 km  41.2 dB     0.82 m  unused  trees at 0.50 km
  8  Church     Mala HS    1.00 km  41.2 dB     0.82 m  unused  trees at 0.50 km
