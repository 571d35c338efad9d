Schools connected: 1 of 1
Total cost: Rs 7,499, the cheapest possible

Masts
-----
Site       Role    Sections  Mast  Limit      Cost  Hops  Serves  Fed from
Town       source         0   0 m    0 m      Rs 0     0       1  -
Kaadu LPS  school         0   0 m   12 m      Rs 0     2       1  Hill
Hill       relay          0   0 m    0 m  Rs 7,499     1       1  Town

Links to build
--------------
No.  From  To          Length   Margin  Clearance  Result  Governed by
  2  Town  Hill       1.00 km  41.2 dB     0.82 m  kept    trees at 0.50 km
  3  Hill  Kaadu LPS  1.00 km  41.2 dB     0.82 m  kept    trees at 0.50 km

Dropped links, which don't work with these masts
------------------------------------------------
No.  From  To          Length   Margin  Clearance  Result   Governed by
  1  Town  Kaadu LPS  1.00 km  41.2 dB    -2.18 m  blocked  trees at 0.50 km
