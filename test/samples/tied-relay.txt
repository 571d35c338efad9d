Schools connected: 1 of 1
Total cost: Rs 7,500, the cheapest possible

Masts
-----
Site       Role    Sections  Mast  Limit      Cost  Hops  Serves  Fed from
Town       source         0   0 m    0 m      Rs 0     0       1  -
Kaadu LPS  school         2   6 m   12 m  Rs 7,500     1       1  Town

Relays that aren't built
------------------------
Site  Why
Hill  it isn't needed

Links to build
--------------
No.  From  To          Length   Margin  Clearance  Result  Governed by
  1  Town  Kaadu LPS  1.00 km  41.2 dB     0.82 m  kept    trees at 0.50 km

Links to sites that aren't built, tried with the tallest masts at both ends
---------------------------------------------------------------------------
No.  From  To          Length   Margin  Clearance  Result  Governed by
  2  Town  Hill       1.00 km  41.2 dB     0.82 m  unused  trees at 0.50 km
  3  Hill  Kaadu LPS  1.00 km  41.2 dB     3.62 m  unused  ground at 0.03 km, then trees at 0.50 km with 6.82 m
