Schools connected: 1 of 1
Total cost: Rs 2,000, the cheapest possible

Masts
-----
Site       Role    Sections  New  Mast  Limit      Cost  Hops  Serves  Fed from
Town       source         0    0   0 m   12 m      Rs 0     0       1  -
Kaadu LPS  school         0    0   0 m   12 m      Rs 0     2       1  West Hill
West Hill  relay          3    0   9 m   12 m  Rs 2,000     1       1  Town

Relays that aren't built
------------------------
Site       Why
East Hill  it isn't needed
Old Tower  it isn't needed

Links to build
--------------
No.  From       To          Length   Margin  Clearance  Result  Governed by
  3  Town       West Hill  1.00 km  41.2 dB     1.32 m  kept    trees at 0.50 km
  4  West Hill  Kaadu LPS  1.00 km  41.2 dB     0.32 m  kept    trees at 0.50 km

Links to sites that aren't built, tried with the tallest masts at both ends
---------------------------------------------------------------------------
No.  From       To          Length   Margin  Clearance  Result  Governed by
  1  Town       East Hill  1.00 km  41.2 dB    12.82 m  unused  trees at 0.50 km
  2  East Hill  Kaadu LPS  1.00 km  41.2 dB    11.00 m  unused  trees at 0.30 km
  5  Town       Old Tower  1.00 km  41.2 dB    12.82 m  unused  trees at 0.50 km
