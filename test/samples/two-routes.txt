Schools connected: 1 of 1
Total cost: Rs 10,000, the cheapest possible

Masts
-----
Site       Role    Sections  Mast  Limit       Cost  Hops  Serves  Fed from
Town       source         0   0 m    0 m       Rs 0     0       1  -
Church     relay          0   0 m    0 m  Rs 10,000     1       1  Town
Kaadu LPS  school         0   0 m    0 m       Rs 0     2       1  Church

Relays that aren't built
------------------------
Site       Why
East hill  it isn't needed
West hill  it isn't needed

Links to build
--------------
No.  From    To          Length   Margin  Clearance  Result  Governed by
  4  Town    Church     1.00 km  41.2 dB     0.82 m  kept    trees at 0.50 km
  5  Church  Kaadu LPS  1.00 km  41.2 dB     0.82 m  kept    trees at 0.50 km

Links to sites that aren't built, tried with the tallest masts at both ends
---------------------------------------------------------------------------
No.  From       To          Length   Margin  Clearance  Result  Governed by
  1  Town       East hill  1.00 km  41.2 dB     0.82 m  unused  trees at 0.50 km
  2  East hill  West hill  1.00 km  41.2 dB     0.82 m  unused  trees at 0.50 km
  3  West hill  Kaadu LPS  1.00 km  41.2 dB     0.82 m  unused  trees at 0.50 km
