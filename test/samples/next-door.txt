Schools connected: 2 of 2
Total cost: Rs 10,000, the cheapest possible

Masts
-----
Site       Role    Sections  Mast  Limit       Cost  Hops  Serves  Fed from
Town       source        10  60 m   60 m  Rs 10,000     0       2  -
Next door  school         0   0 m    3 m       Rs 0     1       1  Town
Far        school         0   0 m    3 m       Rs 0     1       1  Town

Links to build
--------------
No.  From  To          Length   Margin  Clearance  Result  Governed by
  1  Town  Next door  0.20 km  15.0 dB     7.97 m  kept    ground at 0.20 km
  2  Town  Far        2.00 km  35.2 dB     1.88 m  kept    ridge at 1.00 km

Antennas to fix below the top of the mast, where the signal would be too weak
-----------------------------------------------------------------------------
Link  Site  Up the mast
   1  Town         48 m
