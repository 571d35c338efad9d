Schools connected: 1 of 1
Total cost: Rs 0, the cheapest possible

Masts
-----
Site      Role    Sections  New  Mast  Limit  Cost  Hops  Serves  Fed from
Exchange  source        10    0  60 m   60 m  Rs 0     0       1  -
Town LPS  school         0    0   0 m    0 m  Rs 0     1       1  Exchange

Relays that aren't built
------------------------
Site        Why
Water tank  it isn't needed

Links to build
--------------
No.  From      To         Length   Margin  Clearance  Result  Governed by
  1  Town LPS  Exchange  0.20 km  15.0 dB     6.97 m  kept    ground at 0.00 km

Links to sites that aren't built, tried with the tallest masts at both ends
---------------------------------------------------------------------------
No.  From      To           Length   Margin  Clearance  Result  Governed by
  2  Exchange  Water tank  0.20 km  15.0 dB     6.96 m  unused  ground at 0.20 km

Antennas that were only tried lower down, where a site isn't built
------------------------------------------------------------------
Link  Site      Up the mast
   2  Exchange         30 m

Antennas to fix below the top of the mast, where the signal would be too weak
-----------------------------------------------------------------------------
Link  Site      Up the mast
   1  Exchange         48 m
