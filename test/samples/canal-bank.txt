Schools connected: 0 of 1
Total cost: Rs 0, the cheapest possible

Unreachable schools
-------------------
Site        Why
Akkare LPS  no link with enough signal is clear, even with the tallest masts

Masts
-----
Site  Role    Sections  Mast  Limit  Cost  Hops  Serves  Fed from
Town  source         0   0 m    0 m  Rs 0     0       0  -

Links to sites that aren't built, tried with the tallest masts at both ends
---------------------------------------------------------------------------
No.  From  To           Length   Margin  Clearance  Result   Governed by
  1  Town  Akkare LPS  4.00 km  29.2 dB    -2.56 m  blocked  ground at 1.97 km, then ridge at 0.21 km (canal bank) with -0.88 m
