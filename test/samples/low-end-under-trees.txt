Schools connected: 0 of 1
Total cost: Rs 0, the cheapest possible

Unreachable schools
-------------------
Site    Why
School  no link with enough signal is clear, even with the tallest masts

Masts
-----
Site  Role    Sections  Mast  Limit  Cost  Hops  Serves  Fed from
Hill  source         0   0 m    0 m  Rs 0     0       0  -

Links to sites that aren't built, tried with the tallest masts at both ends
---------------------------------------------------------------------------
No.  From    To     Length   Margin  Clearance  Result   Governed by
  1  School  Hill  2.00 km  24.2 dB    -0.51 m  blocked  trees at 2.00 km
