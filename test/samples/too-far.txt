Schools connected: 2 of 5
Total cost: Rs 0, the cheapest possible

Unreachable schools
-------------------
Site        Why
Kaadu LPS   it needs 3 hops, and its limit is 2
Mala HS     it needs 4 hops, and its limit is 2
Akkare LPS  no link with enough signal is clear, even with the tallest masts

Masts
-----
Site       Role    Sections  Mast  Limit  Cost  Hops  Serves  Fed from
Town       source         0   0 m    0 m  Rs 0     0       2  -
Aalur LPS  school         0   0 m    0 m  Rs 0     1       2  Town
Chola UPS  school         0   0 m    0 m  Rs 0     2       1  Aalur LPS

Relays that aren't built
------------------------
Site  Why
Hill  its working links lead only to other unreachable sites

Links to build
--------------
No.  From       To          Length   Margin  Clearance  Result  Governed by
  1  Town       Aalur LPS  1.00 km  41.2 dB     0.82 m  kept    trees at 0.50 km
  2  Aalur LPS  Chola UPS  1.00 km  41.2 dB     0.82 m  kept    trees at 0.50 km

Links to sites that aren't built, tried with the tallest masts at both ends
---------------------------------------------------------------------------
No.  From       To           Length   Margin  Clearance  Result   Governed by
  3  Chola UPS  Kaadu LPS   1.00 km  41.2 dB     0.82 m  unused   trees at 0.50 km
  4  Kaadu LPS  Mala HS     1.00 km  41.2 dB     0.82 m  unused   trees at 0.50 km
  5  Mala HS    Hill        1.00 km  41.2 dB     0.82 m  unused   trees at 0.50 km
  6  Town       Akkare LPS  2.00 km  35.2 dB   -16.12 m  blocked  trees at 1.00 km
