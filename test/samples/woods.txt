Schools connected: 4 of 4
Total cost: Rs 0, the cheapest possible

Masts
-----
Site         Role    Sections  Mast  Limit  Cost  Hops  Serves  Fed from
Town         source         0   0 m    0 m  Rs 0     0       4  -
Kaadu LPS    school         0   0 m    0 m  Rs 0     1       1  Town
Thottam UPS  school         0   0 m    0 m  Rs 0     1       1  Town
Kunnil HS    school         0   0 m    0 m  Rs 0     1       1  Town
Akkare LPS   school         0   0 m    0 m  Rs 0     1       1  Town

Links to build
--------------
No.  From  To            Length   Margin  Clearance  Result  Governed by
  1  Town  Kaadu LPS    2.00 km  35.2 dB     0.88 m  kept    trees at 1.00 km (rubber estate)
  2  Town  Thottam UPS  2.00 km  35.2 dB     0.88 m  kept    trees at 0.99 km (silver oaks)
  3  Town  Kunnil HS    2.00 km  35.2 dB     0.88 m  kept    trees at 1.00 km (coconut grove)
  4  Town  Akkare LPS   2.00 km  35.2 dB     0.88 m  kept    trees at 1.00 km
