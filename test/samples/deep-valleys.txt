Schools connected: 3 of 3
Total cost: Rs 0, the cheapest possible

Masts
-----
Site         Role    Sections  Mast  Limit  Cost  Hops  Serves  Fed from
Town         source         0   0 m    0 m  Rs 0     0       3  -
Kaadu LPS    school         0   0 m    0 m  Rs 0     1       1  Town
Thottam UPS  school         0   0 m    0 m  Rs 0     1       1  Town
Kunnil HS    school         0   0 m    0 m  Rs 0     1       1  Town

Links to build
--------------
No.  From  To            Length   Margin  Clearance  Result  Governed by
  1  Town  Kaadu LPS    2.00 km  35.2 dB     3.96 m  kept    ground at 2.00 km, then trees at 1.41 km (jackfruit tree) with 5.16 m
  2  Town  Thottam UPS  2.00 km  35.2 dB     3.96 m  kept    ground at 2.00 km, then ridge at 0.72 km with 5.01 m
  3  Town  Kunnil HS    2.00 km  35.2 dB     3.92 m  kept    ground at 2.00 km
