Schools connected: 1 of 1
Total cost: Rs 3,500, the cheapest possible

Masts
-----
Site    Role    Sections  Mast  Limit      Cost  Hops  Serves  Fed from
Hill    source         1   3 m    9 m  Rs 3,500     0       1  -
School  school         0   0 m    9 m      Rs 0     1       1  Hill

Links to build
--------------
No.  From  To       Length   Margin  Clearance  Result  Governed by
  1  Hill  School  2.00 km  24.2 dB     2.95 m  kept    ground at 0.00 km
