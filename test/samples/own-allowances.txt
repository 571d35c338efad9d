Schools connected: 1 of 1
Total cost: Rs 15,000, the cheapest possible

Masts
-----
Site       Role    Sections  Mast  Limit      Cost  Hops  Serves  Fed from
Exchange   source         2   6 m   12 m  Rs 7,500     0       1  -
Kunnil HS  school         2   6 m   12 m  Rs 7,500     1       1  Exchange

Links to build
--------------
No.  From      To          Length   Margin  Clearance  Result  Governed by
  1  Exchange  Kunnil HS  4.00 km  17.7 dB     0.01 m  kept    ridge at 1.20 km (Aanappara)
