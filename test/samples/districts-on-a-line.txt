Schools connected: 6 of 6
Total cost: Rs 28,000, the cheapest possible

Masts
-----
Site        Role    Sections  New  Mast  Limit       Cost  Hops  Serves  Fed from
Exchange    source         0    0   0 m   12 m       Rs 0     0       6  -
Kurisumala  relay          0    0   0 m   12 m   Rs 5,000     1       6  Exchange
Kavala HS   school         3    3   9 m   12 m  Rs 12,000     2       6  Kurisumala
East 1      school         2    0   6 m   12 m       Rs 0     3       1  Kavala HS
East 2      school         0    0   0 m   12 m       Rs 0     3       1  Kavala HS
West 1      school         0    0   0 m   12 m       Rs 0     3       1  Kavala HS
West 2      school         2    2   6 m   12 m   Rs 7,500     3       2  Kavala HS
Attam LPS   school         1    1   3 m   12 m   Rs 3,500     4       1  West 2

Links to build
--------------
No.  From        To           Length   Margin  Clearance  Result  Governed by
  1  Exchange    Kurisumala  2.00 km  35.2 dB     0.15 m  kept    trees at 0.60 km
  2  Kurisumala  Kavala HS   2.00 km  35.2 dB     1.85 m  kept    trees at 0.60 km
  3  Kavala HS   East 1      2.00 km  35.2 dB     5.05 m  kept    trees at 1.40 km
  5  Kavala HS   East 2      2.00 km  35.2 dB     0.45 m  kept    trees at 0.60 km
  6  Kavala HS   West 1      2.00 km  35.2 dB     4.45 m  kept    trees at 0.60 km
  8  Kavala HS   West 2      2.00 km  35.2 dB     0.25 m  kept    trees at 0.60 km
  9  West 2      Attam LPS   2.00 km  35.2 dB     0.05 m  kept    trees at 1.40 km

Dropped links, which don't work with these masts
------------------------------------------------
No.  From    To       Length   Margin  Clearance  Result   Governed by
  4  East 1  East 2  2.00 km  35.2 dB    -0.05 m  blocked  trees at 1.40 km
  7  West 1  West 2  2.00 km  35.2 dB    -0.65 m  blocked  trees at 1.40 km
