Schools connected: 4 of 4
Total cost: Rs 92,000, the cheapest possible
No mast over 12 m was tried: some sites allow more, but the price list stops there.

Masts
-----
Site            Role    Sections  Mast  Limit       Cost  Hops  Serves  Fed from
Exchange        source         4  12 m   20 m  Rs 18,000     0       4  -
Puzhayoram LPS  school         4  12 m   15 m  Rs 18,000     1       1  Exchange
Thottam UPS     school         2   6 m   18 m   Rs 7,500     1       1  Exchange
Kunnil HS       school         2   6 m   18 m   Rs 7,500     1       2  Exchange
Kaadu LPS       school         2   6 m   10 m   Rs 7,500     3       1  Kurisumala
Kurisumala      relay          1   3 m   12 m  Rs 33,500     2       1  Kunnil HS

Links to build
--------------
No.  From        To               Length   Margin  Clearance  Result  Governed by
  1  Exchange    Puzhayoram LPS  2.40 km  19.6 dB     0.93 m  kept    trees at 0.90 km (coconut grove)
  2  Exchange    Thottam UPS     3.80 km  21.6 dB     1.02 m  kept    trees at 1.50 km (rubber estate)
  3  Exchange    Kunnil HS       4.60 km  20.0 dB     0.67 m  kept    ridge at 2.20 km (Aanappara)
  6  Kunnil HS   Kurisumala      1.70 km  19.6 dB     0.52 m  kept    trees at 1.50 km (silver oaks)
  7  Kurisumala  Kaadu LPS       1.90 km  18.6 dB     0.72 m  kept    trees at 1.84 km (jackfruit tree)

Dropped links, which don't work with these masts
------------------------------------------------
No.  From            To            Length   Margin  Clearance  Result   Governed by
  4  Puzhayoram LPS  Thottam UPS  4.10 km  12.0 dB    12.43 m  weak     trees at 2.00 km
  5  Kunnil HS       Kaadu LPS    3.00 km  23.7 dB   -39.60 m  blocked  ridge at 1.40 km (Pulimedu)
