Schools connected: 60 of 60
Total cost: Rs 13,90,600, the cheapest possible

Masts
-----
Site      Role    Sections  Mast  Limit       Cost  Hops  Serves  Fed from
Exchange  source         7  21 m   24 m  Rs 50,900     0      60  -
A1        school         3   9 m   24 m  Rs 12,300     1       9  Exchange
A2        school         3   9 m   24 m  Rs 12,300     2       8  A1
A3        school         3   9 m   24 m  Rs 12,300     3       7  A2
A4        school         5  15 m   24 m  Rs 26,700     4       6  A3
A5        school         6  18 m   24 m  Rs 36,200     5       5  A4
A6        school         3   9 m   24 m  Rs 12,300     6       4  A5
A7        school         6  18 m   24 m  Rs 36,200     7       3  A6
A8        school         6  18 m   24 m  Rs 36,200     8       2  A7
A9        school         6  18 m   24 m  Rs 36,200     9       1  A8
A10       school         0   0 m   24 m       Rs 0     1       1  Exchange
B1        school         5  15 m   24 m  Rs 26,700     1       9  Exchange
B2        school         5  15 m   24 m  Rs 26,700     2       8  B1
B3        school         4  12 m   24 m  Rs 18,100     3       7  B2
B4        school         5  15 m   24 m  Rs 26,700     4       6  B3
B5        school         6  18 m   24 m  Rs 36,200     5       5  B4
B6        school         4  12 m   24 m  Rs 18,100     6       4  B5
B7        school         6  18 m   24 m  Rs 36,200     7       3  B6
B8        school         4  12 m   24 m  Rs 18,100     8       2  B7
B9        school         3   9 m   24 m  Rs 12,300     9       1  B8
B10       school         2   6 m   24 m   Rs 7,600     1       1  Exchange
C1        school         0   0 m   24 m       Rs 0     1       6  Exchange
C2        school         5  15 m   24 m  Rs 26,700     2       5  C1
C3        school         5  15 m   24 m  Rs 26,700     3       4  C2
C4        school         0   0 m   24 m       Rs 0     4       3  C3
C5        school         6  18 m   24 m  Rs 36,200     5       2  C4
C6        school         4  12 m   24 m  Rs 18,100     6       1  C5
C7        school         1   3 m   24 m   Rs 3,500     4       1  C8
C8        school         5  15 m   24 m  Rs 26,700     3       2  C9
C9        school         6  18 m   24 m  Rs 36,200     2       3  C10
C10       school         0   0 m   24 m       Rs 0     1       4  Exchange
D1        school         4  12 m   24 m  Rs 18,100     1       1  Exchange
D2        school         4  12 m   24 m  Rs 18,100     9       1  D3
D3        school         7  21 m   24 m  Rs 50,900     8       2  D4
D4        school         4  12 m   24 m  Rs 18,100     7       3  D5
D5        school         6  18 m   24 m  Rs 36,200     6       4  D6
D6        school         5  15 m   24 m  Rs 26,700     5       5  D7
D7        school         3   9 m   24 m  Rs 12,300     4       6  D8
D8        school         5  15 m   24 m  Rs 26,700     3       7  D9
D9        school         5  15 m   24 m  Rs 26,700     2       8  D10
D10       school         5  15 m   24 m  Rs 26,700     1       9  Exchange
E1        school         6  18 m   24 m  Rs 36,200     1       2  Exchange
E2        school         1   3 m   24 m   Rs 3,500     2       1  E1
E3        school         3   9 m   24 m  Rs 12,300     8       1  E4
E4        school         0   0 m   24 m       Rs 0     7       2  E5
E5        school         4  12 m   24 m  Rs 18,100     6       3  E6
E6        school         7  21 m   24 m  Rs 50,900     5       4  E7
E7        school         6  18 m   24 m  Rs 36,200     4       5  E8
E8        school         0   0 m   24 m       Rs 0     3       6  E9
E9        school         7  21 m   24 m  Rs 50,900     2       7  E10
E10       school         6  18 m   24 m  Rs 36,200     1       8  Exchange
F1        school         5  15 m   24 m  Rs 26,700     1       9  Exchange
F2        school         3   9 m   24 m  Rs 12,300     2       8  F1
F3        school         6  18 m   24 m  Rs 36,200     3       7  F2
F4        school         5  15 m   24 m  Rs 26,700     4       6  F3
F5        school         4  12 m   24 m  Rs 18,100     5       5  F4
F6        school         5  15 m   24 m  Rs 26,700     6       4  F5
F7        school         1   3 m   24 m   Rs 3,500     7       3  F6
F8        school         7  21 m   24 m  Rs 50,900     8       2  F7
F9        school         3   9 m   24 m  Rs 12,300     9       1  F8
F10       school         0   0 m   24 m       Rs 0     1       1  Exchange

Links to build
--------------
No.  From      To         Length   Margin  Clearance  Result  Governed by
  1  Exchange  A1        2.00 km  35.2 dB    10.55 m  kept    trees at 0.60 km
  2  A1        A2        2.00 km  35.2 dB     0.88 m  kept    trees at 1.00 km
  3  A2        A3        2.00 km  35.2 dB     0.31 m  kept    trees at 1.50 km
  4  A3        A4        2.00 km  35.2 dB     0.60 m  kept    trees at 0.90 km
  5  A4        A5        2.00 km  35.2 dB     0.15 m  kept    trees at 0.80 km
  6  A5        A6        2.00 km  35.2 dB     0.06 m  kept    trees at 0.50 km
  7  A6        A7        2.00 km  35.2 dB     0.06 m  kept    trees at 1.50 km
  8  A7        A8        2.00 km  35.2 dB     8.90 m  kept    trees at 1.10 km
  9  A8        A9        2.00 km  35.2 dB     0.90 m  kept    trees at 1.10 km
 11  A10       Exchange  2.00 km  35.2 dB     1.68 m  kept    trees at 1.30 km
 12  Exchange  B1        2.00 km  35.2 dB     6.95 m  kept    trees at 1.40 km
 13  B1        B2        2.00 km  35.2 dB     0.03 m  kept    trees at 0.70 km
 14  B2        B3        2.00 km  35.2 dB     1.05 m  kept    trees at 1.40 km
 15  B3        B4        2.00 km  35.2 dB     0.56 m  kept    trees at 1.50 km
 16  B4        B5        2.00 km  35.2 dB     0.05 m  kept    trees at 0.60 km
 17  B5        B6        2.00 km  35.2 dB     0.81 m  kept    trees at 0.50 km
 18  B6        B7        2.00 km  35.2 dB     0.60 m  kept    trees at 0.90 km
 19  B7        B8        2.00 km  35.2 dB     0.55 m  kept    trees at 0.80 km
 20  B8        B9        2.00 km  35.2 dB     0.15 m  kept    trees at 1.20 km
 22  B10       Exchange  2.00 km  35.2 dB     0.15 m  kept    trees at 1.10 km
 23  Exchange  C1        2.00 km  35.2 dB     1.45 m  kept    trees at 0.90 km
 24  C1        C2        2.00 km  35.2 dB     0.15 m  kept    trees at 1.10 km
 25  C2        C3        2.00 km  35.2 dB     1.03 m  kept    trees at 0.70 km
 26  C3        C4        2.00 km  35.2 dB     2.65 m  kept    trees at 0.60 km
 27  C4        C5        2.00 km  35.2 dB     2.80 m  kept    trees at 1.10 km
 28  C5        C6        2.00 km  35.2 dB     0.20 m  kept    trees at 0.90 km
 30  C7        C8        2.00 km  35.2 dB     0.83 m  kept    trees at 1.30 km
 31  C8        C9        2.00 km  35.2 dB     1.38 m  kept    trees at 1.00 km
 32  C9        C10       2.00 km  35.2 dB     0.73 m  kept    trees at 0.70 km
 33  C10       Exchange  2.00 km  35.2 dB     1.35 m  kept    trees at 0.90 km
 34  Exchange  D1        2.00 km  35.2 dB     0.85 m  kept    trees at 0.90 km
 36  D2        D3        2.00 km  35.2 dB     0.06 m  kept    trees at 1.50 km
 37  D3        D4        2.00 km  35.2 dB     4.06 m  kept    trees at 0.50 km
 38  D4        D5        2.00 km  35.2 dB     0.35 m  kept    trees at 0.80 km
 39  D5        D6        2.00 km  35.2 dB     0.56 m  kept    trees at 0.50 km
 40  D6        D7        2.00 km  35.2 dB     4.35 m  kept    trees at 0.60 km
 41  D7        D8        2.00 km  35.2 dB     0.55 m  kept    trees at 1.20 km
 42  D8        D9        2.00 km  35.2 dB     4.90 m  kept    trees at 1.10 km
 43  D9        D10       2.00 km  35.2 dB     0.15 m  kept    trees at 0.60 km
 44  D10       Exchange  2.00 km  35.2 dB     1.35 m  kept    trees at 0.80 km
 45  Exchange  E1        2.00 km  35.2 dB     0.05 m  kept    trees at 1.40 km
 46  E1        E2        2.00 km  35.2 dB     0.95 m  kept    trees at 1.20 km
 48  E3        E4        2.00 km  35.2 dB     0.06 m  kept    trees at 0.50 km
 49  E4        E5        2.00 km  35.2 dB     0.31 m  kept    trees at 1.50 km
 50  E5        E6        2.00 km  35.2 dB     1.35 m  kept    trees at 1.20 km
 51  E6        E7        2.00 km  35.2 dB     0.38 m  kept    trees at 1.00 km
 52  E7        E8        2.00 km  35.2 dB     1.81 m  kept    trees at 0.50 km
 53  E8        E9        2.00 km  35.2 dB     1.55 m  kept    trees at 1.20 km
 54  E9        E10       2.00 km  35.2 dB     0.75 m  kept    trees at 0.80 km
 55  E10       Exchange  2.00 km  35.2 dB     1.55 m  kept    trees at 1.10 km
 56  Exchange  F1        2.00 km  35.2 dB     2.95 m  kept    trees at 1.40 km
 57  F1        F2        2.00 km  35.2 dB     0.20 m  kept    trees at 0.90 km
 58  F2        F3        2.00 km  35.2 dB     3.18 m  kept    trees at 0.70 km
 59  F3        F4        2.00 km  35.2 dB     0.56 m  kept    trees at 0.50 km
 60  F4        F5        2.00 km  35.2 dB     1.08 m  kept    trees at 1.30 km
 61  F5        F6        2.00 km  35.2 dB     0.25 m  kept    trees at 1.40 km
 62  F6        F7        2.00 km  35.2 dB     0.88 m  kept    trees at 1.00 km
 63  F7        F8        2.00 km  35.2 dB     0.75 m  kept    trees at 1.40 km
 64  F8        F9        2.00 km  35.2 dB     0.31 m  kept    trees at 0.50 km
 66  F10       Exchange  2.00 km  35.2 dB     3.55 m  kept    trees at 1.20 km

Dropped links, which don't work with these masts
------------------------------------------------
No.  From  To    Length   Margin  Clearance  Result   Governed by
 10  A9    A10  2.00 km  35.2 dB   -12.67 m  blocked  trees at 1.30 km
 21  B9    B10  2.00 km  35.2 dB    -7.92 m  blocked  trees at 1.30 km
 29  C6    C7   2.00 km  35.2 dB    -8.94 m  blocked  trees at 0.50 km
 35  D1    D2   2.00 km  35.2 dB    -6.12 m  blocked  trees at 1.00 km
 47  E2    E3   2.00 km  35.2 dB   -13.40 m  blocked  trees at 0.90 km
 65  F9    F10  2.00 km  35.2 dB   -14.05 m  blocked  trees at 1.10 km
