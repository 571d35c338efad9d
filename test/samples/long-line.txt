Schools connected: 53 of 53
Total cost: Rs 14,06,000, the cheapest possible

Masts
-----
Site      Role    Sections  Mast  Limit       Cost  Hops  Serves  Fed from
Exchange  source         2   6 m   24 m   Rs 7,600     0      53  -
Line 1    school         6  18 m   24 m  Rs 36,200     1      53  Exchange
Line 2    school         4  12 m   24 m  Rs 18,100     2      52  Line 1
Line 3    school         6  18 m   24 m  Rs 36,200     3      51  Line 2
Line 4    school         1   3 m   24 m   Rs 3,500     4      50  Line 3
Line 5    school         7  21 m   24 m  Rs 50,900     5      49  Line 4
Line 6    school         5  15 m   24 m  Rs 26,700     6      48  Line 5
Line 7    school         3   9 m   24 m  Rs 12,300     7      47  Line 6
Line 8    school         4  12 m   24 m  Rs 18,100     8      46  Line 7
Line 9    school         4  12 m   24 m  Rs 18,100     9      45  Line 8
Line 10   school         4  12 m   24 m  Rs 18,100    10      44  Line 9
Line 11   school         3   9 m   24 m  Rs 12,300    11      43  Line 10
Line 12   school         6  18 m   24 m  Rs 36,200    12      42  Line 11
Line 13   school         7  21 m   24 m  Rs 50,900    13      41  Line 12
Line 14   school         4  12 m   24 m  Rs 18,100    14      40  Line 13
Line 15   school         3   9 m   24 m  Rs 12,300    15      39  Line 14
Line 16   school         8  24 m   24 m  Rs 68,400    16      38  Line 15
Line 17   school         5  15 m   24 m  Rs 26,700    17      37  Line 16
Line 18   school         2   6 m   24 m   Rs 7,600    18      36  Line 17
Line 19   school         6  18 m   24 m  Rs 36,200    19      35  Line 18
Line 20   school         6  18 m   24 m  Rs 36,200    20      34  Line 19
Line 21   school         4  12 m   24 m  Rs 18,100    21      33  Line 20
Line 22   school         5  15 m   24 m  Rs 26,700    22      32  Line 21
Line 23   school         3   9 m   24 m  Rs 12,300    23      31  Line 22
Line 24   school         5  15 m   24 m  Rs 26,700    24      30  Line 23
Line 25   school         6  18 m   24 m  Rs 36,200    25      29  Line 24
Line 26   school         6  18 m   24 m  Rs 36,200    26      28  Line 25
Line 27   school         6  18 m   24 m  Rs 36,200    27      27  Line 26
Line 28   school         3   9 m   24 m  Rs 12,300    28      26  Line 27
Line 29   school         6  18 m   24 m  Rs 36,200    29      25  Line 28
Line 30   school         7  21 m   24 m  Rs 50,900    30      24  Line 29
Line 31   school         4  12 m   24 m  Rs 18,100    31      23  Line 30
Line 32   school         4  12 m   24 m  Rs 18,100    32      22  Line 31
Line 33   school         2   6 m   24 m   Rs 7,600    33      21  Line 32
Line 34   school         6  18 m   24 m  Rs 36,200    34      20  Line 33
Line 35   school         4  12 m   24 m  Rs 18,100    35      19  Line 34
Line 36   school         5  15 m   24 m  Rs 26,700    36      18  Line 35
Line 37   school         7  21 m   24 m  Rs 50,900    37      17  Line 36
Line 38   school         3   9 m   24 m  Rs 12,300    38      16  Line 37
Line 39   school         6  18 m   24 m  Rs 36,200    39      15  Line 38
Line 40   school         7  21 m   24 m  Rs 50,900    40      14  Line 39
Line 41   school         4  12 m   24 m  Rs 18,100    41      13  Line 40
Line 42   school         5  15 m   24 m  Rs 26,700    42      12  Line 41
Line 43   school         7  21 m   24 m  Rs 50,900    43      11  Line 42
Line 44   school         2   6 m   24 m   Rs 7,600    44      10  Line 43
Line 45   school         5  15 m   24 m  Rs 26,700    45       9  Line 44
Line 46   school         4  12 m   24 m  Rs 18,100    46       8  Line 45
Line 47   school         2   6 m   24 m   Rs 7,600    47       7  Line 46
Line 48   school         3   9 m   24 m  Rs 12,300    48       6  Line 47
Line 49   school         8  24 m   24 m  Rs 68,400    49       5  Line 48
Line 50   school         3   9 m   24 m  Rs 12,300    50       4  Line 49
East      school         6  18 m   24 m  Rs 36,200    51       3  Line 50
North     school         1   3 m   24 m   Rs 3,500    52       1  East
West      school         0   0 m   24 m       Rs 0    52       1  East

Links to build
--------------
No.  From      To        Length   Margin  Clearance  Result  Governed by
  1  Exchange  Line 1   2.00 km  35.2 dB     1.15 m  kept    trees at 1.20 km
  2  Line 1    Line 2   2.00 km  35.2 dB     1.20 m  kept    trees at 0.90 km
  3  Line 2    Line 3   2.00 km  35.2 dB     1.35 m  kept    trees at 0.80 km
  4  Line 3    Line 4   2.00 km  35.2 dB     0.56 m  kept    trees at 0.50 km
  5  Line 4    Line 5   2.00 km  35.2 dB     3.81 m  kept    trees at 1.50 km
  6  Line 5    Line 6   2.00 km  35.2 dB     0.20 m  kept    trees at 0.90 km
  7  Line 6    Line 7   2.00 km  35.2 dB     0.81 m  kept    trees at 1.50 km
  8  Line 7    Line 8   2.00 km  35.2 dB     0.06 m  kept    trees at 0.50 km
  9  Line 8    Line 9   2.00 km  35.2 dB     0.90 m  kept    trees at 0.90 km
 10  Line 9    Line 10  2.00 km  35.2 dB     0.31 m  kept    trees at 1.50 km
 11  Line 10   Line 11  2.00 km  35.2 dB     1.05 m  kept    trees at 1.40 km
 12  Line 11   Line 12  2.00 km  35.2 dB     0.56 m  kept    trees at 0.50 km
 13  Line 12   Line 13  2.00 km  35.2 dB     0.15 m  kept    trees at 0.80 km
 14  Line 13   Line 14  2.00 km  35.2 dB     0.85 m  kept    trees at 0.90 km
 15  Line 14   Line 15  2.00 km  35.2 dB     3.98 m  kept    trees at 0.70 km
 16  Line 15   Line 16  2.00 km  35.2 dB     0.65 m  kept    trees at 1.40 km
 17  Line 16   Line 17  2.00 km  35.2 dB     0.56 m  kept    trees at 1.50 km
 18  Line 17   Line 18  2.00 km  35.2 dB     2.55 m  kept    trees at 1.20 km
 19  Line 18   Line 19  2.00 km  35.2 dB     0.55 m  kept    trees at 1.40 km
 20  Line 19   Line 20  2.00 km  35.2 dB     0.90 m  kept    trees at 0.90 km
 21  Line 20   Line 21  2.00 km  35.2 dB     5.20 m  kept    trees at 0.90 km
 22  Line 21   Line 22  2.00 km  35.2 dB     1.25 m  kept    trees at 0.90 km
 23  Line 22   Line 23  2.00 km  35.2 dB     0.35 m  kept    trees at 0.60 km
 24  Line 23   Line 24  2.00 km  35.2 dB     0.55 m  kept    trees at 1.20 km
 25  Line 24   Line 25  2.00 km  35.2 dB     3.98 m  kept    trees at 1.30 km
 26  Line 25   Line 26  2.00 km  35.2 dB     1.03 m  kept    trees at 0.70 km
 27  Line 26   Line 27  2.00 km  35.2 dB     1.90 m  kept    trees at 0.90 km
 28  Line 27   Line 28  2.00 km  35.2 dB     0.06 m  kept    trees at 0.50 km
 29  Line 28   Line 29  2.00 km  35.2 dB     0.85 m  kept    trees at 0.60 km
 30  Line 29   Line 30  2.00 km  35.2 dB     0.06 m  kept    trees at 0.50 km
 31  Line 30   Line 31  2.00 km  35.2 dB     1.38 m  kept    trees at 1.00 km
 32  Line 31   Line 32  2.00 km  35.2 dB     1.95 m  kept    trees at 1.20 km
 33  Line 32   Line 33  2.00 km  35.2 dB     0.20 m  kept    trees at 0.90 km
 34  Line 33   Line 34  2.00 km  35.2 dB     0.88 m  kept    trees at 1.00 km
 35  Line 34   Line 35  2.00 km  35.2 dB     0.35 m  kept    trees at 1.20 km
 36  Line 35   Line 36  2.00 km  35.2 dB     5.08 m  kept    trees at 0.70 km
 37  Line 36   Line 37  2.00 km  35.2 dB     0.55 m  kept    trees at 1.20 km
 38  Line 37   Line 38  2.00 km  35.2 dB     0.31 m  kept    trees at 0.50 km
 39  Line 38   Line 39  2.00 km  35.2 dB     0.35 m  kept    trees at 1.20 km
 40  Line 39   Line 40  2.00 km  35.2 dB    12.75 m  kept    trees at 1.20 km
 41  Line 40   Line 41  2.00 km  35.2 dB     0.45 m  kept    trees at 0.60 km
 42  Line 41   Line 42  2.00 km  35.2 dB     0.25 m  kept    trees at 1.40 km
 43  Line 42   Line 43  2.00 km  35.2 dB    10.55 m  kept    trees at 1.20 km
 44  Line 43   Line 44  2.00 km  35.2 dB     0.56 m  kept    trees at 0.50 km
 45  Line 44   Line 45  2.00 km  35.2 dB     0.55 m  kept    trees at 0.80 km
 46  Line 45   Line 46  2.00 km  35.2 dB     0.38 m  kept    trees at 1.00 km
 47  Line 46   Line 47  2.00 km  35.2 dB     1.13 m  kept    trees at 1.30 km
 48  Line 47   Line 48  2.00 km  35.2 dB     1.56 m  kept    trees at 1.50 km
 49  Line 48   Line 49  2.00 km  35.2 dB     0.15 m  kept    trees at 1.10 km
 50  Line 49   Line 50  2.00 km  35.2 dB     0.38 m  kept    trees at 1.00 km
 51  Line 50   East     2.00 km  35.2 dB     0.88 m  kept    trees at 1.30 km
 54  East      North    2.00 km  35.2 dB     0.38 m  kept    trees at 1.00 km
 55  East      West     2.00 km  35.2 dB     3.48 m  kept    ground at 1.94 km, then trees at 0.60 km with 4.75 m

Dropped links, which don't work with these masts
------------------------------------------------
No.  From     To      Length   Margin  Clearance  Result   Governed by
 52  Line 50  North  2.00 km  35.2 dB   -12.19 m  blocked  trees at 1.50 km
 53  Line 50  West   2.00 km  35.2 dB   -10.55 m  blocked  trees at 0.60 km
 56  North    West   2.00 km  35.2 dB   -12.75 m  blocked  trees at 0.60 km
