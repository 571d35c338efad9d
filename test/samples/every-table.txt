Schools connected: 2 of 7
Total cost: Rs 2,250, the cheapest possible

Unreachable schools
-------------------
Site    Why
Hidden  its working links lead only to other unreachable sites
Beyond  its working links lead only to other unreachable sites
Walled  no link with enough signal is clear, even with the tallest masts
Faint   none of its links has enough signal
Alone   it has no candidate link

Masts
-----
Site  Role    Sections  Mast  Limit      Cost  Hops  Serves  Fed from
Town  source         0   0 m   13 m     Rs 50     0       2  -
Near  school         2   6 m   12 m  Rs 2,200     1       2  Town
Far   school         0   0 m   12 m      Rs 0     2       1  Near

Relays that aren't built
------------------------
Site     Why
Hilltop  it isn't needed

Links to build
--------------
No.  From  To      Length   Margin  Clearance  Result  Governed by
  1  Town  Near  10.00 km  16.2 dB     0.00 m  kept    ridge at 5.00 km
  2  Far   Near  10.00 km  16.2 dB     0.00 m  kept    ridge at 5.00 km

Spare links, which also work with these masts
---------------------------------------------
No.  From  To     Length   Margin  Clearance  Result  Governed by
  3  Near  Far  10.00 km  16.2 dB     1.00 m  kept    ridge at 5.00 km

Dropped links, which don't work with these masts
------------------------------------------------
No.  From  To     Length   Margin  Clearance  Result   Governed by
  4  Town  Far  10.00 km  16.2 dB    -6.00 m  blocked  ridge at 5.00 km

Links to sites that aren't built, tried with the tallest masts at both ends
---------------------------------------------------------------------------
No.  From    To         Length   Margin  Clearance  Result         Governed by
  5  Far     Hidden   10.00 km  14.2 dB    -1.00 m  blocked, weak  ridge at 5.00 km
  6  Hidden  Beyond   10.00 km  16.2 dB    12.00 m  unused         ridge at 5.00 km
  7  Town    Walled   10.00 km  16.2 dB    -1.00 m  blocked        ridge at 5.00 km
  8  Town    Faint    10.00 km  14.2 dB    12.00 m  weak           ridge at 5.00 km
  9  Town    Hilltop  10.00 km  16.2 dB     0.00 m  unused         ridge at 5.00 km
