Schools connected: 0 of 3
Total cost: Rs 0, the cheapest possible

Unreachable schools
-------------------
Site        Why
Akkare LPS  it has no candidate link
Dooram UPS  none of its links has enough signal
Kaadu LPS   none of its links has enough signal

Masts
-----
Site      Role    Sections  Mast  Limit  Cost  Hops  Serves  Fed from
Exchange  source         0   0 m   12 m  Rs 0     0       0  -

Relays that aren't built
------------------------
Site        Why
Kurisumala  it has no candidate link

Links to sites that aren't built, tried with the tallest masts at both ends
---------------------------------------------------------------------------
No.  From      To           Length  Margin  Clearance  Result         Governed by
  1  Exchange  Dooram UPS  6.00 km  2.7 dB    11.18 m  weak           ridge at 3.00 km (Pulimedu)
  2  Exchange  Kaadu LPS   6.00 km  2.7 dB   -16.46 m  blocked, weak  ridge at 2.00 km (Karimala)
