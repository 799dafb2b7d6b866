In thin air (the table's density x 0.5)
Pair  Time                  Average (km)  Delta-v (m/s)  Fuel used (kg)  Fuel left (kg)
   1  2027-03-01T01:33:00Z        390.25          5.294        0.377456        3.622544
   1  2027-03-01T02:19:17Z                        5.291        0.376272        3.246272
While the fuel lasts, the average altitude is 390.25 to 408.99 km.
The average drifts up between burns, so lifts stay 2.00 km clear of the ceiling.

In normal air (the table's density x 1)
Pair  Time                  Average (km)  Delta-v (m/s)  Fuel used (kg)  Fuel left (kg)
   1  2027-03-01T01:33:00Z        390.25          5.864        0.417976        3.582024
   1  2027-03-01T02:19:17Z                        5.859        0.416524        3.165500
While the fuel lasts, the average altitude is 390.25 to 410.99 km.

In dense air (the table's density x 2)
Pair  Time                  Average (km)  Delta-v (m/s)  Fuel used (kg)  Fuel left (kg)
   1  2027-03-01T01:33:00Z        390.24          5.864        0.417976        3.582024
   1  2027-03-01T02:19:17Z                        5.859        0.416524        3.165500
While the fuel lasts, the average altitude is 390.24 to 410.94 km.

Air     Pairs  Fuel left (kg)  Fuel runs out          Reentry
thin        1        3.246272  not before 2027-03-02  not before 2027-03-02
normal      1        3.165500  not before 2027-03-02  not before 2027-03-02
dense       1        3.165500  not before 2027-03-02  not before 2027-03-02
