In thin air (the table's density x 0.5)
No burns.
While the fuel lasts, the average altitude is 167.28 to 199.31 km.

In normal air (the table's density x 1)
Pair  Time                  Average (km)  Delta-v (m/s)  Fuel used (kg)  Fuel left (kg)
   1  2027-03-02T05:31:00Z        140.50         44.200        4.258535       55.741465
   1  2027-03-02T06:15:24Z                       43.950        4.148833       51.592632
While the fuel lasts, the average altitude is 140.50 to 271.23 km.

In dense air (the table's density x 2)
Pair  Time                  Average (km)  Delta-v (m/s)  Fuel used (kg)  Fuel left (kg)
   1  2027-03-01T14:46:00Z        147.09         42.216        4.069218       55.930782
   1  2027-03-01T15:30:26Z                       41.988        3.969022       51.961760
While the fuel lasts, the average altitude is 147.09 to 263.22 km.

Air     Pairs  Fuel left (kg)  Fuel runs out          Reentry
thin        0       60.000000  not before 2027-03-03  not before 2027-03-03
normal      1       51.592632  not before 2027-03-03  not before 2027-03-03
dense       1       51.961760  not before 2027-03-03  not before 2027-03-03
