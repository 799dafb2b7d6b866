In thin air (the table's density x 0.5)
Pair  Time                  Average (km)  Delta-v (m/s)  Fuel used (kg)  Fuel left (kg)
   1  2027-03-01T01:33:00Z        390.25         58.201        4.524741       15.475259
   1  2027-03-01T02:20:15Z                       57.760        4.371349       11.103910
While the fuel lasts, the average altitude is 390.25 to 599.99 km.

In normal air (the table's density x 1)
Pair  Time                  Average (km)  Delta-v (m/s)  Fuel used (kg)  Fuel left (kg)
   1  2027-03-01T01:33:00Z        390.25         58.205        4.525026       15.474974
   1  2027-03-01T02:20:15Z                       57.764        4.371615       11.103359
While the fuel lasts, the average altitude is 390.25 to 599.99 km.

In dense air (the table's density x 2)
Pair  Time                  Average (km)  Delta-v (m/s)  Fuel used (kg)  Fuel left (kg)
   1  2027-03-01T01:33:00Z        390.24         58.212        4.525597       15.474403
   1  2027-03-01T02:20:15Z                       57.771        4.372148       11.102255
While the fuel lasts, the average altitude is 390.24 to 599.99 km.

Air     Pairs  Fuel left (kg)  Fuel runs out          Reentry
thin        1       11.103910  not before 2027-04-01  not before 2027-04-01
normal      1       11.103359  not before 2027-04-01  not before 2027-04-01
dense       1       11.102255  not before 2027-04-01  not before 2027-04-01
