In thin air (the table's density x 0.5)
No burns.
While the fuel lasts, the average altitude is 395.35 to 404.79 km.

In normal air (the table's density x 1)
Pair  Time                  Average (km)  Delta-v (m/s)  Fuel used (kg)  Fuel left (kg)
   1  2027-04-05T03:12:00Z        392.90          4.353        0.310426        3.689574
   1  2027-04-05T03:58:17Z                        4.351        0.309624        3.379950
Pair 1 is early: without it, a lift would have to wait from 2027-04-12T15:00:00Z.
While the fuel lasts, the average altitude is 392.90 to 408.24 km.

In dense air (the table's density x 2)
Pair  Time                  Average (km)  Delta-v (m/s)  Fuel used (kg)  Fuel left (kg)
   1  2027-04-05T00:00:01Z        377.83          8.208        0.584808        3.415192
   1  2027-04-05T00:46:13Z                        8.200        0.581966        2.833226
A lift has to wait from 2027-03-22T07:30:00Z, and the average sinks to 377.83 km.
While the fuel lasts, the average altitude is 377.83 to 406.60 km.

Air     Pairs  Fuel left (kg)  Fuel runs out          Reentry
thin        0        4.000000  not before 2027-04-27  not before 2027-04-27
normal      1        3.379950  not before 2027-04-27  not before 2027-04-27
dense       1        2.833226  not before 2027-04-27  not before 2027-04-27
