In thin air (the table's density x 0.5)
No burns.
While the fuel lasts, the average altitude is 394.62 to 404.79 km.

In normal air (the table's density x 1)
Pair  Time                  Average (km)  Delta-v (m/s)  Fuel used (kg)  Fuel left (kg)
   1  2027-04-09T21:54:00Z        391.05          4.825        0.343994        3.656006
   1  2027-04-09T22:40:17Z                        4.822        0.343010        3.312996
Pair 1 is early: without it, a lift would have to wait from 2027-04-12T15:00:00Z.
While the fuel lasts, the average altitude is 391.05 to 408.06 km.

In dense air (the table's density x 2)
Pair  Time                  Average (km)  Delta-v (m/s)  Fuel used (kg)  Fuel left (kg)
   1  2027-03-22T07:30:00Z        390.00          5.095        0.363254        3.636746
   1  2027-03-22T08:16:16Z                        5.092        0.362157        3.274589
   2  2027-04-09T22:40:16Z        395.96          3.573        0.253655        3.020934
   2  2027-04-09T23:26:34Z                        3.572        0.253117        2.767817
Pair 2 is early: without it, a lift would have to wait from 2027-04-17T19:46:16Z.
While the fuel lasts, the average altitude is 390.00 to 408.51 km.

Air     Pairs  Fuel left (kg)  Fuel runs out          Reentry
thin        0        4.000000  not before 2027-05-01  not before 2027-05-01
normal      1        3.312996  not before 2027-05-01  not before 2027-05-01
dense       2        2.767817  not before 2027-05-01  not before 2027-05-01
