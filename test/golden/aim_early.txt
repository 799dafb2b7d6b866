In thin air (the table's density x 0.5)
No burns.
While the fuel lasts, the average altitude is 394.62 to 404.79 km.

In normal air (the table's density x 1)
Pair  Time                  Average (km)  Delta-v (m/s)  Fuel used (kg)  Fuel left (kg)
   1  2027-04-09T21:54:00Z        391.05          3.382        0.241185        3.758815
   1  2027-04-09T22:40:15Z                        3.380        0.240701        3.518114
Pair 1 is early: without it, a lift would have to wait from 2027-04-12T15:00:00Z.
While the fuel lasts, the average altitude is 391.05 to 404.79 km.

In dense air (the table's density x 2)
Pair  Time                  Average (km)  Delta-v (m/s)  Fuel used (kg)  Fuel left (kg)
   1  2027-03-22T07:30:00Z        390.00          3.682        0.262586        3.737414
   1  2027-03-22T08:16:15Z                        3.680        0.262013        3.475401
   2  2027-04-09T14:55:15Z        389.98          3.688        0.262095        3.213306
   2  2027-04-09T15:41:30Z                        3.686        0.261522        2.951784
   3  2027-04-27T20:47:30Z        389.99          3.685        0.261012        2.690772
   3  2027-04-27T21:33:45Z                        3.683        0.260441        2.430331
While the fuel lasts, the average altitude is 389.98 to 404.78 km.

Air     Pairs  Fuel left (kg)  Fuel runs out          Reentry
thin        0        4.000000  not before 2027-05-01  not before 2027-05-01
normal      1        3.518114  not before 2027-05-01  not before 2027-05-01
dense       3        2.430331  not before 2027-05-01  not before 2027-05-01
