In thin air (the table's density x 0.5)
No burns.
While the fuel lasts, the average altitude is 396.60 to 404.79 km.

In normal air (the table's density x 1)
No burns.
A lift is due from 2027-04-12T15:00:00Z, but no pair fits before the forecast ends.
While the fuel lasts, the average altitude is 387.01 to 404.79 km.

In dense air (the table's density x 2)
Pair  Time                  Average (km)  Delta-v (m/s)  Fuel used (kg)  Fuel left (kg)
   1  2027-03-22T07:30:00Z        390.00          5.095        0.363254        3.636746
   1  2027-03-22T08:16:16Z                        5.092        0.362157        3.274589
A lift is due from 2027-04-17T19:46:16Z, but no pair fits before the forecast ends.
While the fuel lasts, the average altitude is 388.28 to 407.91 km.

Air     Pairs  Fuel left (kg)  Fuel runs out          Reentry
thin        0        4.000000  not before 2027-04-20  not before 2027-04-20
normal      0        4.000000  not before 2027-04-20  not before 2027-04-20
dense       1        3.274589  not before 2027-04-20  not before 2027-04-20
