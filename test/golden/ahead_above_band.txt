In thin air (the table's density x 0.5)
No burns.
While the fuel lasts, the average altitude is 652.50 to 653.55 km.

In normal air (the table's density x 1)
No burns.
While the fuel lasts, the average altitude is 651.42 to 653.55 km.

In dense air (the table's density x 2)
Pair  Time                  Average (km)  Delta-v (m/s)  Fuel used (kg)  Fuel left (kg)
   1  2027-03-30T00:00:01Z        649.54          0.593        0.042295        3.957705
   1  2027-03-30T00:48:53Z                        0.593        0.042280        3.915425
A lift has to wait from 2027-03-19T00:50:00Z, and the average sinks to 649.54 km.
While the fuel lasts, the average altitude is 649.54 to 653.55 km.

Air     Pairs  Fuel left (kg)  Fuel runs out          Reentry
thin        0        4.000000  not before 2027-04-01  not before 2027-04-01
normal      0        4.000000  not before 2027-04-01  not before 2027-04-01
dense       1        3.915425  not before 2027-04-01  not before 2027-04-01
