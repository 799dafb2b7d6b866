In thin air (the table's density x 0.5)
No burns.
While the fuel lasts, the average altitude is 524.26 to 524.91 km.

In normal air (the table's density x 1)
Pair  Time                  Average (km)  Delta-v (m/s)  Fuel used (kg)  Fuel left (kg)
   1  2027-03-09T21:54:00Z        524.55          2.587        0.184578        3.815422
   1  2027-03-09T22:41:37Z                        2.587        0.184294        3.631128
Pair 1 is early: without it, a lift would have to wait from 2028-01-10T08:29:00Z.
While the fuel lasts, the average altitude is 524.55 to 533.94 km.

In dense air (the table's density x 2)
Pair  Time                  Average (km)  Delta-v (m/s)  Fuel used (kg)  Fuel left (kg)
   1  2027-03-09T21:49:00Z        524.17          2.682        0.191288        3.808712
   1  2027-03-09T22:36:36Z                        2.681        0.190983        3.617729
Pair 1 is early: without it, a lift would have to wait from 2027-08-05T17:49:00Z.
While the fuel lasts, the average altitude is 524.17 to 533.90 km.

Air     Pairs  Fuel left (kg)  Fuel runs out          Reentry
thin        0        4.000000  not before 2027-04-01  not before 2027-04-01
normal      1        3.631128  not before 2027-04-01  not before 2027-04-01
dense       1        3.617729  not before 2027-04-01  not before 2027-04-01
