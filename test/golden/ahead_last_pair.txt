In thin air (the table's density x 0.5)
No burns.
While the fuel lasts, the average altitude is 394.41 to 404.79 km.

In normal air (the table's density x 1)
Pair  Time                  Average (km)  Delta-v (m/s)  Fuel used (kg)  Fuel left (kg)
   1  2027-03-14T22:48:00Z        400.30          1.428        0.100042        1.099958
   1  2027-03-14T23:34:19Z                        1.428        0.099958        1.000000
Pair 1 is early: without it, a lift would have to wait from 2027-04-11T20:24:00Z.
While the fuel lasts, the average altitude is 389.99 to 405.31 km.
The fuel runs out at 2027-04-27T10:43:19Z: a pair needs 0.711639 kg, and there's 0.000000 kg above the reserve.

In dense air (the table's density x 2)
Pair  Time                  Average (km)  Delta-v (m/s)  Fuel used (kg)  Fuel left (kg)
   1  2027-03-14T22:48:00Z        395.39          1.428        0.100042        1.099958
   1  2027-03-14T23:34:16Z                        1.428        0.099958        1.000000
Pair 1 is early: without it, a lift would have to wait from 2027-03-21T22:12:00Z.
While the fuel lasts, the average altitude is 389.96 to 404.78 km.
The fuel runs out at 2027-03-29T03:01:16Z: a pair needs 0.712694 kg, and there's 0.000000 kg above the reserve.

Air     Pairs  Fuel left (kg)  Fuel runs out          Reentry
thin        0        1.200000  not before 2027-05-01  not before 2027-05-01
normal      1        1.000000  2027-04-27             not before 2027-05-01
dense       1        1.000000  2027-03-29             not before 2027-05-01
