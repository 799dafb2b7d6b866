In thin air (the table's density x 0.8)
Pair  Time                  Average (km)  Delta-v (m/s)  Fuel used (kg)  Fuel left (kg)
   1  2027-03-16T17:07:00Z        279.94          5.236        0.368426        1.631574
   1  2027-03-16T17:52:09Z                        5.232        0.367284        1.264290
   2  2027-03-22T21:57:09Z        279.82          1.887        0.132219        1.132071
   2  2027-03-22T22:42:14Z                        1.886        0.132071        1.000000
While the fuel lasts, the average altitude is 279.82 to 316.85 km.
The fuel runs out at 2027-03-24T19:42:14Z: a pair needs 0.730409 kg, and there's 0.000000 kg above the reserve.

In normal air (the table's density x 1)
Pair  Time                  Average (km)  Delta-v (m/s)  Fuel used (kg)  Fuel left (kg)
   1  2027-03-13T14:53:00Z        279.76          5.283        0.371756        1.628244
   1  2027-03-13T15:38:09Z                        5.279        0.370594        1.257650
   2  2027-03-18T13:30:09Z        279.87          1.839        0.128895        1.128755
   2  2027-03-18T14:15:14Z                        1.839        0.128755        1.000000
While the fuel lasts, the average altitude is 279.76 to 316.83 km.
The fuel runs out at 2027-03-20T02:15:14Z: a pair needs 0.736604 kg, and there's 0.000000 kg above the reserve.

In dense air (the table's density x 3)
Pair  Time                  Average (km)  Delta-v (m/s)  Fuel used (kg)  Fuel left (kg)
   1  2027-03-05T05:28:00Z        279.76          5.285        0.371862        1.628138
   1  2027-03-05T06:13:09Z                        5.281        0.370700        1.257438
   2  2027-03-06T21:29:09Z        279.36          1.838        0.128789        1.128649
   2  2027-03-06T22:14:14Z                        1.837        0.128649        1.000000
While the fuel lasts, the average altitude is 279.36 to 316.68 km.
The fuel runs out at 2027-03-07T08:44:14Z: a pair needs 0.739506 kg, and there's 0.000000 kg above the reserve.

Air     Pairs  Fuel left (kg)  Fuel runs out  Reentry
thin        2        1.000000  2027-03-24     2027-04-04
normal      2        1.000000  2027-03-20     2027-03-28
dense       2        1.000000  2027-03-07     2027-03-10
