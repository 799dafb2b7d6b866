In thin air (the table's density x 0.5)
Pair  Time                  Average (km)  Delta-v (m/s)  Fuel used (kg)  Fuel left (kg)
   1  2027-03-09T21:51:00Z        296.11          6.211        0.488672       19.511328
   1  2027-03-09T22:36:20Z                        6.206        0.486877       19.024451
Pair 1 is early: without it, a lift would have to wait from 2027-03-15T08:17:00Z.
While the fuel lasts, the average altitude is 296.11 to 317.51 km.

In normal air (the table's density x 1)
Pair  Time                  Average (km)  Delta-v (m/s)  Fuel used (kg)  Fuel left (kg)
   1  2027-03-08T04:54:00Z        289.94          7.822        0.615211       19.384789
   1  2027-03-08T05:39:18Z                        7.814        0.612365       18.772424
   2  2027-03-23T00:33:18Z        289.86          7.842        0.612348       18.160076
   2  2027-03-23T01:18:36Z                        7.834        0.609509       17.550567
While the fuel lasts, the average altitude is 289.86 to 316.78 km.

In dense air (the table's density x 2)
Pair  Time                  Average (km)  Delta-v (m/s)  Fuel used (kg)  Fuel left (kg)
   1  2027-03-04T15:58:00Z        289.71          7.882        0.619963       19.380037
   1  2027-03-04T16:43:18Z                        7.874        0.617074       18.762963
   2  2027-03-09T22:36:18Z        299.16          5.417        0.423222       18.339741
   2  2027-03-09T23:21:39Z                        5.413        0.421865       17.917876
   3  2027-03-23T00:00:01Z        251.97         17.798        1.379530       16.538346
   3  2027-03-23T00:45:06Z                       17.757        1.365069       15.173277
Pair 2 is early: without it, a lift would have to wait from 2027-03-12T00:39:18Z.
A lift has to wait from 2027-03-17T14:52:39Z, and the average sinks to 251.97 km.
While the fuel lasts, the average altitude is 251.97 to 317.57 km.

Air     Pairs  Fuel left (kg)  Fuel runs out          Reentry
thin        1       19.024451  not before 2027-03-25  not before 2027-03-25
normal      2       17.550567  not before 2027-03-25  not before 2027-03-25
dense       3       15.173277  not before 2027-03-25  not before 2027-03-25
