In thin air (the table's density x 0.5)
Pair  Time                  Average (km)  Delta-v (m/s)  Fuel used (kg)  Fuel left (kg)
   1  2027-03-05T01:04:00Z        289.94          5.226        0.246753        1.753247
   1  2027-03-05T01:49:15Z                        5.222        0.245990        1.507257
   2  2027-03-13T03:57:15Z        289.89          5.238        0.246135        1.261122
   2  2027-03-13T04:42:30Z                        5.234        0.245373        1.015749
   3  2027-03-21T05:19:30Z        289.95          5.222        0.244194        0.771555
   3  2027-03-21T06:04:45Z                        5.218        0.243439        0.528116
While the fuel lasts, the average altitude is 289.89 to 307.76 km.

In normal air (the table's density x 1)
Pair  Time                  Average (km)  Delta-v (m/s)  Fuel used (kg)  Fuel left (kg)
   1  2027-03-03T02:03:00Z        289.68          5.292        0.249874        1.750126
   1  2027-03-03T02:48:15Z                        5.288        0.249092        1.501034
   2  2027-03-07T03:52:15Z        289.68          5.292        0.248672        1.252362
   2  2027-03-07T04:37:30Z                        5.289        0.247894        1.004468
   3  2027-03-11T04:10:30Z        289.92          5.229        0.244526        0.759942
   3  2027-03-11T04:55:45Z                        5.226        0.243769        0.516173
   4  2027-03-15T04:28:45Z        289.85          0.174        0.008087        0.508086
   4  2027-03-15T05:13:55Z                        0.174        0.008086        0.500000
While the fuel lasts, the average altitude is 289.68 to 307.52 km.
The fuel runs out at 2027-03-15T06:44:55Z: a pair needs 0.485823 kg, and there's 0.000000 kg above the reserve.

In dense air (the table's density x 2)
Pair  Time                  Average (km)  Delta-v (m/s)  Fuel used (kg)  Fuel left (kg)
   1  2027-03-02T01:47:00Z        289.51          5.338        0.252045        1.747955
   1  2027-03-02T02:32:15Z                        5.334        0.251249        1.496706
   2  2027-03-04T03:04:15Z        289.36          5.377        0.252628        1.244078
   2  2027-03-04T03:49:30Z                        5.373        0.251824        0.992254
   3  2027-03-06T02:50:30Z        289.92          5.229        0.244492        0.747762
   3  2027-03-06T03:35:45Z                        5.226        0.243736        0.504026
   4  2027-03-08T02:36:45Z        289.91          0.043        0.002013        0.502013
   4  2027-03-08T03:21:54Z                        0.043        0.002013        0.500000
While the fuel lasts, the average altitude is 288.99 to 307.08 km.
The fuel runs out at 2027-03-08T04:52:54Z: a pair needs 0.508281 kg, and there's 0.000000 kg above the reserve.

Air     Pairs  Fuel left (kg)  Fuel runs out          Reentry
thin        3        0.528116  not before 2027-03-25  not before 2027-03-25
normal      4        0.500000  2027-03-15             2027-03-22
dense       4        0.500000  2027-03-08             2027-03-11
