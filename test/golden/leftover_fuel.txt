In thin air (the table's density x 0.5)
Pair  Time                  Average (km)  Delta-v (m/s)  Fuel used (kg)  Fuel left (kg)
   1  2027-05-25T04:27:00Z        389.99          5.096        0.363305        3.636695
   1  2027-05-25T05:13:16Z                        5.092        0.362208        3.274487
While the fuel lasts, the average altitude is 389.99 to 407.96 km.

In normal air (the table's density x 1)
Pair  Time                  Average (km)  Delta-v (m/s)  Fuel used (kg)  Fuel left (kg)
   1  2027-04-20T00:00:01Z        386.98          5.865        0.418059        3.581941
   1  2027-04-20T00:46:16Z                        5.860        0.416606        3.165335
   2  2027-06-10T19:52:16Z        389.98          5.100        0.361618        2.803717
   2  2027-06-10T20:38:32Z                        5.096        0.360524        2.443193
While the fuel lasts, the average altitude is 386.98 to 407.94 km.

In dense air (the table's density x 2)
Pair  Time                  Average (km)  Delta-v (m/s)  Fuel used (kg)  Fuel left (kg)
   1  2027-03-22T07:30:00Z        390.00          5.095        0.363254        3.636746
   1  2027-03-22T08:16:16Z                        5.092        0.362157        3.274589
   2  2027-04-20T00:00:01Z        388.28          5.533        0.392582        2.882007
   2  2027-04-20T00:46:17Z                        5.529        0.391294        2.490713
   3  2027-05-15T22:19:17Z        389.95          5.106        0.360460        2.130253
   3  2027-05-15T23:05:33Z                        5.102        0.359369        1.770884
   4  2027-06-11T04:23:33Z        389.96          5.104        0.358599        1.412285
   4  2027-06-11T05:09:49Z                        5.100        0.357514        1.054771
   5  2027-07-07T07:21:49Z        389.97          0.391        0.027389        1.027382
   5  2027-07-07T08:08:00Z                        0.391        0.027382        1.000000
While the fuel lasts, the average altitude is 388.28 to 407.91 km.

Air     Pairs  Fuel left (kg)  Fuel runs out          Reentry
thin        1        3.274487  not before 2027-07-08  not before 2027-07-08
normal      2        2.443193  not before 2027-07-08  not before 2027-07-08
dense       5        1.000000  not before 2027-07-08  not before 2027-07-08
