In thin air (the table's density x 0.5)
Pair  Time                  Average (km)  Delta-v (m/s)  Fuel used (kg)  Fuel left (kg)
   1  2027-05-25T04:27:00Z        389.99         21.251        1.509457        2.490543
   1  2027-05-25T05:13:34Z                       21.192        1.490543        1.000000
While the fuel lasts, the average altitude is 389.99 to 465.36 km.

In normal air (the table's density x 1)
Pair  Time                  Average (km)  Delta-v (m/s)  Fuel used (kg)  Fuel left (kg)
   1  2027-04-20T00:00:01Z        386.98         21.251        1.509456        2.490544
   1  2027-04-20T00:46:33Z                       21.192        1.490544        1.000000
While the fuel lasts, the average altitude is 386.98 to 462.27 km.

In dense air (the table's density x 2)
Pair  Time                  Average (km)  Delta-v (m/s)  Fuel used (kg)  Fuel left (kg)
   1  2027-03-22T07:30:00Z        390.00         21.251        1.509457        2.490543
   1  2027-03-22T08:16:34Z                       21.192        1.490543        1.000000
While the fuel lasts, the average altitude is 390.00 to 465.35 km.

Air     Pairs  Fuel left (kg)  Fuel runs out          Reentry
thin        1        1.000000  not before 2027-05-26  not before 2027-05-26
normal      1        1.000000  not before 2027-05-26  not before 2027-05-26
dense       1        1.000000  not before 2027-05-26  not before 2027-05-26
