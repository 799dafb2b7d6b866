In thin air (the table's density x 0.5)
No burns.
While the fuel lasts, the average altitude is 400.37 to 404.79 km.

In normal air (the table's density x 1)
No burns.
While the fuel lasts, the average altitude is 395.54 to 404.79 km.

In dense air (the table's density x 2)
Pair  Time                  Average (km)  Delta-v (m/s)  Fuel used (kg)  Fuel left (kg)
   1  2027-03-27T00:00:01Z        386.20          1.645        0.117375        3.882625
   1  2027-03-27T00:46:11Z                        1.645        0.117261        3.765364
A lift has to wait from 2027-03-22T07:30:00Z, and the average sinks to 386.20 km.
While the fuel lasts, the average altitude is 386.20 to 404.78 km.

Air     Pairs  Fuel left (kg)  Fuel runs out          Reentry
thin        0        4.000000  not before 2027-03-29  not before 2027-03-29
normal      0        4.000000  not before 2027-03-29  not before 2027-03-29
dense       1        3.765364  not before 2027-03-29  not before 2027-03-29
