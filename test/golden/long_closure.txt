In thin air (the table's density x 0.5)
No burns.
While the fuel lasts, the average altitude is 392.76 to 404.79 km.

In normal air (the table's density x 1)
Pair  Time                  Average (km)  Delta-v (m/s)  Fuel used (kg)  Fuel left (kg)
   1  2027-05-10T00:00:01Z        377.78          8.220        0.585633        3.414367
   1  2027-05-10T00:46:13Z                        8.211        0.582783        2.831584
While the fuel lasts, the average altitude is 377.78 to 406.66 km.

In dense air (the table's density x 2)
Pair  Time                  Average (km)  Delta-v (m/s)  Fuel used (kg)  Fuel left (kg)
   1  2027-05-10T00:00:01Z        320.75         21.251        1.509446        2.490554
   1  2027-05-10T00:45:52Z                       21.192        1.490554        1.000000
While the fuel lasts, the average altitude is 320.75 to 404.78 km.

Air     Pairs  Fuel left (kg)  Fuel runs out          Reentry
thin        0        4.000000  not before 2027-05-11  not before 2027-05-11
normal      1        2.831584  not before 2027-05-11  not before 2027-05-11
dense       1        1.000000  not before 2027-05-11  not before 2027-05-11
