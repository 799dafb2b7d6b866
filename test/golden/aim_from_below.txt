In thin air (the table's density x 0.5)
Pair  Time                  Average (km)  Delta-v (m/s)  Fuel used (kg)  Fuel left (kg)
   1  2027-03-01T01:32:00Z        362.75         11.153        0.794041        3.205959
   1  2027-03-01T02:18:06Z                       11.137        0.788804        2.417155
While the fuel lasts, the average altitude is 362.75 to 401.94 km.

In normal air (the table's density x 1)
Pair  Time                  Average (km)  Delta-v (m/s)  Fuel used (kg)  Fuel left (kg)
   1  2027-03-01T01:32:00Z        362.74         11.156        0.794256        3.205744
   1  2027-03-01T02:18:06Z                       11.140        0.789016        2.416728
While the fuel lasts, the average altitude is 362.74 to 401.91 km.

In dense air (the table's density x 2)
Pair  Time                  Average (km)  Delta-v (m/s)  Fuel used (kg)  Fuel left (kg)
   1  2027-03-01T01:32:00Z        362.72         11.162        0.794686        3.205314
   1  2027-03-01T02:18:06Z                       11.146        0.789440        2.415874
   2  2027-03-17T15:06:06Z        389.96          3.410        0.240692        2.175182
   2  2027-03-17T15:52:20Z                        3.408        0.240205        1.934977
While the fuel lasts, the average altitude is 362.72 to 401.92 km.

Air     Pairs  Fuel left (kg)  Fuel runs out          Reentry
thin        1        2.417155  not before 2027-04-01  not before 2027-04-01
normal      1        2.416728  not before 2027-04-01  not before 2027-04-01
dense       2        1.934977  not before 2027-04-01  not before 2027-04-01
