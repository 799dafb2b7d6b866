In thin air (the table's density x 0.5)
Pair  Time                  Average (km)  Delta-v (m/s)  Fuel used (kg)  Fuel left (kg)
   1  2027-03-01T06:00:00Z        249.95          3.026        0.215867        3.784133
   1  2027-03-01T06:44:48Z                        3.025        0.215480        3.568653
While the fuel lasts, the average altitude is 249.95 to 260.02 km.

In normal air (the table's density x 1)
Pair  Time                  Average (km)  Delta-v (m/s)  Fuel used (kg)  Fuel left (kg)
   1  2027-03-01T04:30:00Z        249.64          3.206        0.228678        3.771322
   1  2027-03-01T05:14:48Z                        3.205        0.228244        3.543078
While the fuel lasts, the average altitude is 249.64 to 260.06 km.

In dense air (the table's density x 2)
Pair  Time                  Average (km)  Delta-v (m/s)  Fuel used (kg)  Fuel left (kg)
   1  2027-03-01T03:00:00Z        249.44          3.448        0.245958        3.754042
   1  2027-03-01T03:44:48Z                        3.447        0.245456        3.508586
While the fuel lasts, the average altitude is 249.44 to 260.13 km.

Air     Pairs  Fuel left (kg)  Fuel runs out          Reentry
thin        1        3.568653  not before 2027-03-02  not before 2027-03-02
normal      1        3.543078  not before 2027-03-02  not before 2027-03-02
dense       1        3.508586  not before 2027-03-02  not before 2027-03-02
