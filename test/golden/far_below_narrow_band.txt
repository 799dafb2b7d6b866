In thin air (the table's density x 0.5)
Pair  Time                  Average (km)  Delta-v (m/s)  Fuel used (kg)  Fuel left (kg)
   1  2027-03-01T01:31:00Z        329.72         17.533        1.262605        4.737395
   1  2027-03-01T02:16:53Z                       17.493        1.249549        3.487846
While the fuel lasts, the average altitude is 329.72 to 391.00 km.

In normal air (the table's density x 1)
Pair  Time                  Average (km)  Delta-v (m/s)  Fuel used (kg)  Fuel left (kg)
   1  2027-03-01T01:31:00Z        329.70         17.549        1.263792        4.736208
   1  2027-03-01T02:16:53Z                       17.509        1.250711        3.485497
While the fuel lasts, the average altitude is 329.70 to 391.00 km.

In dense air (the table's density x 2)
Pair  Time                  Average (km)  Delta-v (m/s)  Fuel used (kg)  Fuel left (kg)
   1  2027-03-01T01:31:00Z        329.66         17.582        1.266169        4.733831
   1  2027-03-01T02:16:53Z                       17.542        1.253039        3.480792
   2  2027-03-02T10:49:53Z        389.98          0.516        0.036734        3.444058
   2  2027-03-02T11:36:04Z                        0.516        0.036722        3.407336
While the fuel lasts, the average altitude is 329.66 to 391.72 km.

Air     Pairs  Fuel left (kg)  Fuel runs out          Reentry
thin        1        3.487846  not before 2027-03-03  not before 2027-03-03
normal      1        3.485497  not before 2027-03-03  not before 2027-03-03
dense       2        3.407336  not before 2027-03-03  not before 2027-03-03
