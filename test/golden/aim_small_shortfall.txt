In thin air (the table's density x 0.5)
No burns.
While the fuel lasts, the average altitude is 260.46 to 264.59 km.

In normal air (the table's density x 1)
No burns.
While the fuel lasts, the average altitude is 255.84 to 264.52 km.

In dense air (the table's density x 2)
Pair  Time                  Average (km)  Delta-v (m/s)  Fuel used (kg)  Fuel left (kg)
   1  2027-03-02T13:30:00Z        249.49          0.763        0.060146       19.939854
   1  2027-03-02T14:14:46Z                        0.763        0.060119       19.879735
   2  2027-03-02T18:44:46Z        249.56          0.746        0.058711       19.821024
   2  2027-03-02T19:29:32Z                        0.746        0.058685       19.762339
A lift is due from 2027-03-02T23:59:32Z, but no pair fits before the forecast ends.
While the fuel lasts, the average altitude is 249.49 to 264.39 km.

Air     Pairs  Fuel left (kg)  Fuel runs out          Reentry
thin        0       20.000000  not before 2027-03-03  not before 2027-03-03
normal      0       20.000000  not before 2027-03-03  not before 2027-03-03
dense       2       19.762339  not before 2027-03-03  not before 2027-03-03
