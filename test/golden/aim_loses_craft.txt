In thin air (the table's density x 0.5)
No burns.
While the fuel lasts, the average altitude is 170.64 to 189.16 km.

In normal air (the table's density x 1)
Pair  Time                  Average (km)  Delta-v (m/s)  Fuel used (kg)  Fuel left (kg)
   1  2027-03-01T17:40:00Z        150.86          8.018        0.778966       59.221034
   1  2027-03-01T18:23:53Z                        8.009        0.775281       58.445753
While the fuel lasts, the average altitude is 150.86 to 188.72 km.

In dense air (the table's density x 2)
Pair  Time                  Average (km)  Delta-v (m/s)  Fuel used (kg)  Fuel left (kg)
   1  2027-03-01T08:50:00Z        154.75         16.428        1.592981       58.407019
   1  2027-03-01T09:34:04Z                       16.394        1.577585       56.829434
While the fuel lasts, the average altitude is 154.75 to 195.29 km.

Air     Pairs  Fuel left (kg)  Fuel runs out          Reentry
thin        0       60.000000  not before 2027-03-02  not before 2027-03-02
normal      1       58.445753  not before 2027-03-02  not before 2027-03-02
dense       1       56.829434  not before reentry     2027-03-01
