In thin air (the table's density x 0.5)
Pair  Time                  Average (km)  Delta-v (m/s)  Fuel used (kg)  Fuel left (kg)
   1  2027-03-01T16:16:00Z        173.64         26.917        2.603693       57.396307
   1  2027-03-01T17:00:26Z                       26.824        2.562592       54.833715
While the fuel lasts, the average altitude is 173.64 to 261.57 km.

In normal air (the table's density x 1)
Pair  Time                  Average (km)  Delta-v (m/s)  Fuel used (kg)  Fuel left (kg)
   1  2027-03-01T08:52:00Z        171.42         27.514        2.661078       57.338922
   1  2027-03-01T09:36:26Z                       27.417        2.618149       54.720773
While the fuel lasts, the average altitude is 171.42 to 257.02 km.

In dense air (the table's density x 2)
No burns.
While the fuel lasts, the average altitude is 175.73 to 196.29 km.

Air     Pairs  Fuel left (kg)  Fuel runs out          Reentry
thin        1       54.833715  not before 2027-03-02  not before 2027-03-02
normal      1       54.720773  not before 2027-03-02  not before 2027-03-02
dense       0       60.000000  not before reentry     2027-03-01
