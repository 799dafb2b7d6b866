In thin air (the table's density x 0.5)
Pair  Time                  Average (km)  Delta-v (m/s)  Fuel used (kg)  Fuel left (kg)
   1  2027-05-23T18:21:00Z        390.00          2.126        0.149210        1.350790
   1  2027-05-23T19:07:13Z                        2.125        0.149022        1.201768
While the fuel lasts, the average altitude is 390.00 to 404.79 km.

In normal air (the table's density x 1)
Pair  Time                  Average (km)  Delta-v (m/s)  Fuel used (kg)  Fuel left (kg)
   1  2027-04-11T21:57:00Z        390.00          2.126        0.149194        1.350806
   1  2027-04-11T22:43:13Z                        2.125        0.149005        1.201801
   2  2027-05-01T17:01:13Z        389.97          1.441        0.100944        1.100857
   2  2027-05-01T17:47:25Z                        1.441        0.100857        1.000000
While the fuel lasts, the average altitude is 389.97 to 404.79 km.
The fuel runs out at 2027-05-14T17:20:25Z: a pair needs 0.297674 kg, and there's 0.000000 kg above the reserve.

In dense air (the table's density x 2)
Pair  Time                  Average (km)  Delta-v (m/s)  Fuel used (kg)  Fuel left (kg)
   1  2027-03-21T23:45:00Z        389.98          2.130        0.149529        1.350471
   1  2027-03-22T00:31:13Z                        2.130        0.149340        1.201131
   2  2027-03-31T21:40:13Z        389.96          1.436        0.100608        1.100523
   2  2027-03-31T22:26:25Z                        1.436        0.100523        1.000000
While the fuel lasts, the average altitude is 389.96 to 404.78 km.
The fuel runs out at 2027-04-07T09:26:25Z: a pair needs 0.298305 kg, and there's 0.000000 kg above the reserve.

Air     Pairs  Fuel left (kg)  Fuel runs out          Reentry
thin        1        1.201768  not before 2027-06-01  not before 2027-06-01
normal      2        1.000000  2027-05-14             not before 2027-06-01
dense       2        1.000000  2027-04-07             not before 2027-06-01
