In thin air (the table's density x 0.5)
Pair  Time                  Average (km)  Delta-v (m/s)  Fuel used (kg)  Fuel left (kg)
   1  2027-03-12T21:08:00Z        294.97          3.408        0.020054        0.029946
   1  2027-03-12T21:53:16Z                        3.406        0.019946        0.010000
While the fuel lasts, the average altitude is 294.95 to 306.66 km.
The fuel runs out at 2027-03-27T09:12:16Z: a pair needs 0.075353 kg, and there's 0.000000 kg above the reserve.

In normal air (the table's density x 1)
Pair  Time                  Average (km)  Delta-v (m/s)  Fuel used (kg)  Fuel left (kg)
   1  2027-03-07T00:05:00Z        294.89          3.408        0.020054        0.029946
   1  2027-03-07T00:50:16Z                        3.406        0.019946        0.010000
While the fuel lasts, the average altitude is 294.89 to 306.50 km.
The fuel runs out at 2027-03-14T04:13:16Z: a pair needs 0.075295 kg, and there's 0.000000 kg above the reserve.

In dense air (the table's density x 2)
Pair  Time                  Average (km)  Delta-v (m/s)  Fuel used (kg)  Fuel left (kg)
   1  2027-03-04T00:48:00Z        294.83          3.408        0.020054        0.029946
   1  2027-03-04T01:33:16Z                        3.406        0.019946        0.010000
While the fuel lasts, the average altitude is 294.83 to 306.28 km.
The fuel runs out at 2027-03-07T14:29:16Z: a pair needs 0.075375 kg, and there's 0.000000 kg above the reserve.

Air     Pairs  Fuel left (kg)  Fuel runs out  Reentry
thin        1        0.010000  2027-03-27     2027-05-11
normal      1        0.010000  2027-03-14     2027-04-05
dense       1        0.010000  2027-03-07     2027-03-18
