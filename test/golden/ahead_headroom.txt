In thin air (the table's density x 0.5)
Pair  Time                  Average (km)  Delta-v (m/s)  Fuel used (kg)  Fuel left (kg)
   1  2027-03-02T21:54:00Z        827.79          0.013        0.000910        3.999090
   1  2027-03-02T22:44:44Z                        0.013        0.000910        3.998180
   2  2027-05-20T00:00:01Z        827.75          0.022        0.001539        3.996641
   2  2027-05-20T00:50:45Z                        0.022        0.001538        3.995103
Pair 1 is early: without it, a lift would have to wait from 2027-04-08T04:18:00Z.
A lift has to wait from 2027-05-15T09:38:44Z, and the average sinks to 827.75 km.
While the fuel lasts, the average altitude is 827.75 to 827.84 km.
The average drifts up between burns, so lifts stay 0.01 km clear of the ceiling.

In normal air (the table's density x 1)
Pair  Time                  Average (km)  Delta-v (m/s)  Fuel used (kg)  Fuel left (kg)
   1  2027-03-02T21:54:00Z        827.78          0.016        0.001116        3.998884
   1  2027-03-02T22:44:44Z                        0.016        0.001116        3.997768
   2  2027-05-20T00:00:01Z        827.66          0.045        0.003179        3.994589
   2  2027-05-20T00:50:45Z                        0.045        0.003179        3.991410
Pair 1 is early: without it, a lift would have to wait from 2027-03-20T13:12:00Z.
A lift has to wait from 2027-04-12T19:38:44Z, and the average sinks to 827.66 km.
While the fuel lasts, the average altitude is 827.66 to 827.85 km.

In dense air (the table's density x 2)
Pair  Time                  Average (km)  Delta-v (m/s)  Fuel used (kg)  Fuel left (kg)
   1  2027-03-02T21:54:00Z        827.78          0.017        0.001196        3.998804
   1  2027-03-02T22:44:44Z                        0.017        0.001196        3.997608
   2  2027-05-20T00:00:01Z        827.46          0.090        0.006428        3.991180
   2  2027-05-20T00:50:45Z                        0.090        0.006428        3.984752
Pair 1 is early: without it, a lift would have to wait from 2027-03-10T15:12:00Z.
A lift has to wait from 2027-03-24T16:38:44Z, and the average sinks to 827.46 km.
While the fuel lasts, the average altitude is 827.46 to 827.84 km.

Air     Pairs  Fuel left (kg)  Fuel runs out          Reentry
thin        2        3.995103  not before 2027-06-01  not before 2027-06-01
normal      2        3.991410  not before 2027-06-01  not before 2027-06-01
dense       2        3.984752  not before 2027-06-01  not before 2027-06-01
