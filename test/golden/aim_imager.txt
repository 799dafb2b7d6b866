In thin air (the table's density x 0.5)
No burns.
While the fuel lasts, the average altitude is 392.00 to 404.79 km.

In normal air (the table's density x 1)
Pair  Time                  Average (km)  Delta-v (m/s)  Fuel used (kg)  Fuel left (kg)
   1  2027-04-12T15:00:00Z        389.99          2.836        0.202295        3.797705
   1  2027-04-12T15:46:14Z                        2.835        0.201955        3.595750
   2  2027-05-10T00:58:14Z        389.98          2.837        0.201855        3.393895
   2  2027-05-10T01:44:28Z                        2.836        0.201515        3.192380
While the fuel lasts, the average altitude is 389.98 to 404.79 km.

In dense air (the table's density x 2)
Pair  Time                  Average (km)  Delta-v (m/s)  Fuel used (kg)  Fuel left (kg)
   1  2027-03-22T07:30:00Z        390.00          2.833        0.202104        3.797896
   1  2027-03-22T08:16:14Z                        2.832        0.201765        3.596131
   2  2027-04-05T00:52:14Z        389.97          2.841        0.202126        3.394005
   2  2027-04-05T01:38:28Z                        2.840        0.201785        3.192220
   3  2027-04-18T16:41:28Z        390.00          2.833        0.201055        2.991165
   3  2027-04-18T17:27:42Z                        2.832        0.200717        2.790448
   4  2027-05-02T08:30:42Z        389.95          2.846        0.201443        2.589005
   4  2027-05-02T09:16:56Z                        2.845        0.201103        2.387902
While the fuel lasts, the average altitude is 389.95 to 404.78 km.

Air     Pairs  Fuel left (kg)  Fuel runs out          Reentry
thin        0        4.000000  not before 2027-05-15  not before 2027-05-15
normal      2        3.192380  not before 2027-05-15  not before 2027-05-15
dense       4        2.387902  not before 2027-05-15  not before 2027-05-15
