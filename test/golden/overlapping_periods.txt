In thin air (the table's density x 0.5)
Pair  Time                  Average (km)  Delta-v (m/s)  Fuel used (kg)  Fuel left (kg)
   1  2027-03-01T01:58:54Z        362.75         12.080        0.859853        3.140147
   1  2027-03-01T02:45:01Z                       12.061        0.853713        2.286434
While the fuel lasts, the average altitude is 362.75 to 405.19 km.

In normal air (the table's density x 1)
Pair  Time                  Average (km)  Delta-v (m/s)  Fuel used (kg)  Fuel left (kg)
   1  2027-03-01T01:58:54Z        362.74         12.083        0.860047        3.139953
   1  2027-03-01T02:45:01Z                       12.064        0.853904        2.286049
While the fuel lasts, the average altitude is 362.74 to 405.16 km.

In dense air (the table's density x 2)
Pair  Time                  Average (km)  Delta-v (m/s)  Fuel used (kg)  Fuel left (kg)
   1  2027-03-01T01:58:54Z        362.72         12.088        0.860434        3.139566
   1  2027-03-01T02:45:01Z                       12.069        0.854285        2.285281
While the fuel lasts, the average altitude is 362.72 to 405.10 km.

Air     Pairs  Fuel left (kg)  Fuel runs out          Reentry
thin        1        2.286434  not before 2027-03-03  not before 2027-03-03
normal      1        2.286049  not before 2027-03-03  not before 2027-03-03
dense       1        2.285281  not before 2027-03-03  not before 2027-03-03
