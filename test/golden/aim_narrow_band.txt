In thin air (the table's density x 0.5)
Pair  Time                  Average (km)  Delta-v (m/s)  Fuel used (kg)  Fuel left (kg)
   1  2027-03-01T01:35:00Z        490.40         16.427        1.289491       18.710509
   1  2027-03-01T02:22:31Z                       16.392        1.276961       17.433548
   2  2027-03-08T08:46:31Z        550.00          0.028        0.002135       17.431413
   2  2027-03-08T09:34:21Z                        0.028        0.002135       17.429278
While the fuel lasts, the average altitude is 490.40 to 550.10 km.

In normal air (the table's density x 1)
Pair  Time                  Average (km)  Delta-v (m/s)  Fuel used (kg)  Fuel left (kg)
   1  2027-03-01T01:35:00Z        490.40         16.428        1.289559       18.710441
   1  2027-03-01T02:22:31Z                       16.393        1.277028       17.433413
   2  2027-03-04T18:22:31Z        550.00          0.027        0.002134       17.431279
   2  2027-03-04T19:10:21Z                        0.027        0.002134       17.429145
   3  2027-03-08T19:10:21Z        550.00          0.028        0.002142       17.427003
   3  2027-03-08T19:58:11Z                        0.028        0.002142       17.424861
While the fuel lasts, the average altitude is 490.40 to 550.10 km.

In dense air (the table's density x 2)
Pair  Time                  Average (km)  Delta-v (m/s)  Fuel used (kg)  Fuel left (kg)
   1  2027-03-01T01:35:00Z        490.40         16.430        1.289697       18.710303
   1  2027-03-01T02:22:31Z                       16.394        1.277163       17.433140
   2  2027-03-02T23:10:31Z        550.00          0.027        0.002133       17.431007
   2  2027-03-02T23:58:21Z                        0.027        0.002133       17.428874
   3  2027-03-04T23:58:21Z        550.00          0.028        0.002161       17.426713
   3  2027-03-05T00:46:11Z                        0.028        0.002161       17.424552
   4  2027-03-07T00:46:11Z        550.00          0.028        0.002157       17.422395
   4  2027-03-07T01:34:01Z                        0.028        0.002157       17.420238
   5  2027-03-09T01:34:01Z        550.00          0.028        0.002160       17.418078
   5  2027-03-09T02:21:51Z                        0.028        0.002160       17.415918
While the fuel lasts, the average altitude is 490.40 to 550.10 km.

Air     Pairs  Fuel left (kg)  Fuel runs out          Reentry
thin        2       17.429278  not before 2027-03-10  not before 2027-03-10
normal      3       17.424861  not before 2027-03-10  not before 2027-03-10
dense       5       17.415918  not before 2027-03-10  not before 2027-03-10
