In thin air (the table's density x 0.5)
Pair  Time                  Average (km)  Delta-v (m/s)  Fuel used (kg)  Fuel left (kg)
   1  2027-03-01T06:00:00Z        249.95          0.192        0.013704        3.986296
   1  2027-03-01T06:44:45Z                        0.192        0.013702        3.972594
   2  2027-03-01T11:14:45Z        249.90          0.208        0.014831        3.957763
   2  2027-03-01T11:59:30Z                        0.208        0.014830        3.942933
   3  2027-03-01T16:29:30Z        249.90          0.207        0.014767        3.928166
   3  2027-03-01T17:14:15Z                        0.207        0.014765        3.913401
   4  2027-03-01T21:44:15Z        249.90          0.208        0.014843        3.898558
   4  2027-03-01T22:29:00Z                        0.208        0.014841        3.883717
While the fuel lasts, the average altitude is 249.90 to 250.55 km.

In normal air (the table's density x 1)
Pair  Time                  Average (km)  Delta-v (m/s)  Fuel used (kg)  Fuel left (kg)
   1  2027-03-01T04:30:00Z        249.64          0.372        0.026541        3.973459
   1  2027-03-01T05:14:45Z                        0.372        0.026535        3.946924
   2  2027-03-01T08:14:45Z        249.90          0.297        0.021187        3.925737
   2  2027-03-01T08:59:30Z                        0.297        0.021184        3.904553
   3  2027-03-01T11:59:30Z        249.90          0.296        0.021101        3.883452
   3  2027-03-01T12:44:15Z                        0.296        0.021097        3.862355
   4  2027-03-01T15:44:15Z        249.90          0.297        0.021208        3.841147
   4  2027-03-01T16:29:00Z                        0.297        0.021204        3.819943
   5  2027-03-01T19:29:00Z        249.90          0.295        0.021061        3.798882
   5  2027-03-01T20:13:45Z                        0.295        0.021058        3.777824
   6  2027-03-01T23:13:45Z        249.90          0.298        0.021228        3.756596
   6  2027-03-01T23:58:30Z                        0.298        0.021224        3.735372
While the fuel lasts, the average altitude is 249.64 to 250.45 km.

In dense air (the table's density x 2)
Pair  Time                  Average (km)  Delta-v (m/s)  Fuel used (kg)  Fuel left (kg)
   1  2027-03-01T03:00:00Z        249.44          0.615        0.043866        3.956134
   1  2027-03-01T03:44:45Z                        0.615        0.043850        3.912284
   2  2027-03-01T06:44:45Z        249.50          0.597        0.042559        3.869725
   2  2027-03-01T07:29:30Z                        0.597        0.042544        3.827181
   3  2027-03-01T10:29:30Z        249.50          0.595        0.042423        3.784758
   3  2027-03-01T11:14:15Z                        0.595        0.042408        3.742350
   4  2027-03-01T14:14:15Z        249.50          0.598        0.042591        3.699759
   4  2027-03-01T14:59:00Z                        0.598        0.042576        3.657183
   5  2027-03-01T17:59:00Z        249.50          0.595        0.042336        3.614847
   5  2027-03-01T18:43:45Z                        0.594        0.042321        3.572526
   6  2027-03-01T21:43:45Z        249.50          0.599        0.042620        3.529906
   6  2027-03-01T22:28:30Z                        0.599        0.042605        3.487301
While the fuel lasts, the average altitude is 249.44 to 250.32 km.

Air     Pairs  Fuel left (kg)  Fuel runs out          Reentry
thin        4        3.883717  not before 2027-03-02  not before 2027-03-02
normal      6        3.735372  not before 2027-03-02  not before 2027-03-02
dense       6        3.487301  not before 2027-03-02  not before 2027-03-02
