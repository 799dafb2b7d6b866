In thin air (the table's density x 0.5)
No burns.
A lift is due from 2027-03-06T10:30:00Z, but no pair fits before reentry.
While the fuel lasts, the average altitude is 138.96 to 264.58 km.

In normal air (the table's density x 1)
No burns.
A lift is due from 2027-03-03T18:00:00Z, but no pair fits before reentry.
While the fuel lasts, the average altitude is 144.66 to 264.51 km.

In dense air (the table's density x 2)
No burns.
A lift is due from 2027-03-02T10:30:00Z, but no pair fits before reentry.
While the fuel lasts, the average altitude is 160.47 to 264.36 km.

Air     Pairs  Fuel left (kg)  Fuel runs out       Reentry
thin        0        4.000000  not before reentry  2027-03-16
normal      0        4.000000  not before reentry  2027-03-08
dense       0        4.000000  not before reentry  2027-03-04
