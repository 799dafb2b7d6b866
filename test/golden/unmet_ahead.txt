In thin air (the table's density x 0.5)
No burns.
While the fuel lasts, the average altitude is 257.36 to 264.58 km.

In normal air (the table's density x 1)
No burns.
A lift has to wait from 2027-03-03T18:00:00Z, and the average sinks to 248.62 km.
A lift is due from 2027-03-03T18:00:00Z, but no pair fits before the forecast ends.
While the fuel lasts, the average altitude is 248.62 to 264.51 km.

In dense air (the table's density x 2)
No burns.
A lift has to wait from 2027-03-02T10:30:00Z, and the average sinks to 219.66 km.
A lift is due from 2027-03-02T10:30:00Z, but no pair fits before the forecast ends.
While the fuel lasts, the average altitude is 219.66 to 264.36 km.

Air     Pairs  Fuel left (kg)  Fuel runs out          Reentry
thin        0        4.000000  not before 2027-03-04  not before 2027-03-04
normal      0        4.000000  not before 2027-03-04  not before 2027-03-04
dense       0        4.000000  not before 2027-03-04  not before 2027-03-04
