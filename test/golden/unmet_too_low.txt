In thin air (the table's density x 0.5)
No burns.
While the fuel lasts, the average altitude is 167.28 to 199.31 km.

In normal air (the table's density x 1)
No burns.
A lift is due from 2027-03-02T05:31:00Z, but no pair fits before reentry.
While the fuel lasts, the average altitude is 140.50 to 199.01 km.

In dense air (the table's density x 2)
No burns.
A lift is due from 2027-03-01T14:46:00Z, but no pair fits before reentry.
While the fuel lasts, the average altitude is 147.09 to 198.40 km.

Air     Pairs  Fuel left (kg)  Fuel runs out          Reentry
thin        0       60.000000  not before 2027-03-03  not before 2027-03-03
normal      0       60.000000  not before reentry     2027-03-02
dense       0       60.000000  not before reentry     2027-03-01
