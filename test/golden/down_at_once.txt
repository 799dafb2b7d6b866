In thin air (the table's density x 0.5)
No burns.

In normal air (the table's density x 1)
No burns.

In dense air (the table's density x 2)
No burns.

Air     Pairs  Fuel left (kg)  Fuel runs out       Reentry
thin        0        4.000000  not before reentry  2027-03-01
normal      0        4.000000  not before reentry  2027-03-01
dense       0        4.000000  not before reentry  2027-03-01
