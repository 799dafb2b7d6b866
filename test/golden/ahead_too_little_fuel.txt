In thin air (the table's density x 0.5)
No burns.
While the fuel lasts, the average altitude is 394.40 to 404.79 km.

In normal air (the table's density x 1)
No burns.
While the fuel lasts, the average altitude is 389.99 to 404.79 km.
The fuel runs out at 2027-04-11T18:51:00Z: a pair needs 0.711407 kg, and there's 0.000300 kg above the reserve.

In dense air (the table's density x 2)
No burns.
While the fuel lasts, the average altitude is 389.98 to 404.78 km.
The fuel runs out at 2027-03-21T22:12:00Z: a pair needs 0.711994 kg, and there's 0.000300 kg above the reserve.

Air     Pairs  Fuel left (kg)  Fuel runs out          Reentry
thin        0        1.000300  not before 2027-05-01  not before 2027-05-01
normal      0        1.000300  2027-04-11             not before 2027-05-01
dense       0        1.000300  2027-03-21             not before 2027-05-01
