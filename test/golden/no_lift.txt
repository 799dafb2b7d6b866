In thin air (the table's density x 0.5)
No burns.
While the fuel lasts, the average altitude is 1433.85 to 1434.02 km.
No lift is made, since the average would later drift over the ceiling.

In normal air (the table's density x 1)
No burns.
While the fuel lasts, the average altitude is 1433.85 to 1434.02 km.
No lift is made, since the average would later drift over the ceiling.

In dense air (the table's density x 2)
No burns.
While the fuel lasts, the average altitude is 1433.85 to 1434.02 km.
No lift is made, since the average would later drift over the ceiling.

Air     Pairs  Fuel left (kg)  Fuel runs out          Reentry
thin        0        4.000000  not before 2028-09-01  not before 2028-09-01
normal      0        4.000000  not before 2028-09-01  not before 2028-09-01
dense       0        4.000000  not before 2028-09-01  not before 2028-09-01
