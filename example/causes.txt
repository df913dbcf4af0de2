3 of 3 arrivals late, by 17m40s in all. Not counted: 0 unfinished, 1 not seen.

BY TRAIN
train  causes   total  knock-on
101         1  17m12s     8m52s
103         1     28s        0s

BY PLACE
place  causes   total  knock-on
Aby         1  17m12s     8m52s
Bruck       1     28s        0s

CAUSES
17m12s from 101 at Aby, leaving late, at 2027-01-08 07:09:00
  8m20s  101 reached Dale 8m20s late, at 2027-01-08 07:25:20
  7m40s  202 reached Aby 7m40s late, at 2027-01-08 07:32:40
  1m12s  103 reached Dale 1m40s late, at 2027-01-08 07:36:40

28s from 103 at Bruck, losing time, at 2027-01-08 07:26:40
  28s  103 reached Dale 1m40s late, at 2027-01-08 07:36:40
