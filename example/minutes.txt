3 of 3 arrivals late, by 18m in all. Not counted: 0 unfinished, 1 not seen.

BY TRAIN
train  causes  total  knock-on
101         1    17m        9m
103         1     1m        0m

BY PLACE
place  causes  total  knock-on
Aby         1    17m        9m
Bruck       1     1m        0m

CAUSES
17m from 101 at Aby, leaving late, at 2027-01-08 07:09:00
  8m  101 reached Dale 8m late, at 2027-01-08 07:25:20
  8m  202 reached Aby 8m late, at 2027-01-08 07:32:40
  1m  103 reached Dale 2m late, at 2027-01-08 07:36:40

1m from 103 at Bruck, losing time, at 2027-01-08 07:26:40
  1m  103 reached Dale 2m late, at 2027-01-08 07:36:40
