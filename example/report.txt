JOURNEYS
202, Dale to Aby, 2027-01-08
  section  place        in        out         late  change
  D2       Dale (side)            07:08:00      0s
  T4                    07:08:00  07:12:00      0s
  C2       Carr (side)  07:12:00  07:21:10  +8m10s  +7m42s waiting for 101, +28s lost
  T3                    07:21:10  07:26:00     +8m  -10s gained
  B1       Bruck        07:26:00  07:27:00     +8m
  T2                    07:27:00  07:29:50  +7m50s  -10s gained
  T1                    07:29:50  07:32:40  +7m40s  -10s gained
  A1       Aby          07:32:40
  Left on time, lost 8m10s, gained 30s, arrived 7m40s late.

101, Aby to Dale, 2027-01-08
  section  place  in        out         late  change
  A1       Aby              07:09:00     +9m  +9m leaving late
  T1              07:09:00  07:12:00     +9m
  T2              07:12:00  07:14:50  +8m50s  -10s gained
  B1       Bruck  07:14:50  07:15:40  +8m40s  -10s gained
  T3              07:15:40  07:20:30  +8m30s  -10s gained
  C1       Carr   07:20:30  07:21:30  +8m30s
  T4              07:21:30  07:25:20  +8m20s  -10s gained
  D1       Dale   07:25:20
  Left 9m late, lost 0s, gained 40s, arrived 8m20s late.

103, Aby to Dale, 2027-01-08
  section  place         in        out         late  change
  A2       Aby (side)              07:18:00      0s
  T1                     07:18:00  07:21:00      0s
  T2                     07:21:00  07:24:00      0s
  B2       Bruck (side)  07:24:00  07:26:40  +1m40s  +1m12s waiting for 202, +28s lost
  T3                     07:26:40  07:31:40  +1m40s
  C1       Carr          07:31:40  07:32:40  +1m40s
  T4                     07:32:40  07:36:40  +1m40s
  D2       Dale (side)   07:36:40
  Left on time, lost 1m40s, gained 0s, arrived 1m40s late.

MEETINGS
2027-01-08 07:20:30  Carr   202 waited 7m42s on the side track C2 for 101 to cross
2027-01-08 07:26:00  Bruck  103 waited 1m12s on the side track B2 for 202 to cross

LATE ARRIVALS
101 reached Dale 8m20s late, at 2027-01-08 07:25:20
   +9m  at Aby, leaving late
  -40s  gained on the way, on balance

202 reached Aby 7m40s late, at 2027-01-08 07:32:40
  +7m42s  at Carr, waiting for 101
     -2s  gained on the way, on balance
  101 reached Carr 8m30s late, at 2027-01-08 07:20:30
     +9m  at Aby, leaving late
    -30s  gained on the way, on balance

103 reached Dale 1m40s late, at 2027-01-08 07:36:40
  +1m12s  at Bruck, waiting for 202
    +28s  lost on the way, on balance
  202 reached Bruck 8m late, at 2027-01-08 07:26:00
    +7m42s  at Carr, waiting for 101
      +18s  lost on the way, on balance
  101 reached Carr 8m30s late, at 2027-01-08 07:20:30
     +9m  at Aby, leaving late
    -30s  gained on the way, on balance

DEPARTURES NOT SEEN
2027-01-08 08:00:00  204  Dale to Aby

UNEXPLAINED OCCUPANCY
2027-01-08 07:45:03  T3  occupied until 2027-01-08 07:45:07

MISSING RECORDS
none
