# Reviews

## 2027-01-08, at 146898a
One small bug, and no panic, slow run or sum that fails to add up.

**Tried**
- Files that are empty, cut short, doubled, reversed or piped, or have a BOM, CRLF, repeated columns,
  time zones or other encodings. Odd options, and a full disk. Each was read rightly or refused.
- 2,500 simulated days against the true journeys, with short sections, long trains and early clears.
  The differences that I looked into were all two trains taking each other's track at a loop, which
  NOTES.md allows.
- 9,000 damaged or random days. The report and `--causes` gave the same total, and `--minutes` kept
  the same lines, each within a minute.
- A year of 1.2 million records, with `--max-delay` up to a year, and a timetable of 232,000 rows on
  double track. None took over 6 seconds or 340 MB.

All the cases below use example/layout.csv, on 2027-01-08.

### Bug
**A trace lists a train twice, if a fault divided the wait for it and it wasn't late.** It changes no
figure. The timetable has 101 from Aby to Bruck and 202 from Bruck to Aby, both at 07:00, and the
records are:

| Section | Occupied, and then clear |
|-|-|
| A1 | 06:50 to 07:07 |
| B2 | 06:50 to 07:00 |
| T2 | 07:00 to 07:03, and 07:10 to 07:13 |
| T1 | 07:01:00 to 07:01:03, 07:03 to 07:06, and 07:07 to 07:10 |
| A2 | from 07:06 |
| B1 | from 07:13 |

202 reached Aby once, so the trace should say so once, as it does when that train is late. It prints:

    101 reached Bruck 7m late, at 2027-01-08 07:13:00
         +1m  at Aby, waiting for 202
         +3s  at Aby, held by unexplained occupancy of T1
      +4m57s  at Aby, waiting for 202
         +1m  at Aby, leaving late
      202 reached Aby on time, at 2027-01-08 07:06:00
      202 reached Aby on time, at 2027-01-08 07:06:00

### For the owner to decide
Each follows the rules in README.md or NOTES.md, but could mislead an analyst. The worst come first.
Trains run from Aby to Dale unless it says otherwise.

1. **One lost record and one extra train invent lateness.** 99, 101 and 103 leave on time at 06:00,
   07:00 and 08:00, 101's "occupied" for T3 is lost, and an extra leaves at 08:30. The real 101 is
   unlisted, 101 is "1h00m late" and 103 "30m late". `--causes` ranks that 1h30m, with "0 unfinished,
   0 not seen" and no word of the missing record.
2. **A wait at a booked stop can be blamed on nobody.** 101 leaves Aby 10m late, and reaches Bruck at
   07:16, in time for its booked 07:21. It's held there until 07:30:20 by 202, which is 20m late from
   Dale. MEETINGS says that it waited 13m10s for 202. But its trace doesn't mention 202, and
   `--causes` puts all 9m20s on 101 leaving Aby late.
3. **`--minutes` often isn't the nearest minute, which the ticket asked for.** This is the open
   question in NOTES.md. In a simulated month, 2,156 of 15,131 figures went the other way, and the
   worst showed 1m13s as `2m`. Two trains that are each 1m30s late are shown as `2m` and `1m`.
4. **A cancellation and an extra shift the names even when they're over `--max-delay` apart,** though
   README.md warns only of those within it. Five trains are booked half-hourly from 07:00. The first
   is canceled, the others are 4m late, and an extra leaves at 09:20. That's read as four trains 34m
   late and one 20m late: 2h36m in place of 16m. The shifts that README.md describes, for an extra
   at 08:30 and for a train that takes a new name 4m late, also happen as it says.
5. **A train that's 6m early takes the name before its own.** With trains booked at 07:00 and 08:00
   that leave at 06:54 and 07:54, the 07:00 is "54m late" and the 08:00 isn't seen.
6. **A second or a flicker can move 18m of blame.** 101 stands at Bruck from 07:06, and 202 clears T3
   at 07:30:10. If 101 leaves at 07:33:10, it waited 23m10s for 202, but at 07:33:11 only 5m10s. If
   it stays until 08:00, it's 5m10s, but a 3s flicker of T3 at 07:58 makes that 23m10s again.
7. **A late arrival at a booked stop is never traced or counted.** A train that's 40m late at Bruck,
   and leaves there on time, isn't among the late arrivals.
8. **A fault takes a late train out of the ranking.** One is 30m late, and T3 clears under it within
   one second. `--causes` says "0s in all", with "1 unfinished".
9. **A lost record isn't reported if it's a section's first.** Without the first "occupied" for T3,
   101 stops at Bruck and "unlisted #1" runs on from T3, with nothing unexplained or missing.
