# Reviews

## 2027-01-08, at 146898a
One small bug, and no panic, slow run or sum that fails to add up.

**Tried**
- Files that are empty, cut short, doubled, reversed or piped, or have a BOM, CRLF, repeated columns,
  time zones or other encodings. Odd options, and a full disk. Each was read rightly or refused.
- 2,500 simulated days against the true journeys, with short sections, long trains and early clears.
  The differences that I looked into were all two trains taking each other's track at a loop, which
  NOTES.md allows.
- 9,000 damaged or random days. The report and `--causes` gave the same total, and `--minutes` kept
  the same lines, each within a minute.
- A year of 1.2 million records, with `--max-delay` up to a year, and a timetable of 232,000 rows on
  double track. None took over 6 seconds or 340 MB.

All the cases below use example/layout.csv, on 2027-01-08.

### Bug
**A trace lists a train twice, if a fault divided the wait for it and it wasn't late.** It changes no
figure. The timetable has 101 from Aby to Bruck and 202 from Bruck to Aby, both at 07:00, and the
records are:

| Section | Occupied, and then clear |
|-|-|
| A1 | 06:50 to 07:07 |
| B2 | 06:50 to 07:00 |
| T2 | 07:00 to 07:03, and 07:10 to 07:13 |
| T1 | 07:01:00 to 07:01:03, 07:03 to 07:06, and 07:07 to 07:10 |
| A2 | from 07:06 |
| B1 | from 07:13 |

202 reached Aby once, so the trace should say so once, as it does when that train is late. It prints:

    101 reached Bruck 7m late, at 2027-01-08 07:13:00
         +1m  at Aby, waiting for 202
         +3s  at Aby, held by unexplained occupancy of T1
      +4m57s  at Aby, waiting for 202
         +1m  at Aby, leaving late
      202 reached Aby on time, at 2027-01-08 07:06:00
      202 reached Aby on time, at 2027-01-08 07:06:00

### For the owner to decide
Each follows the rules in README.md or NOTES.md, but could mislead an analyst. The worst come first.
Trains run from Aby to Dale unless it says otherwise.

1. **One lost record and one extra train invent lateness.** 99, 101 and 103 leave on time at 06:00,
   07:00 and 08:00, 101's "occupied" for T3 is lost, and an extra leaves at 08:30. The real 101 is
   unlisted, 101 is "1h00m late" and 103 "30m late". `--causes` ranks that 1h30m, with "0 unfinished,
   0 not seen" and no word of the missing record.
2. **A wait at a booked stop can be blamed on nobody.** 101 leaves Aby 10m late, and reaches Bruck at
   07:16, in time for its booked 07:21. It's held there until 07:30:20 by 202, which is 20m late from
   Dale. MEETINGS says that it waited 13m10s for 202. But its trace doesn't mention 202, and
   `--causes` puts all 9m20s on 101 leaving Aby late.
3. **`--minutes` often isn't the nearest minute, which the ticket asked for.** This is the open
   question in NOTES.md. In a simulated month, 2,156 of 15,131 figures went the other way, and the
   worst showed 1m13s as `2m`. Two trains that are each 1m30s late are shown as `2m` and `1m`.
4. **A cancellation and an extra shift the names even when they're over `--max-delay` apart,** though
   README.md warns only of those within it. Five trains are booked half-hourly from 07:00. The first
   is canceled, the others are 4m late, and an extra leaves at 09:20. That's read as four trains 34m
   late and one 20m late: 2h36m in place of 16m. The shifts that README.md describes, for an extra
   at 08:30 and for a train that takes a new name 4m late, also happen as it says.
5. **A train that's 6m early takes the name before its own.** With trains booked at 07:00 and 08:00
   that leave at 06:54 and 07:54, the 07:00 is "54m late" and the 08:00 isn't seen.
6. **A second or a flicker can move 18m of blame.** 101 stands at Bruck from 07:06, and 202 clears T3
   at 07:30:10. If 101 leaves at 07:33:10, it waited 23m10s for 202, but at 07:33:11 only 5m10s. If
   it stays until 08:00, it's 5m10s, but a 3s flicker of T3 at 07:58 makes that 23m10s again.
7. **A late arrival at a booked stop is never traced or counted.** A train that's 40m late at Bruck,
   and leaves there on time, isn't among the late arrivals.
8. **A fault takes a late train out of the ranking.** One is 30m late, and T3 clears under it within
   one second. `--causes` says "0s in all", with "1 unfinished".
9. **A lost record isn't reported if it's a section's first.** Without the first "occupied" for T3,
   101 stops at Bruck and "unlisted #1" runs on from T3, with nothing unexplained or missing.

## 2027-01-08, at 6e4755f
A second look, at what the review above left out. Three bugs, and no panic or slow run.

**Tried**
- 1,500 simulated days with loops up to three rows long, booked stops and part runs. All the paths
  were right but on one day, where two trains entered a loop a second apart and swapped tracks.
- The same days, half of them with lost records, with the layout reversed, the timetable shuffled,
  and the times moved across midnight, New Year, a leap day and 1970. Nothing else changed in the
  report, `--causes` or `--minutes`.
- A line of 599 rows, a timetable of 826,000 rows with 58 stops to a run, 10,000 trains close behind
  one another, and 640,000 records of noise. The noise took 15 seconds, the others up to 6, and none
  took over 430 MB.
- Names with joiners, accents and commas, names used twice in a day, faults in many sections at
  once, and records that begin or end in mid-journey.

The cases use example/layout.csv, on 2027-01-08. A train's records are given as the time that it
enters each section. Each section clears as the next is entered, and the last stays occupied.

### Bugs
1. **Flickers alone make a train, which takes a real one's name and hides its lateness.** 101 is
   booked from Aby to Dale at 07:00, and runs 10m late:

       A2 07:05, T1 07:10, T2 07:13, B1 07:16, T3 07:17, C1 07:22, T4 07:23, D1 07:27

   Now add a power dip. A1, T1, T2, B1, T3, C1, T4 and D1, in that order in the file, are all
   occupied at 07:00:00 and clear at 07:00:03.

   101 should still be 10m late, and the eight flickers unexplained. No train covers 17 minutes of
   line in no time, and NOTES.md lets a flicker only fill a gap in a train's journey or join an end
   of it. The report has 101 enter every section at 07:00:00, and says "gained 17m, arrived 17m
   early". The real train is "unlisted #1", and nothing is unexplained. `--causes` says "0 of 1
   arrivals late, by 0s in all. Not counted: 0 unfinished, 0 not seen." The same happens to 101 if
   all twelve sections flicker, in the layout's order.

   Two flickers are enough to hide a cancellation. With 301 booked from Bruck to Dale at 07:00, and
   only B1 (08:00:00 to 08:00:02) and T3 (08:00:02 to 08:00:04) in the records, 301 "left 1h00m02s
   late", and nothing is unexplained or not seen.

2. **A booked stop is broken if another train of that name leaves in between, so lateness counts
   twice.** That happens where trains go by their line's name, or a daily train takes over a day.

       train,from,to,departs
       R1,Aby,Bruck,2027-01-08 07:00
       R1,Bruck,Dale,2027-01-08 07:07
       R1,Dale,Carr,2027-01-08 07:05

       A1 06:55, T1 07:10, T2 07:13, B1 07:16, T3 07:17, C1 07:22, T4 07:23, D1 07:27
       D2 06:55, T4 07:05, C2 07:09 (clear at 07:12)

   The first two rows are a booked stop as README.md describes one, and nothing says that a name
   can't be on two trains at once. So `--causes` should say "1 of 2 arrivals late, by 10m in all",
   as it does if the third row is called R2. It says "2 of 3 arrivals late, by 20m in all", with 9m
   of knock-on, and the report has two journeys, the second "coming in as R1".

   A sound timetable can also be refused. Book R1 from Aby to Carr at 07:00 and 07:10, and from Carr
   to Dale at 07:13 and 07:23. The first is due at Carr at 07:12, but the program exits with 1, and
   says of its 07:13 row "R1 departs before it's due to arrive there, at 2027-01-08 07:22:00".

3. **A wait to be overtaken isn't among the meetings, if the other train first appears at that
   loop.** That includes any train that comes in at an end of the line. 101 is booked from Aby to
   Bruck at 07:00, and 103 from Aby to Dale at 07:05:

       A2 06:55, T1 07:09, T2 07:12, B2 07:15
       A1 07:04, T1 07:05, T2 07:08, B1 07:11, T3 07:12, C1 07:17, T4 07:18, D1 07:22

   MEETINGS should have "101 waited 8m on the side track A2 for 103 to overtake". SPEC.md asks where
   a train waited on a side track for another, and none of the exceptions in NOTES.md fits. That line
   is printed if the layout has one more row before Aby, and 103 starts there. But MEETINGS says
   "none", while the trace says "+8m at Aby, waiting for 103". It's the same in mid-line, for a
   through train that's held 8m in B2 for one that starts from B1. No figure of lateness changes.

### For the owner to decide
Each follows the rules in README.md or NOTES.md, but could mislead an analyst. The worst come first.

1. **A train that's on the line when the records begin can take the name of one that ran earlier.**
   301 is booked from Bruck to Dale at 06:00, and 101 from Aby at 07:00, with a stop at Bruck until
   07:07. The records begin as 101 leaves Bruck on time. It's named 301, "1h07m late", and 101 isn't
   seen, though the records don't cover 06:00.
2. **One that's still running when they end can "arrive" as a canceled train.** The 06:00 from Aby to
   Bruck is canceled, and the records end as the punctual 07:00 to Dale enters Bruck. It's read as
   the 06:00 arriving "1h00m late", and the 07:00 isn't seen.
3. **A wait short of the last row of a long loop is blamed on nobody.** Add a second two-track row
   after Bruck's. A train that loses 11m40s at Bruck, until the one that it crosses has come
   in, "crossed 202 without waiting for it", and all of that is "lost on the way".
4. **A train that's held until the one ahead reaches the next loop takes most of the blame.** 101
   leaves Aby at 07:14, and reaches Bruck at 07:20. 103 is due out at 07:15, and leaves at 07:20:20.
   Only the 2m until 101 cleared T1 is a wait, and the other 3m20s is 103 "leaving late".
5. **An empty train that runs in to form a departure never gets its name.** An unlisted train runs
   from Aby to Bruck, stands for 19m, and goes on 10m late as 301 to Dale. It's "unlisted #1" all the
   way, 301 isn't seen, and the 10m isn't counted.
6. **A meeting gives only the wait of the train that was there first.** 202 enters B1 at 07:05, but
   its tail is in T3 until 07:09:30. 101 comes into B2 at 07:06, and its trace has 2m30s of waiting
   for 202. MEETINGS says only that 202 "crossed 101 without waiting for it".
