# Notes

## Open questions about the spec
- **When is a train due to arrive?** The timetable is one "of departures", yet arrivals can be late.
  A train is due when the layout's running times say, unless the timetable gives an arrival too.
- **Is a train that the timetable doesn't list "unexplained"?** Not if it comes in at an end of the
  line. It's followed without a name, since others may wait for it.
- **Why did a train stand still?** The records can't say. If another train used the section ahead
  while it stood there past its time, it's taken to have waited for that train.

## Rules that must always hold
1. A train moves only between connected sections.
2. A train passes another only where there are two tracks.
3. No occupancy is dropped. It's part of a journey, or it's reported as unexplained, and one that
   no train could have approached is always reported.
4. The minutes that a train gained and lost add up to its change in lateness, to the second.
5. A train is never blamed for more than the other lost, nor for time after it was out of the way.
6. A departure in the timetable names at most one journey, which starts at its origin.
