# Notes

## Rules that must always hold
1. A train moves only between connected sections.
2. A train passes another only where there are two tracks.
3. No occupancy is dropped. It's part of a journey, or it's reported as unexplained, and one that
   no train could have approached is always reported.
4. The minutes that a train gained and lost add up to its change in lateness, to the second.
5. A train is never blamed for more than the other lost, nor for time after it was out of the way.
   At a booked stop, and nowhere else, what the other would have made up there counts as lost.
6. Every timetable row is part of exactly one named journey's booked run, or of one departure not
   seen. A named journey leaves its origin no more than 5 minutes early or `--max-delay` late.
7. In the finished report, trains named for the same origin and destination leave in the
   timetable's order.
8. Trains are listed as meeting only on the two tracks of one block.
9. Every second of a late arrival goes to exactly one original cause. So its shares add up to its
   lateness, and all four parts of `--causes` give the same total. That holds for the printed
   figures, with `--minutes` too.
10. A train gets a share in a cause only by being delayed by it directly, or by waiting for a train
    that carried it.
11. No train is made of flickers alone.
12. A row of the timetable neither makes nor breaks a booked stop at a place that it doesn't run to
    or from.

## Other rules that a user would notice
**The files**
- An unknown section or column is a mistake, and so is a control character in a cell. So are two
  timetable rows with the same `train`, `from` and `departs`.
- A fraction of a second is dropped. Within one second, the file's order says which section came
  first. If a section has more records of one state than of the other in a second, they count as one
  record. If it has as many of each, it changed and changed back.
- A section whose first record is a clear was occupied from before the records.
- A record that repeats a section's state means that one was lost, and is listed as missing.

**Booked stops**
- Several trains may have one name at once. The rows are taken in order of departure, and each
  continues the last row of its name that's due at that place by then, going the same way. It
  doesn't if that row is already continued, or if another run of that name has begun there, in
  either direction, in or after the second that it was due.
- The last row that's due is the last to arrive. Of two that are due at once, it's the one that
  departs later, and then the one that's lower in the file.
- A row that would continue the one just before it of its name, but leaves before that's due, is a
  mistake, unless either of the two is joined to another row at that place.

**Following trains**
- A train's sections clear in order, and each may clear up to 30 seconds before the next is
  occupied.
- A flicker is an occupation of up to 10 seconds, and up to a quarter of its block's `seconds`. It
  never takes the place of another section in a journey, but it may fill a gap in one, or be joined
  to its start or end.
- One occupation that isn't a flicker is enough for a train's whole path, through any turns and new
  names. So a power dip can be joined to a real train that appears or vanishes within 30 seconds of
  it.
- A train isn't followed through a faulty section. Its journey stops there, and where it shows up
  again is unexplained, and is followed as an unlisted train. These faults lose it:
  - A section doesn't report it, or clears for a moment under it, even within one second.
  - A section stays occupied behind it until after the next has cleared, or its last clear is lost.
  - The other track of a loop is occupied for longer than a flicker, just as it enters or leaves.
  - The section behind a mid-line origin flickers just before the train appears there.
- A train may begin before the records, at its timetabled origin or, even if it's unlisted, at an
  end of the line. Any other beginning is unexplained, including one at a booked stop. So is an
  occupation that never moves, wherever it is.
- Where the records allow two readings, the one with fewer trains appearing, vanishing and turning
  back is printed, as far as a search finds it, and then the closer fit in time. The timetable has
  no say in that, even if it books a turn. So two trains that go through a loop together may get
  each other's tracks, and two that pass a crossover side by side may get each other's journeys.

**Names**
- A train is named only where it first appears, turns back or ends its previous service. A name
  never stays with a train once it has turned back.
- Trains are matched to departures in order, by the matching that's worth the most. A match is worth
  an hour plus `--max-delay`, less how early or late the train is, and a punctual match counts
  double. Punctual means from 1 minute early to 3 minutes late.
- A train that ends at a departure's destination has the first claim on it, even if it leaves after
  the next one's time, or leaves another train unlisted. Those are matched for as long as any can
  be. The departures that are left over are then matched to all the other trains from that origin,
  by time alone.
- If a train leaves punctually for a departure to some place, and goes on punctually for one that
  begins there, it counts as ending at that place (the nearest, if several) for the first claim.
  That doesn't apply if it also left punctually for a departure to where it finally stops. A
  departure from a booked stop counts as one that it left for, but not as one that begins there.
- The trains that were matched for one origin and destination then exchange names to meet rule 7,
  even if they're lost, still running or go on beyond it. Departures that are due at the same time
  count in the order of their rows.
- A train that turns back short of the destination takes no part in that exchange. It keeps its name
  only if that keeps the order. Otherwise it's unlisted, and that departure isn't seen. If two can't
  both keep theirs, a departure that begins there comes before one from a booked stop.
- If a run isn't seen at its origin, its rows onward from a booked stop are a departure from there.
  That can name only a train that the departures which begin there leave unlisted, after their
  ordering. The earliest stop with such a train counts, and the names are then put in order again.
- A run's rows before the place where a train was named for it are listed as one departure not seen.
  Its later rows belong to that journey, even if the train stops short.

**Meetings**
- A meeting's wait, on either track, runs from when the first train could have gone on without
  stopping until the other cleared its way. At an origin, it runs from the booked departure, so a
  meeting there is listed only if the first train is named and did wait.
- A train that first appears beside another, and leaves ahead of it in the same direction, overtakes
  it just as if it had come in there when it appeared. It crosses nothing by leaving the other way.
  If both are there from before the records, neither appears beside the other.
- If the first train is never seen to leave, its meetings are listed only if it's named, is short of
  its destination and is still there when the records end. They have no wait or blame. A crossing
  counts once the other has come in, and an overtaking once it has gone on.

**Delays and traces**
- If another train used the section ahead while a train stood past its time, it's taken to have
  waited for that train, under the name with which that one left the section.
- A train that leaves within 3 minutes of its way being clear, or of its time if that's later, was
  waiting for the other all along. If it stands longer, the other answers only for its time in the
  section ahead. Unexplained occupancy answers only for its own time, and takes no more than that
  out of a wait for a train.
- A wait is a delay only as far as it makes the train later. Time that an early train spends
  getting back to its booked time is blamed on nobody.
- At a booked stop, a train could have left at its booked time, or its block's `seconds` after
  coming in, whichever is later. If that's sooner than keeping its lateness would have it leave,
  whatever held it counts from then. The rest of the section's net change is the train's own, and if
  it's a gain, it's printed before the waits.
- A journey's closing line adds up each section's net change.
- A late incoming train hands on the time from the next departure's booked time until it arrives.
  The time to turn around, like the time to restart after any wait, is the departing train's own.
- A trace stops at an unlisted train, or at one that was less late than `--late`. After ten links,
  it refers to an earlier trace where it can.

**Shares of lateness (`--causes`)**
- A named train's lateness is always divided into shares, one for each original cause. On time or
  early, it has none. Its changes are taken in the order that its journey prints them.
- Leaving late, losing time in a section and a wait for an unlisted train are each a new cause. Time
  held by unexplained occupancy goes to that occupation, one cause however many trains it held.
- A gain comes off the smallest shares first. Using up early running changes none.
- A wait for a named train goes first to that train's causes, as they stood when it left the section
  that was needed, or ended its journey there. The rest goes to the waiting train's own, as they
  stood before this wait. From each train, the largest shares are copied first, none for more than
  its size, and nothing if it was then less late than `--late`. What's still left is a new cause.
- "Coming in as" a train counts as a wait for it, whether it's named or unlisted.
- The report prints each part of a wait that a fault divides, but it's shared out as one wait, in
  its first part's place.
- A cause's time is when its train left that section, or when the occupation began. Its place is its
  block's place, or else that block's main section. Causes with the same wording and time are one.
  Of equal shares or totals, the earlier cause counts as larger, and then the wording that's first
  in character order.

**The ranking (`--causes`)**
- Only the shares on arrival are counted, and a cause with none there is left out. A named journey
  that didn't reach its destination is unfinished, and still hands on its causes.
- If a cause delayed a journey directly, none of that journey's share in it is knock-on, however it
  came.
- A train's row covers its name on all days, and has only its leaving late and losing time. Other
  causes go in `(unexplained)`, `(unlisted)` for waits for unlisted trains, and `(other waits)`.
- Both tables go by largest total, and then by character order. The causes go by largest total, each
  with its shares in order of arrival. An empty part says "none".

**Whole minutes (`--minutes`)**
- A length of time has no hours, as in `110m`, and may be `0m`.
- Figures go to the nearest minute, with half a minute going up, as long as they then meet rule 9
  and each cause is the sum of its shares. The first line always does. Otherwise some are rounded
  the other way. Under CAUSES, those nearest to half a minute go first. In a table, the rows that
  this brings closer to the sum of their causes go first, and then those nearest to half a minute.
- A row is rounded from its own exact total, so it can differ from the sum of its rounded causes.
- Knock-on goes to the nearest minute, but is never shown as more than its row's total.
