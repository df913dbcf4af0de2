# Notes

## Rules that must always hold
1. A train moves only between connected sections.
2. A train passes another only where there are two tracks.
3. No occupancy is dropped. It's part of a journey, or it's reported as unexplained, and one that
   no train could have approached is always reported.
4. The minutes that a train gained and lost add up to its change in lateness, to the second.
5. A train is never blamed for more than the other lost, nor for time after it was out of the way.
   At a booked stop, and nowhere else, what the other would have made up there counts as lost.
6. Every timetable row is part of exactly one named journey's booked run, or of one departure not
   seen. A named journey leaves its origin no more than 5 minutes early or `--max-delay` late.
7. In the finished report, trains named for the same origin and destination leave in the
   timetable's order.
8. Trains are listed as meeting only on the two tracks of one stretch.
9. Every second of a late arrival goes to exactly one original cause. So its shares add up to its
   lateness, and all four parts of `--causes` give the same total. That holds for the printed
   figures, with `--minutes` too.
10. A train gets a share in a cause only by being delayed by it directly, or by waiting for a train
    that carried it.
11. No train is made of flickers alone.
12. A row of the timetable neither makes nor breaks a booked stop at a place that it doesn't run to
    or from.

## Other rules that a user would notice
**Records**
- Rows may be in any order. Within one second, the file's order says which section came first.
- A fraction of a second is dropped. If a section has more records of one state than of the other in
  a second, they count as one record. If it has as many of each, it changed and changed back.
- A section whose first record is a clear was occupied from before the records.
- A record that repeats a section's state means that one was lost, and is listed as missing.
- An unknown section or column, or a control character in a cell, is a mistake, and stops the run.

**Booked stops**
- The last row that's due at a place is the last to arrive, even if it wasn't the last to depart. Of
  two that are due at once, it's the one that departs later, and then the one lower in the file.
- A run that begins at a place in the very second that a row is due there has begun since.

**Following trains**
- A section may clear up to 30 seconds before the next is occupied. After that, the train is lost.
- A train's sections clear in order, so a flicker in front of a standing train isn't that train.
- A flicker is an occupation of up to 10 seconds, and up to a quarter of its row's `seconds`. It
  never takes the place of another section in a train's journey, but it may fill a gap in one, or be
  joined to its start or end.
- One occupation that isn't a flicker is enough for a train's whole path, through any turns and new
  names. So a power dip can be joined to a real train that appears or vanishes within 30 seconds of
  it. Flickers that join only one another make no journey, and each is unexplained.
- A train is never carried across a section that didn't report it. Its journey stops there, and
  where it shows up again is unexplained, and is followed as an unlisted train.
- A train isn't followed through a faulty section. These faults lose it, and the rest of its run is
  unlisted and unexplained:
  - A section clears for a moment under the train, even within one second.
  - A section stays occupied behind it until after the next has cleared, or its last clear is lost.
  - The other track of a loop is occupied for longer than a flicker, just as it enters or leaves.
  - The section behind a mid-line origin flickers just before the train appears there.
- A train may begin at an end of the line, at its timetabled origin or before the records. Any
  other beginning is unexplained, even at a booked stop of the run that it ends up named for. So is
  an occupation that never moves, wherever it is.
- A train that the timetable doesn't list isn't unexplained if it comes in at an end of the line.
  It's followed without a name, since others may wait for it.
- Where the records allow two readings, the one with fewer trains appearing, vanishing and turning
  back is printed, as far as a search finds it. The timetable has no say in that, even if it books
  a turn. So a train that turns back just as another is taken off the line beside it may be printed
  as going on, and the other as vanishing.
- If two trains enter a loop together and leave it together, the records can't say which took which
  track. The closer fit in time is printed. The same goes for two that pass a crossover side by
  side, and those may get each other's journeys from there on.

**Names**
- A train is named only where it first appears, turns back or ends its previous service. A name
  never stays with a train once it has turned back.
- A train that ends at a departure's destination has the first claim on it, even if it's so late
  that it leaves after the next one's time. The departures that no such train can take go to the
  other trains from that origin, by time. That settles which journeys are named, for which
  destination, and which departures are seen. The first claim holds even if it leaves unlisted a
  train that went somewhere else.
- Trains are matched to departures in order, by the matching that's worth the most. A match is worth
  an hour plus `--max-delay`, less how early or late the train is, and a punctual one counts double.
- A train that turns back short doesn't give way to one that's lost, still running or goes on. They
  compete for the leftover departures by time alone.
- Punctual means from 1 minute early to 3 minutes late. If a train leaves punctually for a departure
  to some place, and goes on punctually for one that begins there, it counts as ending at that place
  (the nearest, if several) for the first claim. That doesn't apply if it also left punctually for a
  departure to where it finally stops. A departure from a booked stop counts as one that it left
  for, but not as one that begins there.
- For each origin and destination, those names go to those journeys in the timetable's order. That
  includes a train that's lost, is still running when the records end, or goes on beyond its
  destination. Departures due at the same time count in the order of their rows.
- A train that turns back short of the destination never changes another's name in that ordering.
  It keeps its leftover name only if that keeps the order. Otherwise it's unlisted, and that
  departure isn't seen.
- If a run isn't seen at its origin, its rows onward from a booked stop are a departure from there.
  That can name only a train that the departures which begin there leave unlisted, after their
  ordering. The earliest stop with such a train counts, and the names are then put in order again.
- The journey is then printed from that stop, and only the rows before it are not seen. A run that's
  seen nowhere is listed once, whole. If a named train stops short, its other rows aren't listed.
- If two that turn back short can't both keep their names, a departure that begins there comes
  before one from a booked stop.

**Waits and delays**
- A train is due to arrive when the layout's running times say, unless the timetable gives an
  arrival too.
- If another train used the section ahead while a train stood past its time, it's taken to have
  waited for that train.
- A meeting's wait runs from when the first train could have gone on without stopping until the
  other cleared its way. It's reported on either track. At an origin, it runs from the booked
  departure, and a meeting with no wait isn't listed.
- A train that first appears beside another, and leaves ahead of it in the same direction, overtakes
  it just as if it had come in there when it appeared. It crosses nothing by leaving the other way.
  If both are there from before the records, neither appears beside the other.
- If a named train is short of its destination, and is still on either track of a two-track stretch
  when the records end, each train that came in beside it and crossed or overtook it is listed, with
  no wait or blame. A crossing counts once the other has come in, and an overtaking once it has gone
  on.
- No other meeting is listed if the train that was there first is never seen to leave, since it may
  have ended its run there. Nor is one if that train is unlisted and begins its journey there, since
  it has no booked time to wait from.
- A wait is a delay only as far as it makes the train later. Time that an early train spends
  getting back to its booked time is blamed on nobody.
- At a booked stop, a train could have left at its booked time, or its row's `seconds` after coming
  in, whichever is later. If that's sooner than keeping its lateness would have it leave, whatever
  held it counts from then. The rest of the section's net change is the train's own.
- If that rest is a gain, the journey prints it before the waits. The journey's closing line adds up
  each section's net change, and so doesn't count that gain and those waits apart.
- A train that leaves within 3 minutes of its way being clear, or of its time if that's later, was
  waiting for the other all along. If it stands longer, the other answers only for its time in the
  section ahead. Unexplained occupancy answers only for its own time, and takes no more than that
  out of a wait for a train.
- A train that takes a new name in the section ahead is blamed under that name.
- A late incoming train hands on the time from the next departure's booked time until it arrives.
  The time to turn around, like the time to restart after any wait, is the departing train's own.
- A trace stops at an unlisted train, or at one that was less late than `--late`. After ten links,
  it refers to an earlier trace where it can.
- One trace gives a train's reaching of one point only once, though it lists each part of a wait.

**Shares of lateness (`--causes`)**
- A named train's lateness is always divided into shares, one for each original cause. On time or
  early, it has none. Its changes are taken in the order that its journey prints them.
- Leaving late, losing time in a section and a wait for an unlisted train are each a new cause.
- A gain comes off the smallest shares first. Using up early running changes none.
- Time held by unexplained occupancy goes to that occupation, one cause however many trains it held.
- A wait for a named train goes first to that train's causes, as they stood when it left the section
  that was needed, or ended its journey there. The rest goes to the waiting train's own, as they
  stood before this wait. From each train, the largest shares are copied first, none for more than
  its size, and nothing if it was then less late than `--late`. What's still left is a new cause.
- A wait that a fault divides is one wait. Its parts are added together, and taken where the first
  is printed, so before the fault. The journey still prints each part.
- "Coming in as" a train counts as a wait for it, whether it's named or unlisted.
- A cause's time is when its train left that section, or when the occupation began. Causes with the
  same wording and time are one. Of equal shares or totals, the earlier cause counts as larger, and
  then the wording that's first in character order.

**The ranking (`--causes`)**
- Only the shares on arrival of the arrivals that the report traces are counted, and a cause with
  none there is left out. A named journey that didn't reach its destination is unfinished, and still
  hands on its causes.
- Knock-on is the part that fell on journeys which the cause didn't itself delay directly. If it did
  delay one directly, none of that journey's share in it is knock-on, however it came.
- A train's row covers its name on all days, and has only its leaving late and losing time. Other
  causes go in `(unexplained)`, `(unlisted)` for waits for unlisted trains, and `(other waits)`.
- A cause's place is as a trace gives it: its row's place in the layout, or else that row's main
  section. That holds for an occupation too, even of the side track.
- Both tables go by largest total, and then by character order. The causes go by largest total, each
  with its shares in order of arrival. An empty part says "none".

**Whole minutes (`--minutes`)**
- It's a wrong option without `--causes`.
- Each length of time in the ranking is in minutes, such as `110m`. Times of day keep their seconds.
- The same rows, causes and arrivals are listed as without it, in the same order, even at `0m`.
  What's late, the shares and the order all go by the exact seconds.
- Figures go to the nearest minute, with half a minute going up, as long as they then meet rule 9
  and each cause is the sum of its shares. The first line always does.
- Otherwise some are rounded the other way, so each is still less than a minute from the exact time.
  Under CAUSES, those nearest to half a minute go first. In a table, the rows that this brings
  closer to the sum of their causes go first, and then those nearest to half a minute.
- A row is rounded from its own exact total, so it can differ from the sum of its rounded causes.
- Knock-on goes to the nearest minute, but is never shown as more than its row's total.
