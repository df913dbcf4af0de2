# Who Waited for Which Train

On a mostly single-track railway, the signals record only that a section became occupied or clear.
This command follows each train through those records, names it from the timetable, finds where it
waited for another, and traces each late arrival back through those meetings.

    stet build
    tmp/main example/layout.csv example/timetable.csv example/records.csv

It prints every journey section by section, then the meetings, the late arrivals, the departures
that it didn't see, the unexplained occupancy and the missing records. The whole of that report is
in [example/report.txt](example/report.txt), and this is part of it:

    MEETINGS
    2027-01-08 07:20:30  Carr   202 waited 7m42s on the side track C2 for 101 to cross
    2027-01-08 07:26:00  Bruck  103 waited 1m12s on the side track B2 for 202 to cross

    103 reached Dale 1m40s late, at 2027-01-08 07:36:40
      +1m12s  at Bruck, waiting for 202
        +28s  lost on the way, on balance
      202 reached Bruck 8m late, at 2027-01-08 07:26:00
        +7m42s  at Carr, waiting for 101
          +18s  lost on the way, on balance
      101 reached Carr 8m30s late, at 2027-01-08 07:20:30
         +9m  at Aby, leaving late
        -30s  gained on the way, on balance

If the records end with a named train still in a loop, short of its destination, its meetings there
are listed with no wait, as in "101 on the side track B2 crossed 202, and is still there when the
records end".

A late train can make up time at a booked stop. It could have left at its booked time, or its layout
row's `seconds` after coming in, whichever is later. If that's sooner than keeping its lateness
would have it leave, whatever held it counts from then, as in
"-9m50s gained, +9m10s waiting for 202".

| Option | Default | Meaning |
|-|-|-|
| `--late TIME` | `1m` | how late an arrival has to be for it to be traced |
| `--max-delay TIME` | `2h` | how late a train can leave its origin and still be named |
| `--causes` | | rank the original causes of lateness, in place of the report |
| `--minutes` | | with `--causes`, give each length of time in whole minutes |

It exits with 0 after a report, 1 for a mistake in a file, 2 for a wrong option or a file that
can't be read, and 3 if the report can't be written. A year of 1.4 million records takes about
3 seconds and 420 MB, and about the same with `--causes`. `--minutes` can add 4 seconds, if the
ranking has a million figures.

## Which delays cost the most
With `--causes`, each late arrival's lateness is divided among its original causes, and those are
added up and ranked. For the example, it prints:

    3 of 3 arrivals late, by 17m40s in all. Not counted: 0 unfinished, 1 not seen.

    BY TRAIN
    train  causes   total  knock-on
    101         1  17m12s     8m52s
    103         1     28s        0s

    BY PLACE
    place  causes   total  knock-on
    Aby         1  17m12s     8m52s
    Bruck       1     28s        0s

    CAUSES
    17m12s from 101 at Aby, leaving late, at 2027-01-08 07:09:00
      8m20s  101 reached Dale 8m20s late, at 2027-01-08 07:25:20
      7m40s  202 reached Aby 7m40s late, at 2027-01-08 07:32:40
      1m12s  103 reached Dale 1m40s late, at 2027-01-08 07:36:40

    28s from 103 at Bruck, losing time, at 2027-01-08 07:26:40
      28s  103 reached Dale 1m40s late, at 2027-01-08 07:36:40

Leaving late, losing time in a section, an unexplained occupation and a wait for an unlisted train
are each a cause. A wait for a named train goes to that train's causes, then to the waiting train's
own, since it had lost its path, and what's left is a new cause. A wait that a fault divides is one
wait. A gain comes off the smallest shares first, and at a booked stop it comes before the waits.
[NOTES.md](NOTES.md) has the exact rules.

Only the arrivals that the report traces are counted. *Knock-on* is the part that fell on journeys
which the cause didn't itself delay directly. A train's row has only its leaving late and losing
time, and other causes go in the rows `(unexplained)`, `(unlisted)` and `(other waits)`.

**This sharing is a convention. It doesn't tell what would have happened without a cause.** Had 101
left on time, the trains might have met elsewhere, and lost more time or less.

### In whole minutes
With `--minutes`, the same lines are listed in the same order, and each length of time goes to the
nearest minute, with half a minute going up. So `1h49m34s` is `110m`.

**Where the figures then wouldn't add up, some are rounded the other way.** An arrival's shares
always add up to its lateness, and all four parts give the same total. The first line is always the
nearest minute, and no figure is out by a minute or more. In the
[example](example/minutes.txt), 17m40s is `18m` and 17m12s is `17m`, so the other 28s is `1m`:

    3 of 3 arrivals late, by 18m in all. Not counted: 0 unfinished, 1 not seen.

    BY TRAIN
    train  causes  total  knock-on
    101         1    17m        9m
    103         1     1m        0m

A row is rounded from its own exact total, so it can differ from the sum of its rounded causes.

## The three files
Each is CSV with a header, and its rows' times look like `2027-01-08 07:05` or
`2027-01-08T07:05:30`. They're all on one clock, so give them in UTC if the clocks change.

**The layout** has a row for each stretch of the line, in order from one end to the other.

| Column | Holds |
|-|-|
| `main` | the section's name |
| `side` | the section beside it, at a loop or on double track, or blank |
| `place` | a name for the timetable to use, or blank. The first and last rows need one |
| `seconds` | how long a train takes from entering this row to entering the next, without stopping |
| `crossover` (optional) | `yes` if trains can change tracks between this two-track row and the one above |

**The timetable** has `train`, `from`, `to` and `departs`, and may have `arrives`. Without an
arrival, a train is due when the layout's running times say. With one, they're scaled to fit. For a
booked stop, give the train a row to that place and another row onward from it within 12 hours.
Two rows with the same `train`, `from` and `departs` are a mistake, whatever else they hold.

Several trains may have one name at once, as when they go by their line's. The rows are taken in
order of departure, and each continues the last row of its name that's due at that place by then,
going the same way, within 12 hours. It doesn't if that row is already continued, or if another run
of that name has begun there since it was due, in either direction. A row that would continue the
one just before it of its name, but leaves before that's due, is a mistake, unless either of the two
is joined to another row at that place.

**A timetable can't always say which train goes on.** If two of one name are due at a place before
either leaves, the second is taken to go on with the first departure. The first is taken to end
there, and the next departure to begin there. A train that really ends at a place is also joined to
the next of its name that begins there, going the same way. Give such trains different names.

**The records** have `time`, `section` and `state`, which is `occupied` or `clear`.

A train departs when its front enters the first section beyond its origin, and arrives when its
front enters its destination. [NOTES.md](NOTES.md) has the rules for naming and for blame.

## Which train is which
The records can't settle that. Trains with different destinations are told apart by where they go.
Those with the same origin and destination are taken to leave in the timetable's order, so two that
really left out of order get each other's names.

It also means that **a cancellation and an extra train within `--max-delay` of it read as late
trains.** If the 07:00 is canceled, the 08:00 is on time and an extra leaves at 08:30, the report has
the 07:00 an hour late and the 08:00 half an hour late. To avoid that, lower `--max-delay`, or remove
the canceled row from the timetable.

**A train that goes on under a new name** looks just like a through train, so one rule decides. If
it leaves punctually for a departure to some place, and goes on punctually for one that begins
there, it counts as ending there, unless it also left punctually for one to where it finally stops.
Punctual means from 1 minute early to 3 minutes late. The rule can be wrong either way:
- A train that's over 3 minutes late or 1 minute early at either place can still take the name of a
  canceled through train that was due up to `--max-delay` before it.
- A late through train that happens to keep the times of two canceled departures gets their names.

**A train that runs only the later part of its booking** is named from the booked stop where it
starts, as in "101, Bruck to Carr", and only "101 Aby to Bruck" is listed as not seen. The
departures that begin at that place choose their trains first.

## What's proved, and what isn't
The numbers are those of the rules in [NOTES.md](NOTES.md). A *stretch* is a row of the layout, and
an *occupation* is one spell of a section being occupied. Three limits apply to all of the proofs:
- They begin once the files are read, the records are paired into occupations and the timetable's
  rows are joined at booked stops. They end before the report is worded.
- They show that what's found obeys the rules, and not that it's complete or is what really happened.
  That the right moves, names, meetings, waits and late arrivals are found is only tested.
- In rules 2, 3 and 11, a train means its whole path, through any turns and new names.
  That each journey is cut from just one path is only tested.

**Proved about movements**
- (1) Each move in a journey goes to the next stretch, and changes tracks only over points. Working
  out from the layout where the points are is only tested.
- (2) If one train gets past another, by crossing or by overtaking, then at some moment they were on
  the two tracks of one stretch. That covers a train from when it appears until something else
  enters the last section that it was seen in.
- (3) Each occupation is in a journey or is unexplained, and no two trains share one.
- (3) An occupation that no train could have moved into is unexplained, unless it's at an end of the
  line, dates from before the records or starts a named journey that was booked to begin there. The
  limits of time on such a move, such as the 30 seconds between sections, are only tested.
- (11) Each train has an occupation that isn't a flicker. Flickers that join only one another are
  all unexplained.
- (8) The two trains of each meeting were on the two tracks of one stretch. That they were there at
  the same time, and got past each other, is only tested.

**Proved about names**
- (6) Each timetable row belongs to exactly one named journey, or to one departure not seen. That a
  run's rows are divided between those only where a train takes it up is only tested.
- (6) A named journey leaves its booked origin in the booked direction, no more than 5 minutes early
  or `--max-delay` late.
- (7) Journeys that are named for the same origin and destination leave in the timetable's order.
  The order of those that leave in the same second, or are due at the same time, is only tested.

**Proved about delays**
- (4) A named train's lateness at each section is the time that it left less the time that it was
  due to. Its gains and losses add up to its change in lateness, to the second.
- (5) In each section, the delays put down to others come to no more than the train lost there. At a
  booked stop, they may instead come to as long as it stood after it could have left, which is at
  its booked time or its row's `seconds` after coming in, whichever is later.
- (5) A delay is blamed only on something that had been in the section ahead, or on the train's own
  incoming journey. It's no longer than from when the train was due until that was out of the way,
  which is when it cleared the section, entered the next if that clear was lost, or came in.
- (5) The wait behind each delay ends exactly when its cause was out of the way. When it begins, and
  that its seconds are all blamed and none twice, is only tested.
- In a trace, each train after the first delayed one that's listed above it, and is followed as far
  as the place where it did. No train's reaching of one point is given twice.

**Proved about `--causes`**
- (9) A named train's shares add up to its lateness at the end of its journey, or to nothing if it's
  early.
- (9) In exact seconds, each counted arrival's shares under CAUSES add up to its lateness, and each
  cause is the sum of its shares. The first line, both tables and the causes have the same total.
  The size of each share, each row's own figures, the knock-on and the order are only tested.
- (10) A train has a share in a cause only if it lost time to it directly, or waited for a train that
  had already come by it in one of those ways. That the other train still carried it then, and that
  each share is listed under the right cause, wording and time, is only tested.
- Adding together the parts of a wait that a fault divides loses none of their time. That `--causes`
  then shares it out as one wait, in its first part's place, is only tested.
- `--minutes` keeps the same rows, causes and arrivals, in the same order. That each figure is within
  a minute of its exact time, and is the nearest if those add up, is only tested.

**Checked on every run,** which stops if one of these fails:
- Each chosen move is a possible one, and no train splits or merges. Rules 1 and 2 rest on this.
- A booked run goes the way that its first row does. The direction in rule 6 rests on this.
- With `--causes`, a train's shares are worked out in order, and before those of any train that
  waited for it.
- With `--minutes`, each arrival and each cause is the sum of its rounded shares, and the first line,
  both tables and the causes have the same total.

**Only tested:** everything else, including reading the files, pairing the records, the due times,
the choice of moves and of names, the waits at meetings and the printing.
- A simulated railway knows where its trains went. It has loops, double track, crossovers, booked
  stops, and trains that start, end and turn back in mid-line. On days when every train finishes and
  none move too close together to tell apart, each printed name, wait, blame and link of a trace is
  compared with what really happened. A wait to be overtaken comes up on only about one day in 12.
  Those days are also cut short at each meeting, to check the trains that are still there.
- (12) The joining of rows at booked stops, and the refusal of one that leaves too soon, are
  compared with a slow model, on random timetables whose trains share names. Taking out a row is
  checked to change no stop elsewhere.
- Trains that go on under a new name have fixed cases, and a check that new names change no meeting.
- The rules are also checked on crowded days, and with flickers and lost records, and so is that a
  flicker costs no train a move. The names are compared with a slow model, on random hours of close,
  late running, with runs that are taken up at booked stops and trains that take new names.
- All that `--causes` prints is compared with a slow model that follows each second of lateness, on
  simulated days with flickers and lost records. The model starts from the journeys' own changes.
  What `--minutes` prints on such days is compared with the exact ranking, figure by figure.
- **The choice of moves is a search, and the records can mislead it.** On about one crowded day in
  five, some train is followed wrongly, though by a reading that the records allow. That's mostly
  where a train joins or leaves the line just as another moves beside it.
