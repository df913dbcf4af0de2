# Who Waited for Which Train

On a mostly single-track railway, the signals record only that a section became occupied or clear.
This command follows each train through those records, names it from the timetable, finds where it
waited for another, and traces each late arrival back through those meetings.

    stet build
    tmp/main example/layout.csv example/timetable.csv example/records.csv

It prints every journey section by section, then the meetings, the late arrivals, the departures
that it didn't see, the unexplained occupancy and the missing records. The whole of that report is
in [example/report.txt](example/report.txt), and this is part of it:

    MEETINGS
    2027-01-08 07:20:30  Carr   202 waited 7m42s on the side track C2 for 101 to cross
    2027-01-08 07:26:00  Bruck  103 waited 1m12s on the side track B2 for 202 to cross

    103 reached Dale 1m40s late, at 2027-01-08 07:36:40
      +1m12s  at Bruck, waiting for 202
        +28s  lost on the way, on balance
      202 reached Bruck 8m late, at 2027-01-08 07:26:00
        +7m42s  at Carr, waiting for 101
          +18s  lost on the way, on balance
      101 reached Carr 8m30s late, at 2027-01-08 07:20:30
         +9m  at Aby, leaving late
        -30s  gained on the way, on balance

| Option | Default | Meaning |
|-|-|-|
| `--late TIME` | `1m` | how late an arrival has to be for it to be traced |
| `--max-delay TIME` | `2h` | how late a train can leave its origin and still be named |

It exits with 0 after a report, 1 for a mistake in a file, 2 for a wrong option or a file that
can't be read, and 3 if the report can't be written. A year of 1.4 million records takes about
3 seconds and 420 MB.

## The three files
Each is CSV with a header, and its rows' times look like `2027-01-08 07:05` or
`2027-01-08T07:05:30`. They're all on one clock, so give them in UTC if the clocks change.

**The layout** has a row for each stretch of the line, in order from one end to the other.

| Column | Holds |
|-|-|
| `main` | the section's name |
| `side` | the section beside it, at a loop or on double track, or blank |
| `place` | a name for the timetable to use, or blank. The first and last rows need one |
| `seconds` | how long a train takes from entering this row to entering the next, without stopping |
| `crossover` (optional) | `yes` if trains can change tracks between this two-track row and the one above |

**The timetable** has `train`, `from`, `to` and `departs`, and may have `arrives`. Without an
arrival, a train is due when the layout's running times say. With one, they're scaled to fit. For a
booked stop, give the train a row to that place and another row onward from it.

**The records** have `time`, `section` and `state`, which is `occupied` or `clear`.

A train departs when its front enters the first section beyond its origin, and arrives when its
front enters its destination. [NOTES.md](NOTES.md) has the rules for naming and for blame.

## Which train is which
The records can't settle that. Trains with different destinations are told apart by where they go.
Those with the same origin and destination are taken to leave in the timetable's order, so two that
really left out of order get each other's names.

It also means that **a cancellation and an extra train within `--max-delay` of it read as late
trains.** If the 07:00 is canceled, the 08:00 is on time and an extra leaves at 08:30, the report has
the 07:00 an hour late and the 08:00 half an hour late. To avoid that, lower `--max-delay`, or remove
the canceled row from the timetable.

## What's proved, and what isn't
**Proved**
- A timetabled train's lateness at each section is the time that it left less the time that it was
  due to, and its gains and losses add up to that, to the second. The time lost less the time
  gained is the change in its lateness from its departure to its last section.
- In each section, the delays put down to others come to no more than the train lost there. Each
  is no longer than a hold by that cause lasted after the train was due. Finding each section's holds
  is only tested.
- A move that the program counts as possible goes to the next stretch, changes tracks only over
  points, and can't exchange two trains' sections, as passing on one track would. Working out
  where the points are, and which occupation of a section came next, is only tested.
- The step that orders the names for an origin and destination gives them out in the timetable's
  order. It leaves no train without a name, unless that train turned back short. If all the trains
  were within the limits on leaving early and late, they still are. Choosing its trains and names,
  using each name once, keeping a leftover name that fits, and putting the names in the report are
  only tested.

**Checked on every run:** each move that's chosen for a train is such a possible one, and no train
splits or merges.

**Only tested:** everything else, including reading the files, the due times, the rest of the
naming, the meetings, the traces and the printing. The choice of moves is a search, and isn't sure
to find the best. It's tested against a simulated railway that knows where its trains went. On
simulated days with records lost at random, the tests also check that no occupancy is dropped and
that the printed figures add up. The names are compared with a slow model, on random hours of close,
late running.
