# Who Waited for Which Train

On a mostly single-track railway, the signals record only that a section became occupied or clear.
This command is for an analyst who wants to know why the trains were late. It follows each train
through those records, names it from the timetable, finds where it waited for another, and traces
each late arrival back through those waits.

## Running it
Build the program, and give it a layout, a timetable and the records:

    stet build
    tmp/main example/layout.csv example/timetable.csv example/records.csv

It prints every journey section by section. Then it lists the meetings, the late arrivals, the
departures that it didn't see, the unexplained occupancy and the missing records. These two pieces
are from [the example's report](example/report.txt):

    MEETINGS
    2027-01-08 07:20:30  Carr   202 waited 7m42s on the side track C2 for 101 to cross
    2027-01-08 07:26:00  Bruck  103 waited 1m12s on the side track B2 for 202 to cross

    103 reached Dale 1m40s late, at 2027-01-08 07:36:40
      +1m12s  at Bruck, waiting for 202
        +28s  lost on the way, on balance
      202 reached Bruck 8m late, at 2027-01-08 07:26:00
        +7m42s  at Carr, waiting for 101
          +18s  lost on the way, on balance
      101 reached Carr 8m30s late, at 2027-01-08 07:20:30
         +9m  at Aby, leaving late
        -30s  gained on the way, on balance

The second is a *trace*. It says that 103 waited for 202, which had waited for 101, which left late.

| Option | Default | Meaning |
|-|-|-|
| `--late TIME` | `1m` | how late an arrival has to be for it to be traced |
| `--max-delay TIME` | `2h` | how late a train can leave its origin and still be named |
| `--causes` | | rank the original causes of lateness, in place of the report |
| `--minutes` | | only with `--causes`, give each length of time in whole minutes |

The exit code is 0 after a report, 1 for a mistake in a file, 2 for a wrong option or an unreadable
file, and 3 if the report can't be written. A year of 1.4 million records takes about 3 seconds and
430 MB, and `--minutes` can add 4 seconds.

## The three files
Each is CSV with a header. Times look like `2027-01-08 07:05` or `2027-01-08T07:05:30`. They're all
on one clock, so give them in UTC if the clocks change.

**The layout** lists the line's *blocks*, from one end to the other. A block has one section, or two
side by side.

| Column | Holds |
|-|-|
| `main` | the section's name |
| `side` | the section beside it, at a loop or on double track, or blank |
| `place` | a name for the timetable to use, or blank. Each end of the line needs one |
| `seconds` | how long a train takes from entering this block to entering the next, without stopping |
| `crossover` (optional) | `yes` if trains can change tracks between this two-track block and the one above |

**The timetable** has `train`, `from`, `to` and `departs`, and may have `arrives`. A train is due
when the layout's running times say, and an arrival scales those to fit. For a *booked stop*, give
the train a row to that place, and another onward from it within 12 hours. A train departs when it
enters the first section beyond its origin, and arrives when it enters its destination.

**The records** have `time`, `section` and `state`, which is `occupied` or `clear`. They may be in
any order. One spell of a section being occupied is an *occupation*, and one of only a few seconds
is a *flicker*.

## Which delays cost the most
With `--causes`, the lateness of each traced arrival is divided among its original causes, such as
leaving late or a faulty section. A wait for a late train goes to that train's causes. They're
ranked by train, by place and one by one. [The example's ranking](example/causes.txt) begins like
this:

    3 of 3 arrivals late, by 17m40s in all. Not counted: 0 unfinished, 1 not seen.

    BY TRAIN
    train  causes   total  knock-on
    101         1  17m12s     8m52s
    103         1     28s        0s

*Knock-on* is the part that fell on journeys which the cause didn't itself delay directly. With
`--minutes`, [the same lines](example/minutes.txt) are rounded so that they still add up.

## Limits that could mislead you **A train can get the wrong name, and so the wrong lateness.**
Trains with the same origin and destination are taken to leave in the timetable's order, so two that
left out of order get each other's names.
- A cancellation and an extra train can shift the names between them, even when they're over
  `--max-delay` apart. So can a lost record and an extra. If the 07:00 is canceled and an extra
  leaves at 08:30, the punctual 08:00 reads as the 07:00. It helps to remove canceled rows, or to
  lower `--max-delay`.
- A train that's over 5 minutes early, or is on the line when the records begin or end, can take
  another's name.
- A train that goes on under a new name looks like a through train, so either can be taken for the
  other. An unlisted train that runs in and goes on as a departure never gets that name.
- Where trains share a name, the wrong rows can be joined at a booked stop, so give them their own.

**Lateness can go uncounted.**
- A late arrival at a booked stop isn't itself traced or counted.
- A fault can lose a late train, which then drops out of the ranking. If the fault is that a
  section's first record was lost, nothing reports it.

**Blame can go to the wrong train.**
- A train that stands over 3 minutes after its way clears has much of its wait counted as its own.
- Only what's in the next section counts as holding a train. A wait for one that's farther on, as in
  a long loop or behind a train going the same way, is counted as its own.
- A meeting gives only the wait of the train that was there first.
- The sharing in `--causes` is a convention. It doesn't tell what would have happened without a
  cause. With `--minutes`, many figures aren't the nearest minute, though none is out by a minute or
  more.

**A train can be followed wrongly** where the records allow two readings. That happens on about one
crowded simulated day in five, mostly where a train joins or leaves the line beside another.

## What's proved, and what's only tested
The proofs begin once the files are read, the records are paired and the booked stops are joined,
and they end before anything is worded. They show that what's found obeys these rules, and not that
it's complete or is what really happened.
- **Moves.** Each move goes to the next block, and changes tracks only over points. A train gets
  past another only after they were on the two tracks of one block. That covers a train until
  something else enters the last section that it was seen in. The two trains of a meeting used the
  two tracks of one block.
- **Occupancy.** Each occupation is in a journey or is unexplained, and no two trains share one. One
  that no train could have moved into is unexplained, unless it's at an end of the line, is from
  before the records or begins a booked run. No train is made of flickers alone. Here a train means
  its whole path, through any turns and new names.
- **Names.** Each timetable row belongs to exactly one named journey or departure not seen. A named
  journey leaves its booked origin in the booked direction, from 5 minutes early to `--max-delay`
  late. Those with the same origin and destination leave in the timetable's order, apart from ties.
- **Delays.** A train's gains and losses add up to its change in lateness, to the second. Others are
  blamed for no more than it lost in a section, or at a booked stop, than it stood after it could
  have left. Only its own incoming journey or something that had been in the section ahead is
  blamed, and for no longer than from when the train was due until that was out of the way.
- **Traces.** In a trace, each train but the first had delayed one that's listed above it, and is
  followed as far as the place where it did. No train's reaching of one point is given twice.
- **Causes.** In exact seconds, each counted arrival's shares add up to its lateness, each cause is
  the sum of its shares, and all four parts of the ranking have the same total. A train has a share
  in a cause only if it lost time to it, or waited for a train that had come by it. `--minutes`
  keeps the same lines in the same order.

Some rules are **checked on every run**, which stops if one fails. Each chosen move is a possible
one, no train splits or merges, and a booked run goes the way of its first row. The proofs of moves
and names rest on those. The run also checks that a train's shares are worked out before they're
handed on, and that the figures in `--minutes` add up.

Everything else is **only tested**. That includes reading the files, finding the points and the due
times, the limits of time on a move, cutting paths into journeys, and choosing the right moves and
names. It also includes finding the meetings and waits and when they happened, the size and wording
of each share, the knock-on, the closeness of the rounding and the printing. The report is compared
with what really happened on a simulated railway. The booked stops, the names and the ranking are
compared with slow models, and the rules are tried on days with flickers and lost records.

## Working on it
[NOTES.md](NOTES.md) has the exact rules, and [AGENTS.md](AGENTS.md) says where the code and tests
are. To check a change, run `stet prove --thorough` and then `stet test --thorough --scripts`.
