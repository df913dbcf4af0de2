// How the command joins rows at booked stops, takes up runs there and counts waits there.
import server/scenarios { CommandResult, run_command }
import ../fixtures { long_line, short_line, to_carr }
import ../main { departures, files, on_line, printed }

test "another train of the same name doesn't break a booked stop" with scenarios {
  trains: List<Text> = [
    "A1 06:55-07:10, T1 07:10-07:13, T2 07:13-07:16, B1 07:16-07:17, T3 07:17-07:22",
    "C1 07:22-07:23, T4 07:23-07:27, D1 07:27-",
    "D2 06:55-07:05, T4 07:05-07:09, C2 07:09-07:12",
  ]
  on_line(long_line, trains, "R1 Aby Bruck 07:00, R1 Bruck Dale 07:07, R1 Dale Carr 07:05", () => {
    expect run_command("{files} --causes").stdout
      .starts_with("1 of 2 arrivals late, by 10m in all. Not counted: 0 unfinished, 0 not seen.\n")
    expect printed("CAUSES", "--causes") == """
      10m from R1 at Aby, leaving late, at 1970-01-01 07:10:00
        10m  R1 reached Dale 10m late, at 1970-01-01 07:27:00
      """
  })
}

test "trains of one name that follow each other each keep their booked stop" with scenarios {
  trains: List<Text> = [
    "A1 06:59-07:00, T1 07:00-07:03, T2 07:03-07:06, B1 07:06-07:07, T3 07:07-07:12",
    "C1 07:12-07:13, T4 07:13-07:17, D1 07:17-07:19",
    "A1 07:09-07:10, T1 07:10-07:13, T2 07:13-07:16, B1 07:16-07:17, T3 07:17-07:22",
    "C1 07:22-07:23, T4 07:23-07:27, D1 07:27-07:29",
    "A1 07:55-08:00, T1 08:00-08:03, T2 08:03-08:06, B1 08:06-08:15, T2 08:15-08:18",
    "T1 08:18-08:21, A1 08:21-08:25",
  ]
  rows = "R1 Aby Carr 07:00, R1 Aby Carr 07:10, R1 Carr Dale 07:13, R1 Carr Dale 07:23, "
    + "R1 Aby Bruck 08:00, R1 Bruck Aby 08:15, R1 Bruck Dale 09:00"
  on_line(long_line, trains, rows, () => {
    expect printed("JOURNEYS").split_text("\n\n").map(journey => journey.cut_text(", 1970").0)
      == ["R1, Aby to Dale", "R1, Aby to Dale", "R1, Aby to Bruck", "R1, Bruck to Aby"]
    expect departures()
      == "R1 on time, R1 on time, R1 on time, R1 on time; "
        + "not seen: 1970-01-01 09:00:00  R1  Bruck to Dale"
    expect printed("LATE ARRIVALS") == "none" and printed("UNEXPLAINED OCCUPANCY") == "none"
  })
}

// The 07:02 is due at Carr at 07:08, and the 07:00 at 07:12.
test "the last row that's due at a stop is the last to arrive, not the last to depart"
    with scenarios {
  rows = "R1 Aby Carr 07:00, R1 Bruck Carr 07:02, R1 Carr Dale 07:08, R1 Carr Dale 07:13"
  on_line(long_line, [], rows, () => {
    expect printed("DEPARTURES NOT SEEN") == """
      1970-01-01 07:00:00  R1  Aby to Dale
      1970-01-01 07:02:00  R1  Bruck to Dale
      """
  })
}

test "a row that leaves a stop before its train is due there is refused" with scenarios {
  on_line(short_line, [to_carr(0)], "101 Aby Bruck 07:00, 101 Bruck Carr 07:02", () => {
    expect run_command(files) == CommandResult {
      exit_code: 1,
      stderr: "whowaited: timetable, line 3: "
        + "101 departs before it's due to arrive there, at 1970-01-01 07:03:00\n",
    }
  })
}

const stopping_101 = "101 Aby Bruck 07:00, 101 Bruck Carr 07:05"

test "a train that starts at a booked stop is named and traced from there" with scenarios {
  trains: List<Text> = [
    "B2 07:02-07:08:40, T2 07:08:30-07:11:40, C2 07:11:30-07:13:30",
    "C1 07:04-07:05:10, T2 07:05-07:08:10, B1 07:08-07:09:10, T1 07:09-07:12:10, A1 07:12-07:14",
  ]
  on_line(short_line, trains, "{stopping_101}, 202 Carr Aby 07:05", () => {
    expect printed("JOURNEYS").split_text("\n\n").last() == """
      101, Bruck to Carr, 1970-01-01
        section  place         in        out         late  change
        B2       Bruck (side)            07:08:30  +3m30s  +3m10s waiting for 202, +20s leaving late
        T2                     07:08:30  07:11:30  +3m30s
        C2       Carr (side)   07:11:30
        Left 3m30s late, lost 0s, gained 0s, arrived 3m30s late.
      """
    expect printed("MEETINGS")
      == "1970-01-01 07:08:00  Bruck  101 waited 3m10s on the side track B2 for 202 to cross"
    expect printed("LATE ARRIVALS") == """
      101 reached Carr 3m30s late, at 1970-01-01 07:11:30
        +3m10s  at Bruck, waiting for 202
          +20s  at Bruck, leaving late
        202 reached Bruck on time, at 1970-01-01 07:08:00
      """
    expect printed("DEPARTURES NOT SEEN") == "1970-01-01 07:00:00  101  Aby to Bruck"
    expect printed("UNEXPLAINED OCCUPANCY")
      == "1970-01-01 07:02:00  B2  occupied until 1970-01-01 07:08:40"
  })
}

test "a train that's turned short at a booked stop takes up the run back from there"
    with scenarios {
  spells = "A1 07:23-07:24:10, T1 07:24-07:27:10, B1 07:27-07:31:10, T1 07:31-07:34:10, "
    + "A1 07:34-07:36"
  on_line(short_line, [spells], "{stopping_101}, 102 Carr Bruck 07:20, 102 Bruck Aby 07:25", () => {
    expect departures()
      == "101 24m late, 102 6m late; not seen: 1970-01-01 07:20:00  102  Carr to Bruck"
    expect printed("LATE ARRIVALS") == """
      102 reached Aby 6m late, at 1970-01-01 07:34:00
        +2m  at Bruck, coming in as 101
        +4m  at Bruck, leaving late
        101 reached Bruck 24m late, at 1970-01-01 07:27:00
          +24m  at Aby, leaving late
      """
    expect printed("UNEXPLAINED OCCUPANCY") == "none"
  })
}

test "a departure that begins at a place comes before a run that only stops there" with scenarios {
  spells = "B1 06:58-07:05:10, T2 07:05-07:08:10, C1 07:08-07:10"
  on_line(short_line, [spells], "{stopping_101}, 105 Bruck Carr 07:00", () => {
    expect departures() == "105 5m late; not seen: 1970-01-01 07:00:00  101  Aby to Carr"
    expect printed("UNEXPLAINED OCCUPANCY") == "none"
  })
}

test "a train that starts at a booked stop is named in the timetable's order" with scenarios {
  trains: List<Text> = [
    "B1 -07:10:10, T2 07:10-07:13:10, C1 07:13-07:15",
    "B2 07:18-07:20:10, T2 07:20-07:23:10, C2 07:23-07:25",
  ]
  on_line(short_line, trains, "{stopping_101}, 105 Bruck Carr 07:10", () => {
    expect departures()
      == "101 5m late, 105 10m late; not seen: 1970-01-01 07:00:00  101  Aby to Bruck"
    expect printed("UNEXPLAINED OCCUPANCY") == "none"
  })
}

test "of two that turn back short, a departure that begins there keeps its name" with scenarios {
  trains: List<Text> = [
    "B1 07:24-07:25:40, T2 07:25:30-07:27:10, B1 07:27-07:28",
    "B2 07:29-07:30:10, T2 07:30-07:32:10, B2 07:32-07:34",
  ]
  rows = "101 Aby Bruck 07:00, 101 Bruck Carr 07:30, 301 Bruck Carr 07:29"
  on_line(short_line, trains, rows, () => {
    expect departures()
      == "unlisted #1, unlisted #2, 301 1m late, unlisted #3; "
        + "not seen: 1970-01-01 07:00:00  101  Aby to Carr"
    expect printed("UNEXPLAINED OCCUPANCY")
      == "1970-01-01 07:24:00  B1  occupied until 1970-01-01 07:25:40"
  })
}

// 101 leaves Aby 10m late and reaches Bruck at 07:16, where 202 holds it until 07:30:10.
fn held_at_a_booked_stop(departs: Str, scene: fn()) {
  trains: List<Text> = [
    "A1 06:55-07:10, T1 07:10-07:13, T2 07:13-07:16, B2 07:16-07:30:20, T3 07:30:20-07:35:20",
    "C1 07:35:20-07:36:20, T4 07:36:20-07:40:20, D1 07:40:20-",
    "D2 06:55-07:20:10, T4 07:20-07:24:10, C1 07:24-07:25:10, T3 07:25-07:30:10",
    "B1 07:30-07:31:10, T2 07:31-07:34:10, T1 07:34-07:37:10, A2 07:37-",
  ]
  on_line(
    long_line,
    trains,
    "101 Aby Bruck 07:00, 101 Bruck Dale {departs}, 202 Dale Aby 07:00",
    scene,
  )
}

test "a late train that's in time for its booked stop waits from its booked time" with scenarios {
  held_at_a_booked_stop("07:21", () => {
    expect printed("JOURNEYS").split_text("\n\n").first() == """
      101, Aby to Dale, 1970-01-01
        section  place         in        out         late  change
        A1       Aby                     07:10:00    +10m  +10m leaving late
        T1                     07:10:00  07:13:00    +10m
        T2                     07:13:00  07:16:00    +10m
        B2       Bruck (side)  07:16:00  07:30:20  +9m20s  -9m50s gained, +9m10s waiting for 202
        T3                     07:30:20  07:35:20  +9m20s
        C1       Carr          07:35:20  07:36:20  +9m20s
        T4                     07:36:20  07:40:20  +9m20s
        D1       Dale          07:40:20
        Left 10m late, lost 0s, gained 40s, arrived 9m20s late.
      """
    expect printed("MEETINGS")
      == "1970-01-01 07:30:00  Bruck  101 waited 13m10s on the side track B2 for 202 to cross"
    expect printed("LATE ARRIVALS").split_text("\n\n").last() == """
      101 reached Dale 9m20s late, at 1970-01-01 07:40:20
          +10m  at Aby, leaving late
        +9m10s  at Bruck, waiting for 202
        -9m50s  gained on the way, on balance
        202 reached Bruck 20m late, at 1970-01-01 07:30:00
          +20m  at Dale, leaving late
      """
    expect printed("CAUSES", "--causes") == """
      29m10s from 202 at Dale, leaving late, at 1970-01-01 07:20:00
          20m  202 reached Aby 20m late, at 1970-01-01 07:37:00
        9m10s  101 reached Dale 9m20s late, at 1970-01-01 07:40:20

      10s from 101 at Aby, leaving late, at 1970-01-01 07:10:00
        10s  101 reached Dale 9m20s late, at 1970-01-01 07:40:20
      """
  })
}

test "one that's too late for that waits from when it could have run through" with scenarios {
  held_at_a_booked_stop("07:10", () => {
    expect printed("CAUSES", "--causes") == """
      33m10s from 202 at Dale, leaving late, at 1970-01-01 07:20:00
           20m  202 reached Aby 20m late, at 1970-01-01 07:37:00
        13m10s  101 reached Dale 20m20s late, at 1970-01-01 07:40:20

      7m10s from 101 at Aby, leaving late, at 1970-01-01 07:10:00
        7m10s  101 reached Dale 20m20s late, at 1970-01-01 07:40:20
      """
  })
}
