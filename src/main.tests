// These tests run the real main on a simulated machine.
import server/scenarios { CommandResult, run_command, start_command, write_file }
import ./fixtures { due_at, even_line, long_line, past_seven, short_line, to_carr }

const files = "layout timetable records"

// Writes the three files, and then runs the scene. fixtures.tests says how to give spells and rows.
fn on_line(layout: Str, spells: [Text], rows: Str, scene: fn()) {
  scenarios.run(main, autostart: false, () => {
    write_file("layout", layout)
    write_file("timetable", fixtures.timetable_text(rows))
    write_file("records", fixtures.records_text(spells.join(",")))
    scene()
  })
}

// Returns one part of the report, without its title.
fn printed(title: Str, options: Str = "") -> Text {
  result = run_command("{files} {options}")
  expect result.exit_code == 0 and result.stderr == ""
  (_, some(rest)) = result.stdout.cut_text("{title}\n") else panic("every part is printed")
  paragraphs = rest.split_text("\n\n").list()
  end = paragraphs.find_where(each => is_title(each.lines()[0])) else paragraphs.size
  paragraphs[..end].join("\n\n").trim_end()
}

fn is_title(line: Str) -> Bool { line.bytes.all(c => c is 'A'..='Z' | ' ') }

// Each journey's name and how late it left, and then the departures that weren't seen.
fn departures(options: Str = "") -> Text {
  seen = printed("JOURNEYS", options).split_text("\n\n").map(journey => {
    name = journey.cut(',').0
    journey.cut_text("Left ").1.map(rest => "{name} {rest.cut(',').0}") else "{name}"
  })

  "{seen.join(", ")}; not seen: {printed("DEPARTURES NOT SEEN", options)}"
}

// Expects all that --causes prints on the short line.
fn expect_causes(spells: [Text], rows: Str, expected: Str, options: Str = "") {
  on_line(short_line, spells, rows, () => {
    expect run_command("{files} --causes {options}")
      == CommandResult { exit_code: 0, stdout: "{expected}\n" }
  })
}

test "a journey shows each gain and loss, and they add up" with scenarios {
  on_line(even_line, [fixtures.crossing], "1 Aby Carr 30 660", () => {
    expect printed("JOURNEYS") == """
      1, Aby to Carr, 1970-01-01
        section  place         in        out         late  change
        A1       Aby                     00:01:00    +30s  +30s leaving late
        AB                     00:01:00  00:05:00    -10s  -40s gained
        B2       Bruck (side)  00:05:00  00:15:30  +9m10s  +10s using up early running, +8m55s waiting for unlisted #1, +15s lost
        BC                     00:15:30  00:19:30  +8m30s  -40s gained
        C1       Carr          00:19:30
        Left 30s late, lost 9m20s, gained 1m20s, arrived 8m30s late.

      unlisted #1, Carr to Aby, 1970-01-01
        section  place        in        out
        C2       Carr (side)            00:11:00
        BC                    00:11:00  00:15:00
        B1       Bruck        00:15:00  00:16:00
        AB                    00:16:00  00:20:00
        A2       Aby (side)   00:20:00
      """
  })
}

test "a journey that stops short says so" with scenarios {
  spells = "A1 0-75, AB 60-315, D2 100-215, CD 200-"
  on_line(even_line, [spells], "1 Aby Carr 60, 2 Dale Aby 200", () => {
    expect printed("JOURNEYS").contains("entered AB on time. Not followed any farther.")
    expect printed("JOURNEYS").ends_with("entered CD on time. Still there when the records end.")
  })
}

test "a meeting says who waited where, and for whom" with scenarios {
  on_line(even_line, [fixtures.crossing], "1 Aby Carr 60", () => {
    expect printed("MEETINGS")
      == "1970-01-01 00:15:00  Bruck  1 waited 9m15s on the side track B2 for unlisted #1 to cross"
  })
}

test "a late arrival is traced to the train that started it" with scenarios {
  on_line(even_line, [fixtures.crossing], "1 Aby Carr 60, 2 Carr Aby 360", () => {
    expect printed("LATE ARRIVALS") == """
      1 reached Carr 9m30s late, at 1970-01-01 00:19:30
        +9m15s  at Bruck, waiting for 2
          +15s  lost on the way, on balance
        2 reached Bruck 5m late, at 1970-01-01 00:15:00
          +5m  at Carr, leaving late

      2 reached Aby 5m late, at 1970-01-01 00:20:00
        +5m  at Carr, leaving late
      """
  })
}

test "--late says which arrivals are traced, and where a trace stops" with scenarios {
  on_line(even_line, [fixtures.crossing], "1 Aby Carr 60, 2 Carr Aby 360", () => {
    expect printed("LATE ARRIVALS", "--late 570s")
      .ends_with("on balance\n  2 reached Bruck 5m late, at 1970-01-01 00:15:00")
    expect printed("LATE ARRIVALS", "--late 571s") == "none"
  })
}

test "what doesn't fit is listed" with scenarios {
  on_line(even_line, ["BC 10-15, BC -30, D1 -5, C2 100-, C2 110-"], "1 Aby Carr 60", () => {
    expect printed("JOURNEYS") == "none"
    expect printed("DEPARTURES NOT SEEN") == "1970-01-01 00:01:00  1  Aby to Carr"
    expect printed("UNEXPLAINED OCCUPANCY") == """
      1970-01-01 00:00:05  D1  occupied from before the records until 1970-01-01 00:00:05
      1970-01-01 00:00:10  BC  occupied until 1970-01-01 00:00:15
      1970-01-01 00:01:40  C2  occupied until a clear that's missing
      1970-01-01 00:01:50  C2  occupied until the records end
      """
    expect printed("MISSING RECORDS") == """
      1970-01-01 00:00:30  BC  clear again on line 4, with no "occupied" between
      1970-01-01 00:01:50  C2  occupied again on line 7, with no "clear" between
      """
  })
}

test "--max-delay says how late a train can be and keep its name" with scenarios {
  on_line(even_line, ["A1 0-9015, AB 9000-"], "1 Aby Carr 0", () => {
    expect printed("JOURNEYS").starts_with("unlisted #1, Aby to AB, 1970-01-01\n")
    expect printed("JOURNEYS", "--max-delay 3h").starts_with("1, Aby to Carr, 1970-01-01\n")
  })
}

const unseen_101 = "not seen: 1970-01-01 07:00:00  101  Aby to Carr"

test "two late trains that leave in order are named in order" with scenarios {
  on_line(short_line, [to_carr(10), to_carr(20)], due_at([0, 10]), () => {
    expect departures() == "101 10m late, 103 10m late; not seen: none"
  })
}

test "three late trains that leave in order are named in order" with scenarios {
  on_line(short_line, [to_carr(14), to_carr(26), to_carr(39)], due_at([0, 12, 24]), () => {
    expect departures() == "101 14m late, 103 14m late, 105 15m late; not seen: none"
  })
}

test "a wait for a late train is traced to it, and not to the next one due" with scenarios {
  waiting = "C2 25080-25210, T2 25200-25390, B2 25380-26020, T1 26010-26200, A2 26190-26310"
  on_line(
    short_line,
    [waiting, to_carr(10), to_carr(20)],
    "{due_at([0, 10])}, 202 Carr Aby 25200",
    () => {
      expect departures() == "202 on time, 101 10m late, 103 10m late; not seen: none"
      expect printed("MEETINGS")
        == "1970-01-01 07:13:00  Bruck  202 waited 9m10s on the side track B2 for 101 to cross"
      expect printed("LATE ARRIVALS") == """
        202 reached Aby 9m30s late, at 1970-01-01 07:16:30
          +9m10s  at Bruck, waiting for 101
            +20s  lost on the way, on balance
          101 reached Bruck 10m late, at 1970-01-01 07:13:00
            +10m  at Aby, leaving late

        101 reached Carr 10m late, at 1970-01-01 07:17:00
          +10m  at Aby, leaving late

        103 reached Carr 10m late, at 1970-01-01 07:27:00
          +10m  at Aby, leaving late
        """
    },
  )
}

test "a train that's still running when the records end is named in order" with scenarios {
  on_line(short_line, [to_carr(8), "A1 26220-26290, T1 26280-"], due_at([0, 10]), () => {
    expect departures() == "101 8m late, 103 8m late; not seen: none"
  })
}

test "a cancellation and an extra train read as late trains only within --max-delay"
    with scenarios {
  on_line(short_line, [to_carr(60), to_carr(90)], due_at([0, 60]), () => {
    expect departures() == "101 1h00m late, 103 30m late; not seen: none"
    expect departures("--max-delay 1h") == "103 on time, unlisted #1; {unseen_101}"

    write_file("timetable", fixtures.timetable_text("103 Aby Carr {past_seven(60)}"))
    expect departures() == "103 on time, unlisted #1; not seen: none"
  })
}

test "an extra train long after a cancellation renames nothing" with scenarios {
  on_line(short_line, [to_carr(60), to_carr(150)], due_at([0, 60]), () => {
    expect departures() == "103 on time, unlisted #1; {unseen_101}"
  })
}

test "a train that turns back short doesn't take a name out of order" with scenarios {
  and_back = "A1 30540-30610, T1 30600-30790, B1 30780-31210, T1 31200-31390, A1 31380-31500"
  on_line(short_line, [to_carr(60), and_back], due_at([0, 60]), () => {
    expect departures() == "103 on time, unlisted #1, unlisted #2; {unseen_101}"
  })
}

const stopping_101 = "101 Aby Bruck 07:00, 101 Bruck Carr 07:05"

test "a train that starts at a booked stop is named and traced from there" with scenarios {
  trains: List<Text> = [
    "B2 07:02-07:08:40, T2 07:08:30-07:11:40, C2 07:11:30-07:13:30",
    "C1 07:04-07:05:10, T2 07:05-07:08:10, B1 07:08-07:09:10, T1 07:09-07:12:10, A1 07:12-07:14",
  ]
  on_line(short_line, trains, "{stopping_101}, 202 Carr Aby 07:05", () => {
    expect printed("JOURNEYS").split_text("\n\n").last() == """
      101, Bruck to Carr, 1970-01-01
        section  place         in        out         late  change
        B2       Bruck (side)            07:08:30  +3m30s  +3m10s waiting for 202, +20s leaving late
        T2                     07:08:30  07:11:30  +3m30s
        C2       Carr (side)   07:11:30
        Left 3m30s late, lost 0s, gained 0s, arrived 3m30s late.
      """
    expect printed("MEETINGS")
      == "1970-01-01 07:08:00  Bruck  101 waited 3m10s on the side track B2 for 202 to cross"
    expect printed("LATE ARRIVALS") == """
      101 reached Carr 3m30s late, at 1970-01-01 07:11:30
        +3m10s  at Bruck, waiting for 202
          +20s  at Bruck, leaving late
        202 reached Bruck on time, at 1970-01-01 07:08:00
      """
    expect printed("DEPARTURES NOT SEEN") == "1970-01-01 07:00:00  101  Aby to Bruck"
    expect printed("UNEXPLAINED OCCUPANCY")
      == "1970-01-01 07:02:00  B2  occupied until 1970-01-01 07:08:40"
  })
}

test "a train that's turned short at a booked stop takes up the run back from there"
    with scenarios {
  spells = "A1 07:23-07:24:10, T1 07:24-07:27:10, B1 07:27-07:31:10, T1 07:31-07:34:10, "
    + "A1 07:34-07:36"
  on_line(short_line, [spells], "{stopping_101}, 102 Carr Bruck 07:20, 102 Bruck Aby 07:25", () => {
    expect departures()
      == "101 24m late, 102 6m late; not seen: 1970-01-01 07:20:00  102  Carr to Bruck"
    expect printed("LATE ARRIVALS") == """
      102 reached Aby 6m late, at 1970-01-01 07:34:00
        +2m  at Bruck, coming in as 101
        +4m  at Bruck, leaving late
        101 reached Bruck 24m late, at 1970-01-01 07:27:00
          +24m  at Aby, leaving late
      """
    expect printed("UNEXPLAINED OCCUPANCY") == "none"
  })
}

test "a departure that begins at a place comes before a run that only stops there" with scenarios {
  spells = "B1 06:58-07:05:10, T2 07:05-07:08:10, C1 07:08-07:10"
  on_line(short_line, [spells], "{stopping_101}, 105 Bruck Carr 07:00", () => {
    expect departures() == "105 5m late; {unseen_101}"
    expect printed("UNEXPLAINED OCCUPANCY") == "none"
  })
}

test "a train that starts at a booked stop is named in the timetable's order" with scenarios {
  trains: List<Text> = [
    "B1 -07:10:10, T2 07:10-07:13:10, C1 07:13-07:15",
    "B2 07:18-07:20:10, T2 07:20-07:23:10, C2 07:23-07:25",
  ]
  on_line(short_line, trains, "{stopping_101}, 105 Bruck Carr 07:10", () => {
    expect departures()
      == "101 5m late, 105 10m late; not seen: 1970-01-01 07:00:00  101  Aby to Bruck"
    expect printed("UNEXPLAINED OCCUPANCY") == "none"
  })
}

test "a punctual train that goes on under a new name doesn't take a canceled one's" with scenarios {
  spells = "A1 06:59-07:00:10, T1 07:00-07:03:10, B1 07:03-07:05:10, T2 07:05-07:08:10, "
    + "C1 07:08-07:10"
  on_line(
    short_line,
    [spells],
    "901 Aby Carr 06:30, 101 Aby Bruck 07:00, 103 Bruck Carr 07:05",
    () => {
      expect departures()
        == "101 on time, 103 on time; not seen: 1970-01-01 06:30:00  901  Aby to Carr"
      expect printed("LATE ARRIVALS") == "none"
    },
  )
}

test "a timetable row that's given twice is refused" with scenarios {
  rows = "101 Aby Carr 07:00, 101 Aby Carr 07:00:00, 103 Aby Carr 08:00"
  on_line(short_line, [to_carr(0), to_carr(60), to_carr(90)], rows, () => {
    expect run_command(files) == CommandResult {
      exit_code: 1,
      stderr: "whowaited: timetable, line 3: 101 is given twice, first on line 2\n",
    }
  })
}

test "a train that's still in a loop when the records end has its meetings listed" with scenarios {
  trains: List<Text> = [
    "A1 06:59-07:00:10, T1 07:00-07:03:10, B2 07:03-",
    "C1 07:04-07:05:10, T2 07:05-07:08:10, B1 07:08-07:09:10, T1 07:09-07:12:10, A2 07:12-07:14",
    to_carr(20),
  ]
  on_line(short_line, trains, "{due_at([0, 20])}, 202 Carr Aby 07:05", () => {
    expect printed("MEETINGS") == """
      1970-01-01 07:08:00  Bruck  101 on the side track B2 crossed 202, and is still there when the records end
      1970-01-01 07:23:00  Bruck  101 on the side track B2 was overtaken by 103, and is still there when the records end
      """
    expect not printed("JOURNEYS").contains("waiting") and printed("LATE ARRIVALS") == "none"
  })
}

test "a wait around a fault lasts until the other train has cleared the way" with scenarios {
  trains: List<Text> = [
    "A1 06:59-07:00:10, T1 07:00-07:03:10, B2 07:03-07:13:40, T2 07:13:30-07:16:40, "
      + "C2 07:16:30-07:18:30",
    "T2 07:08-07:08:05",
    "C1 07:09-07:10:10, T2 07:10-07:13:10, B1 07:13-07:14:10, T1 07:14-07:17:10, A1 07:17-07:19",
  ]
  on_line(short_line, trains, "101 Aby Carr 07:00, 202 Carr Aby 07:00", () => {
    expect printed("MEETINGS")
      == "1970-01-01 07:13:00  Bruck  101 waited 9m05s on the side track B2 for 202 to cross"
    expect printed("LATE ARRIVALS") == """
      101 reached Carr 9m30s late, at 1970-01-01 07:16:30
           +4m  at Bruck, waiting for 202
           +5s  at Bruck, held by unexplained occupancy of T2
        +5m05s  at Bruck, waiting for 202
          +20s  lost on the way, on balance
        202 reached Bruck 10m late, at 1970-01-01 07:13:00
          +10m  at Carr, leaving late

      202 reached Aby 10m late, at 1970-01-01 07:17:00
        +10m  at Carr, leaving late
      """
    expect printed("UNEXPLAINED OCCUPANCY")
      == "1970-01-01 07:08:00  T2  occupied until 1970-01-01 07:08:05"
  })
}

test "a wait copies the other train's largest shares, as they stood when it left" with scenarios {
  spells: List<Text> = [
    "A1 06:58-07:02:10, C2 06:59-07:01:10, T2 07:01-07:04:10, T1 07:02-07:11:10",
    "B2 07:04-07:11:50, B1 07:11-07:12:10, T1 07:11:40-07:14:50, T2 07:12-07:25:10",
    "A2 07:14:40-07:16:40, C1 07:25-07:27",
  ]
  expected = """
    2 of 2 arrivals late, by 24m40s in all. Not counted: 0 unfinished, 0 not seen.

    BY TRAIN
    train  causes   total  knock-on
    101         3  24m10s     6m10s
    202         1     30s        0s

    BY PLACE
    place  causes  total  knock-on
    T1          1    12m        6m
    T2          1    10m        0s
    Aby         1  2m10s       10s
    Bruck       1    30s        0s

    CAUSES
    12m from 101 at T1, losing time, at 1970-01-01 07:11:00
      6m  202 reached Aby 6m40s late, at 1970-01-01 07:14:40
      6m  101 reached Carr 18m late, at 1970-01-01 07:25:00

    10m from 101 at T2, losing time, at 1970-01-01 07:25:00
      10m  101 reached Carr 18m late, at 1970-01-01 07:25:00

    2m10s from 101 at Aby, leaving late, at 1970-01-01 07:02:00
      10s  202 reached Aby 6m40s late, at 1970-01-01 07:14:40
       2m  101 reached Carr 18m late, at 1970-01-01 07:25:00

    30s from 202 at Bruck, losing time, at 1970-01-01 07:11:40
      30s  202 reached Aby 6m40s late, at 1970-01-01 07:14:40
    """
  expect_causes(spells, "101 Aby Carr 07:00, 202 Carr Aby 07:01", expected)
}

test "a wait for a punctual train goes to the train's own causes, and then is new" with scenarios {
  spells: List<Text> = [
    "A1 06:58-07:02:10, T1 07:02-07:05:10, B2 07:05-07:11:40, C2 07:06-07:08:10",
    "T2 07:08-07:11:10, B1 07:11-07:12:10, T2 07:11:30-07:14:10, T1 07:12-07:15:10",
    "C1 07:14-07:16, A2 07:15-07:17",
  ]
  expected = """
    1 of 2 arrivals late, by 7m in all. Not counted: 0 unfinished, 0 not seen.

    BY TRAIN
    train          causes  total  knock-on
    101                 1     4m        0s
    (other waits)       1     3m        0s

    BY PLACE
    place  causes  total  knock-on
    Aby         1     4m        0s
    Bruck       1     3m        0s

    CAUSES
    4m from 101 at Aby, leaving late, at 1970-01-01 07:02:00
      4m  101 reached Carr 7m late, at 1970-01-01 07:14:00

    3m from 101 at Bruck, waiting for 202, at 1970-01-01 07:11:30
      3m  101 reached Carr 7m late, at 1970-01-01 07:14:00
    """
  expect_causes(spells, "101 Aby Carr 07:00, 202 Carr Aby 07:08", expected)
}

test "an occupation is one cause, and is knock-on only for trains that it didn't hold"
    with scenarios {
  spells: List<Text> = [
    "C2 06:50-07:14, A1 06:58-07:00:10, T1 07:00-07:03:10, T2 07:01-07:10, B2 07:03-07:10:30",
    "T2 07:10:20-07:13:30, C1 07:13:20-07:14:20, T2 07:13:50-07:17, C2 07:14:40-07:17:30",
    "B1 07:16:50-07:18, T2 07:17:20-07:20:30, T1 07:17:50-07:21, B2 07:20:20-07:21:30",
    "A2 07:20:50-07:21:50, T1 07:21:20-07:24:30, A1 07:24:20-07:26:20",
  ]
  expected = """
    3 of 3 arrivals late, by 20m30s in all. Not counted: 0 unfinished, 0 not seen.

    BY TRAIN
    train          causes   total  knock-on
    (unexplained)       1  19m30s        2m
    101                 1     20s        0s
    202                 1     20s        0s
    204                 1     20s        0s

    BY PLACE
    place  causes   total  knock-on
    T2          1  19m30s        2m
    Carr        2     40s        0s
    Bruck       1     20s        0s

    CAUSES
    19m30s from unexplained occupancy of T2, at 1970-01-01 07:01:00
          6m  101 reached Carr 6m20s late, at 1970-01-01 07:13:20
      11m30s  202 reached Aby 11m50s late, at 1970-01-01 07:20:50
          2m  204 reached Aby 2m20s late, at 1970-01-01 07:24:20

    20s from 101 at Bruck, losing time, at 1970-01-01 07:10:20
      20s  101 reached Carr 6m20s late, at 1970-01-01 07:13:20

    20s from 202 at Carr, leaving late, at 1970-01-01 07:13:50
      20s  202 reached Aby 11m50s late, at 1970-01-01 07:20:50

    20s from 204 at Carr, leaving late, at 1970-01-01 07:17:20
      20s  204 reached Aby 2m20s late, at 1970-01-01 07:24:20
    """
  expect_causes(spells, "101 Aby Carr 07:00, 202 Carr Aby 07:02, 204 Carr Aby 07:15", expected)
}

test "a wait for an unlisted train is a new cause, which coming in hands on" with scenarios {
  spells: List<Text> = [
    "A1 06:58-07:01:10, C2 07:00-07:03:10, T1 07:01-07:04:10, T2 07:03-07:12:10",
    "B2 07:04-07:12:20, B1 07:12-07:13:10, T2 07:12:10-07:15:20, T1 07:13-07:16:10",
    "C1 07:15:10-07:17:20, A2 07:16-07:18, T2 07:17:10-07:20:20, B1 07:20:10-07:21:20",
    "T1 07:21:10-07:24:20, A1 07:24:10-07:26:10",
  ]
  expected = """
    2 of 2 arrivals late, by 13m20s in all. Not counted: 0 unfinished, 0 not seen.

    BY TRAIN
    train       causes   total  knock-on
    (unlisted)       1  10m20s     3m10s
    102              1      2m        0s
    101              1      1m        0s

    BY PLACE
    place  causes   total  knock-on
    Bruck       1  10m20s     3m10s
    Carr        1      2m        0s
    Aby         1      1m        0s

    CAUSES
    10m20s from 101 at Bruck, waiting for unlisted #1, at 1970-01-01 07:12:10
      7m10s  101 reached Carr 8m10s late, at 1970-01-01 07:15:10
      3m10s  102 reached Aby 5m10s late, at 1970-01-01 07:24:10

    2m from 102 at Carr, leaving late, at 1970-01-01 07:17:10
      2m  102 reached Aby 5m10s late, at 1970-01-01 07:24:10

    1m from 101 at Aby, leaving late, at 1970-01-01 07:01:00
      1m  101 reached Carr 8m10s late, at 1970-01-01 07:15:10
    """
  expect_causes(spells, "101 Aby Carr 07:00, 102 Carr Aby 07:12", expected)
}

test "nothing is copied from a train that's less late than --late" with scenarios {
  spells: List<Text> = [
    "C2 06:55-06:57:10, T2 06:57-07:00:10, A1 06:58-07:03:10, B2 07:00-07:06:20",
    "T1 07:03-07:06:10, B1 07:06-07:07:10, T1 07:06:10-07:09:20, T2 07:07-07:10:10",
    "A2 07:09:10-07:11:10, C1 07:10-07:12",
  ]
  expected = """
    1 of 2 arrivals late, by 5m10s in all. Not counted: 0 unfinished, 0 not seen.

    BY TRAIN
    train          causes  total  knock-on
    (other waits)       1  5m10s        0s

    BY PLACE
    place  causes  total  knock-on
    Bruck       1  5m10s        0s

    CAUSES
    5m10s from 202 at Bruck, waiting for 101, at 1970-01-01 07:06:10
      5m10s  202 reached Aby 5m10s late, at 1970-01-01 07:09:10
    """
  expect_causes(spells, "101 Aby Carr 07:00, 202 Carr Aby 06:57", expected, "--late 5m")
}

test "an unfinished journey hands on its causes, and a train's row covers all days" with scenarios {
  spells: List<Text> = [
    "C2 06:57-06:59:10, A1 06:58-07:05:10, T2 06:59-07:02:10, B2 07:02-07:08:20",
    "T1 07:05-07:08:10, B1 07:08-07:18, T1 07:08:10-07:11:20, A2 07:11:10-07:13:10",
    "A1 111480-111730, T1 111720-111910, B1 111900-112090, T2 112080-112210, C1 112200-112320",
  ]
  expected = """
    2 of 2 arrivals late, by 7m10s in all. Not counted: 1 unfinished, 0 not seen.

    BY TRAIN
    train  causes  total  knock-on
    101         3  7m10s     4m10s

    BY PLACE
    place  causes  total  knock-on
    Aby         2  6m10s     4m10s
    Bruck       1     1m        0s

    CAUSES
    4m10s from 101 at Aby, leaving late, at 1970-01-01 07:05:00
      4m10s  202 reached Aby 4m10s late, at 1970-01-01 07:11:10

    2m from 101 at Aby, leaving late, at 1970-01-02 07:02:00
      2m  101 reached Carr 3m late, at 1970-01-02 07:10:00

    1m from 101 at Bruck, losing time, at 1970-01-02 07:08:00
      1m  101 reached Carr 3m late, at 1970-01-02 07:10:00
    """
  expect_causes(spells, "101 Aby Carr 07:00, 202 Carr Aby 07:00, 101 Aby Carr 111600", expected)
}

test "with no late arrival, each part of the ranking says none" with scenarios {
  spells: List<Text> = [
    "A1 06:58-07:01:40, T1 07:01:30-07:04:10, B1 07:04-07:05:10, T2 07:05-07:07:40",
    "C1 07:07:30-07:09:30",
  ]
  expected = """
    0 of 1 arrivals late, by 0s in all. Not counted: 0 unfinished, 0 not seen.

    BY TRAIN
    none

    BY PLACE
    none

    CAUSES
    none
    """
  expect_causes(spells, "101 Aby Carr 07:00", expected)
}

test "a flicker in mid-wait doesn't hand a cause on twice" with scenarios {
  spells: List<Text> = [
    "C2 06:52-06:54:10, T2 06:54-06:57:10, B2 06:57-07:05:20, A1 06:58-07:02:10",
    "T1 07:00:30-07:00:33, T1 07:02-07:05:10, B1 07:05-07:06:10, T1 07:05:10-07:08:20",
    "T2 07:06-07:09:10, A2 07:08:10-07:10:10, C1 07:09-07:11",
  ]
  expected = """
    2 of 2 arrivals late, by 9m10s in all. Not counted: 0 unfinished, 0 not seen.

    BY TRAIN
    train          causes  total  knock-on
    (other waits)       1  5m07s        0s
    101                 1  3m54s     1m57s
    (unexplained)       1     9s        0s

    BY PLACE
    place  causes  total  knock-on
    Bruck       1  5m07s        0s
    Aby         1  3m54s     1m57s
    T1          1     9s        0s

    CAUSES
    5m07s from 202 at Bruck, waiting for 101, at 1970-01-01 07:05:10
      5m07s  202 reached Aby 7m10s late, at 1970-01-01 07:08:10

    3m54s from 101 at Aby, leaving late, at 1970-01-01 07:02:00
      1m57s  202 reached Aby 7m10s late, at 1970-01-01 07:08:10
      1m57s  101 reached Carr 2m late, at 1970-01-01 07:09:00

    9s from unexplained occupancy of T1, at 1970-01-01 07:00:30
      6s  202 reached Aby 7m10s late, at 1970-01-01 07:08:10
      3s  101 reached Carr 2m late, at 1970-01-01 07:09:00
    """
  expect_causes(spells, "101 Aby Carr 07:00, 202 Carr Aby 06:54", expected)
}

test "--minutes gives every length of time in the ranking in minutes" with scenarios {
  spells: List<Text> = [
    "A1 06:58-07:09, C2 06:58-07:00:10, T2 07:00-07:03:10, B2 07:03-07:13:10, T1 07:08:50-07:12",
    "B1 07:11:50-07:13, T2 07:12:50-07:16, T1 07:13-07:16:10, C1 07:15:50-07:17:50",
    "A2 07:16-07:18",
  ]
  expected = """
    2 of 2 arrivals late, by 18m in all. Not counted: 0 unfinished, 0 not seen.

    BY TRAIN
    train  causes  total  knock-on
    101         1    17m        8m
    202         1     1m        0m

    BY PLACE
    place  causes  total  knock-on
    Aby         1    17m        8m
    Bruck       1     1m        0m

    CAUSES
    17m from 101 at Aby, leaving late, at 1970-01-01 07:08:50
      9m  101 reached Carr 9m late, at 1970-01-01 07:15:50
      8m  202 reached Aby 9m late, at 1970-01-01 07:16:00

    1m from 202 at Bruck, losing time, at 1970-01-01 07:13:00
      1m  202 reached Aby 9m late, at 1970-01-01 07:16:00
    """
  expect_causes(spells, "101 Aby Carr 07:00, 202 Carr Aby 07:00", expected, "--minutes")
}

test "half a minute goes up, and a line of 0m stays" with scenarios {
  spells: List<Text> = [
    "A1 06:58-07:02:40, T1 07:02:30-07:06:08, B1 07:05:58-07:07:08, T2 07:06:58-07:10:08",
    "C1 07:09:58-07:11:58",
  ]
  expected = """
    1 of 1 arrivals late, by 3m in all. Not counted: 0 unfinished, 0 not seen.

    BY TRAIN
    train  causes  total  knock-on
    101         2     3m        0m

    BY PLACE
    place  causes  total  knock-on
    Aby         1     3m        0m
    T1          1     0m        0m

    CAUSES
    3m from 101 at Aby, leaving late, at 1970-01-01 07:02:30
      3m  101 reached Carr 3m late, at 1970-01-01 07:09:58

    0m from 101 at T1, losing time, at 1970-01-01 07:05:58
      0m  101 reached Carr 3m late, at 1970-01-01 07:09:58
    """
  expect_causes(spells, "101 Aby Carr 07:00", expected, "--minutes")
}

test "--minutes has no hours" with scenarios {
  spells: List<Text> = [
    "A1 08:48:34-08:49:44, T1 08:49:34-08:52:44, B1 08:52:34-08:53:44, T2 08:53:34-08:56:44",
    "C1 08:56:34-08:58:34",
  ]
  expected = """
    1 of 1 arrivals late, by 110m in all. Not counted: 0 unfinished, 0 not seen.

    BY TRAIN
    train  causes  total  knock-on
    101         1   110m        0m

    BY PLACE
    place  causes  total  knock-on
    Aby         1   110m        0m

    CAUSES
    110m from 101 at Aby, leaving late, at 1970-01-01 08:49:34
      110m  101 reached Carr 110m late, at 1970-01-01 08:56:34
    """
  expect_causes(spells, "101 Aby Carr 07:00", expected, "--minutes")
}

test "with --minutes, what's late and the order still go by the seconds" with scenarios {
  spells: List<Text> = [
    "A1 07:00:50-07:02, T1 07:01:50-07:05, B1 07:04:50-07:06, T2 07:05:50-07:09",
    "C1 07:08:50-07:10:50, A1 08:01:20-08:02:30, T1 08:02:20-08:05:30, B1 08:05:20-08:06:30",
    "T2 08:06:20-08:09:30, C1 08:09:20-08:11:20, A1 08:59:50-09:01, T1 09:00:50-09:04",
    "B1 09:03:50-09:05, T2 09:04:50-09:08, C1 09:07:50-09:09:50",
  ]
  expected = """
    2 of 3 arrivals late, by 4m in all. Not counted: 0 unfinished, 0 not seen.

    BY TRAIN
    train  causes  total  knock-on
    103         1     2m        0m
    101         1     2m        0m

    BY PLACE
    place  causes  total  knock-on
    Aby         2     4m        0m

    CAUSES
    2m from 103 at Aby, leaving late, at 1970-01-01 08:02:20
      2m  103 reached Carr 2m late, at 1970-01-01 08:09:20

    2m from 101 at Aby, leaving late, at 1970-01-01 07:01:50
      2m  101 reached Carr 2m late, at 1970-01-01 07:08:50
    """
  expect_causes(
    spells,
    "101 Aby Carr 07:00, 103 Aby Carr 08:00, 105 Aby Carr 09:00",
    expected,
    "--minutes",
  )
}

test "with --minutes and no late arrival, the total is 0m" with scenarios {
  spells: List<Text> = [
    "A1 06:59-07:00:10, T1 07:00-07:03:10, B1 07:03-07:04:10, T2 07:04-07:07:10, C1 07:07-07:09",
  ]
  expected = """
    0 of 1 arrivals late, by 0m in all. Not counted: 0 unfinished, 0 not seen.

    BY TRAIN
    none

    BY PLACE
    none

    CAUSES
    none
    """
  expect_causes(spells, "101 Aby Carr 07:00", expected, "--minutes")
}

test "with --minutes, a wait that a fault divides is one wait too" with scenarios {
  spells: List<Text> = [
    "C2 06:49-06:51:10, T2 06:51-06:54:10, B2 06:54-07:05:20, T1 06:57-06:57:05",
    "A1 06:58-07:02:10, T1 07:02-07:05:10, B1 07:05-07:06:10, T1 07:05:10-07:08:20",
    "T2 07:06-07:09:10, A2 07:08:10-07:10:10, C1 07:09-07:11",
  ]
  expected = """
    2 of 2 arrivals late, by 13m in all. Not counted: 0 unfinished, 0 not seen.

    BY TRAIN
    train          causes  total  knock-on
    (other waits)       1     7m        0m
    101                 1     4m        2m
    202                 1     2m        0m
    (unexplained)       1     0m        0m

    BY PLACE
    place  causes  total  knock-on
    Bruck       1     7m        0m
    Aby         1     4m        2m
    Carr        1     2m        0m
    T1          1     0m        0m

    CAUSES
    7m from 202 at Bruck, waiting for 101, at 1970-01-01 07:05:10
      7m  202 reached Aby 11m late, at 1970-01-01 07:08:10

    4m from 101 at Aby, leaving late, at 1970-01-01 07:02:00
      2m  202 reached Aby 11m late, at 1970-01-01 07:08:10
      2m  101 reached Carr 2m late, at 1970-01-01 07:09:00

    2m from 202 at Carr, leaving late, at 1970-01-01 06:51:00
      2m  202 reached Aby 11m late, at 1970-01-01 07:08:10

    0m from unexplained occupancy of T1, at 1970-01-01 06:57:00
      0m  202 reached Aby 11m late, at 1970-01-01 07:08:10
    """
  expect_causes(spells, "101 Aby Carr 07:00, 202 Carr Aby 06:50", expected, "--minutes")
}

test "--minutes without --causes is a wrong option" with scenarios {
  on_line(short_line, [to_carr(2)], due_at([0]), () => {
    expect run_command("{files} --minutes") == CommandResult {
      exit_code: 2,
      stderr: "whowaited: --minutes is only for use with --causes (see --help)\n",
    }
  })
}

// To the nearest minute, the first line would have 3m and the other parts 4m. The tie goes the
// same way in the table as under CAUSES, though they list the two in opposite orders.
test "a figure is rounded the other way if the four parts wouldn't agree" with scenarios {
  expected = """
    2 of 2 arrivals late, by 3m in all. Not counted: 0 unfinished, 0 not seen.

    BY TRAIN
    train  causes  total  knock-on
    101         1     1m        0m
    103         1     2m        0m

    BY PLACE
    place  causes  total  knock-on
    Aby         2     3m        0m

    CAUSES
    2m from 103 at Aby, leaving late, at 1970-01-01 07:02:00
      2m  103 reached Carr 2m late, at 1970-01-01 07:09:00

    1m from 101 at Aby, leaving late, at 1970-01-01 08:02:00
      1m  101 reached Carr 1m late, at 1970-01-01 08:09:00
    """
  rows = "103 Aby Carr 07:00:30, 101 Aby Carr 08:00:30"
  expect_causes([to_carr(2), to_carr(62)], rows, expected, "--minutes")
}

// The shares are 25s and 20s.
test "a share is rounded the other way if they wouldn't add up to the lateness" with scenarios {
  spells = "A1 06:58-07:00:35, T1 07:00:25-07:03:55, B1 07:03:45-07:04:55, "
    + "T2 07:04:45-07:07:55, C1 07:07:45-07:09"
  expected = """
    1 of 1 arrivals late, by 1m in all. Not counted: 0 unfinished, 0 not seen.

    BY TRAIN
    train  causes  total  knock-on
    101         2     1m        0m

    BY PLACE
    place  causes  total  knock-on
    Aby         1     1m        0m
    T1          1     0m        0m

    CAUSES
    1m from 101 at Aby, leaving late, at 1970-01-01 07:00:25
      1m  101 reached Carr 1m late, at 1970-01-01 07:07:45

    0m from 101 at T1, losing time, at 1970-01-01 07:03:45
      0m  101 reached Carr 1m late, at 1970-01-01 07:07:45
    """
  expect_causes([spells], "101 Aby Carr 07:00", expected, "--minutes --late 0s")
}

test "an arrival that's late by 0m isn't called on time" with scenarios {
  on_line(short_line, [to_carr(1)], "101 Aby Carr 07:00:40", () => {
    expect printed("CAUSES", "--causes --minutes --late 0s")
      .ends_with("\n  0m  101 reached Carr 0m late, at 1970-01-01 07:08:00")
  })
}

// 101 leaves Aby 10m late and reaches Bruck at 07:16, where 202 holds it until 07:30:10.
fn held_at_a_booked_stop(departs: Str, scene: fn()) {
  trains: List<Text> = [
    "A1 06:55-07:10, T1 07:10-07:13, T2 07:13-07:16, B2 07:16-07:30:20, T3 07:30:20-07:35:20",
    "C1 07:35:20-07:36:20, T4 07:36:20-07:40:20, D1 07:40:20-",
    "D2 06:55-07:20:10, T4 07:20-07:24:10, C1 07:24-07:25:10, T3 07:25-07:30:10",
    "B1 07:30-07:31:10, T2 07:31-07:34:10, T1 07:34-07:37:10, A2 07:37-",
  ]
  on_line(
    long_line,
    trains,
    "101 Aby Bruck 07:00, 101 Bruck Dale {departs}, 202 Dale Aby 07:00",
    scene,
  )
}

test "a late train that's in time for its booked stop waits from its booked time" with scenarios {
  held_at_a_booked_stop("07:21", () => {
    expect printed("JOURNEYS").split_text("\n\n").first() == """
      101, Aby to Dale, 1970-01-01
        section  place         in        out         late  change
        A1       Aby                     07:10:00    +10m  +10m leaving late
        T1                     07:10:00  07:13:00    +10m
        T2                     07:13:00  07:16:00    +10m
        B2       Bruck (side)  07:16:00  07:30:20  +9m20s  -9m50s gained, +9m10s waiting for 202
        T3                     07:30:20  07:35:20  +9m20s
        C1       Carr          07:35:20  07:36:20  +9m20s
        T4                     07:36:20  07:40:20  +9m20s
        D1       Dale          07:40:20
        Left 10m late, lost 0s, gained 40s, arrived 9m20s late.
      """
    expect printed("MEETINGS")
      == "1970-01-01 07:30:00  Bruck  101 waited 13m10s on the side track B2 for 202 to cross"
    expect printed("LATE ARRIVALS").split_text("\n\n").last() == """
      101 reached Dale 9m20s late, at 1970-01-01 07:40:20
          +10m  at Aby, leaving late
        +9m10s  at Bruck, waiting for 202
        -9m50s  gained on the way, on balance
        202 reached Bruck 20m late, at 1970-01-01 07:30:00
          +20m  at Dale, leaving late
      """
    expect printed("CAUSES", "--causes") == """
      29m10s from 202 at Dale, leaving late, at 1970-01-01 07:20:00
          20m  202 reached Aby 20m late, at 1970-01-01 07:37:00
        9m10s  101 reached Dale 9m20s late, at 1970-01-01 07:40:20

      10s from 101 at Aby, leaving late, at 1970-01-01 07:10:00
        10s  101 reached Dale 9m20s late, at 1970-01-01 07:40:20
      """
  })
}

test "one that's too late for that waits from when it could have run through" with scenarios {
  held_at_a_booked_stop("07:10", () => {
    expect printed("CAUSES", "--causes") == """
      33m10s from 202 at Dale, leaving late, at 1970-01-01 07:20:00
           20m  202 reached Aby 20m late, at 1970-01-01 07:37:00
        13m10s  101 reached Dale 20m20s late, at 1970-01-01 07:40:20

      7m10s from 101 at Aby, leaving late, at 1970-01-01 07:10:00
        7m10s  101 reached Dale 20m20s late, at 1970-01-01 07:40:20
      """
  })
}

test "a power dip along the line takes no train's name" with scenarios {
  dip = "A1 T1 T2 B1 T3 C1 T4 D1".words().map(section => "{section} 07:00-07:00:03")
  late: List<Text> = [
    "A2 07:05-07:10, T1 07:10-07:13, T2 07:13-07:16, B1 07:16-07:17, T3 07:17-07:22",
    "C1 07:22-07:23, T4 07:23-07:27, D1 07:27-",
  ]
  on_line(long_line, dip + late, "101 Aby Dale 07:00", () => {
    expect departures() == "101 10m late; not seen: none"
    expect printed("LATE ARRIVALS")
      == "101 reached Dale 10m late, at 1970-01-01 07:27:00\n  +10m  at Aby, leaving late"
    expect printed("UNEXPLAINED OCCUPANCY") == """
      1970-01-01 07:00:00  A1  occupied until 1970-01-01 07:00:03
      1970-01-01 07:00:00  T1  occupied until 1970-01-01 07:00:03
      1970-01-01 07:00:00  T2  occupied until 1970-01-01 07:00:03
      1970-01-01 07:00:00  B1  occupied until 1970-01-01 07:00:03
      1970-01-01 07:00:00  T3  occupied until 1970-01-01 07:00:03
      1970-01-01 07:00:00  C1  occupied until 1970-01-01 07:00:03
      1970-01-01 07:00:00  T4  occupied until 1970-01-01 07:00:03
      1970-01-01 07:00:00  D1  occupied until 1970-01-01 07:00:03
      """
  })
}

test "two flickers don't hide a cancellation" with scenarios {
  on_line(long_line, ["B1 08:00-08:00:02, T3 08:00:02-08:00:04"], "301 Bruck Dale 07:00", () => {
    expect printed("JOURNEYS") == "none"
    expect printed("DEPARTURES NOT SEEN") == "1970-01-01 07:00:00  301  Bruck to Dale"
    expect printed("UNEXPLAINED OCCUPANCY") == """
      1970-01-01 08:00:00  B1  occupied until 1970-01-01 08:00:02
      1970-01-01 08:00:02  T3  occupied until 1970-01-01 08:00:04
      """
  })
}

test "another train of the same name doesn't break a booked stop" with scenarios {
  trains: List<Text> = [
    "A1 06:55-07:10, T1 07:10-07:13, T2 07:13-07:16, B1 07:16-07:17, T3 07:17-07:22",
    "C1 07:22-07:23, T4 07:23-07:27, D1 07:27-",
    "D2 06:55-07:05, T4 07:05-07:09, C2 07:09-07:12",
  ]
  on_line(long_line, trains, "R1 Aby Bruck 07:00, R1 Bruck Dale 07:07, R1 Dale Carr 07:05", () => {
    expect run_command("{files} --causes").stdout
      .starts_with("1 of 2 arrivals late, by 10m in all. Not counted: 0 unfinished, 0 not seen.\n")
    expect printed("CAUSES", "--causes") == """
      10m from R1 at Aby, leaving late, at 1970-01-01 07:10:00
        10m  R1 reached Dale 10m late, at 1970-01-01 07:27:00
      """
  })
}

test "trains of one name that follow each other each keep their booked stop" with scenarios {
  trains: List<Text> = [
    "A1 06:59-07:00, T1 07:00-07:03, T2 07:03-07:06, B1 07:06-07:07, T3 07:07-07:12",
    "C1 07:12-07:13, T4 07:13-07:17, D1 07:17-07:19",
    "A1 07:09-07:10, T1 07:10-07:13, T2 07:13-07:16, B1 07:16-07:17, T3 07:17-07:22",
    "C1 07:22-07:23, T4 07:23-07:27, D1 07:27-07:29",
    "A1 07:55-08:00, T1 08:00-08:03, T2 08:03-08:06, B1 08:06-08:15, T2 08:15-08:18",
    "T1 08:18-08:21, A1 08:21-08:25",
  ]
  rows = "R1 Aby Carr 07:00, R1 Aby Carr 07:10, R1 Carr Dale 07:13, R1 Carr Dale 07:23, "
    + "R1 Aby Bruck 08:00, R1 Bruck Aby 08:15, R1 Bruck Dale 09:00"
  on_line(long_line, trains, rows, () => {
    expect printed("JOURNEYS").split_text("\n\n").map(journey => journey.cut_text(", 1970").0)
      == ["R1, Aby to Dale", "R1, Aby to Dale", "R1, Aby to Bruck", "R1, Bruck to Aby"]
    expect departures()
      == "R1 on time, R1 on time, R1 on time, R1 on time; "
        + "not seen: 1970-01-01 09:00:00  R1  Bruck to Dale"
    expect printed("LATE ARRIVALS") == "none" and printed("UNEXPLAINED OCCUPANCY") == "none"
  })
}

test "a wait to be overtaken by a train that appears at the loop is a meeting" with scenarios {
  trains: List<Text> = [
    "A2 06:55-07:09, T1 07:09-07:12, T2 07:12-07:15, B2 07:15-07:20",
    "A1 07:04-07:05, T1 07:05-07:08, T2 07:08-07:11, B1 07:11-07:12, T3 07:12-07:17",
    "C1 07:17-07:18, T4 07:18-07:22, D1 07:22-07:25",
    "A1 07:55-08:00, T1 08:00-08:03, T2 08:03-08:06, B2 08:06-08:15:20, T3 08:15:20-08:20:20",
    "C2 08:20:20-08:25",
    "B1 08:08-08:10, T3 08:10-08:15, C1 08:15-08:16, T4 08:16-08:20, D1 08:20-08:25",
  ]
  rows = "101 Aby Bruck 07:00, 103 Aby Dale 07:05, 105 Aby Carr 08:00, 301 Bruck Dale 08:10"
  on_line(long_line, trains, rows, () => {
    expect printed("MEETINGS") == """
      1970-01-01 07:04:00  Aby    101 waited 8m on the side track A2 for 103 to overtake
      1970-01-01 08:08:00  Bruck  105 waited 8m on the side track B2 for 301 to overtake
      """
    expect printed("LATE ARRIVALS") == """
      101 reached Bruck 9m late, at 1970-01-01 07:15:00
        +8m  at Aby, waiting for 103
        +1m  at Aby, leaving late
        103 reached T2 on time, at 1970-01-01 07:08:00

      105 reached Carr 8m20s late, at 1970-01-01 08:20:20
         +8m  at Bruck, waiting for 301
        +20s  lost on the way, on balance
        301 reached Carr on time, at 1970-01-01 08:15:00
      """
  })
}

test "a trace gives a punctual train once, though a flicker divides the wait for it"
    with scenarios {
  trains: List<Text> = [
    "A1 06:50-07:07, T1 07:07-07:10, T2 07:10-07:13, B1 07:13-",
    "B2 06:50-07:00, T2 07:00-07:03, T1 07:03-07:06, A2 07:06-",
    "T1 07:01-07:01:03",
  ]
  on_line(long_line, trains, "101 Aby Bruck 07:00, 202 Bruck Aby 07:00", () => {
    expect printed("MEETINGS")
      == "1970-01-01 07:06:00  Aby  101 waited 5m57s on the main track A1 for 202 to cross"
    expect printed("LATE ARRIVALS") == """
      101 reached Bruck 7m late, at 1970-01-01 07:13:00
           +1m  at Aby, waiting for 202
           +3s  at Aby, held by unexplained occupancy of T1
        +4m57s  at Aby, waiting for 202
           +1m  at Aby, leaving late
        202 reached Aby on time, at 1970-01-01 07:06:00
      """
  })
}

test "each kind of failure has its exit code" with scenarios {
  on_line(even_line, ["Z 0-5"], "", () => {
    expect run_command(files) == CommandResult {
      exit_code: 1,
      stderr: "whowaited: records, line 2: the layout has no section Z\n",
    }

    expect run_command("layout x records")
      == CommandResult { exit_code: 2, stderr: "whowaited: \"x\": no such file or folder\n" }
    expect run_command("layout").exit_code == 2
    expect run_command("{files} --max-delay 9000h").exit_code == 2
  })
}

test "a reader that goes away ends the tool with 141" with scenarios {
  on_line(even_line, ["A1 0-5"], "", () => {
    process = start_command(files)
    process.close_output()
    expect process.wait_for_exit(1m) == 141
  })
}
