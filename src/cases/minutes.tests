// What the command prints with --causes --minutes.
import server/scenarios
import ../fixtures { due_at, short_line, to_carr }
import ../main { expect_causes, on_line, printed }

test "--minutes gives every length of time in the ranking in minutes" with scenarios {
  spells: List<Text> = [
    "A1 06:58-07:09, C2 06:58-07:00:10, T2 07:00-07:03:10, B2 07:03-07:13:10, T1 07:08:50-07:12",
    "B1 07:11:50-07:13, T2 07:12:50-07:16, T1 07:13-07:16:10, C1 07:15:50-07:17:50",
    "A2 07:16-07:18",
  ]
  expected = """
    2 of 2 arrivals late, by 18m in all. Not counted: 0 unfinished, 0 not seen.

    BY TRAIN
    train  causes  total  knock-on
    101         1    17m        8m
    202         1     1m        0m

    BY PLACE
    place  causes  total  knock-on
    Aby         1    17m        8m
    Bruck       1     1m        0m

    CAUSES
    17m from 101 at Aby, leaving late, at 1970-01-01 07:08:50
      9m  101 reached Carr 9m late, at 1970-01-01 07:15:50
      8m  202 reached Aby 9m late, at 1970-01-01 07:16:00

    1m from 202 at Bruck, losing time, at 1970-01-01 07:13:00
      1m  202 reached Aby 9m late, at 1970-01-01 07:16:00
    """
  expect_causes(spells, "101 Aby Carr 07:00, 202 Carr Aby 07:00", expected, "--minutes")
}

test "half a minute goes up, and a line of 0m stays" with scenarios {
  spells: List<Text> = [
    "A1 06:58-07:02:40, T1 07:02:30-07:06:08, B1 07:05:58-07:07:08, T2 07:06:58-07:10:08",
    "C1 07:09:58-07:11:58",
  ]
  expected = """
    1 of 1 arrivals late, by 3m in all. Not counted: 0 unfinished, 0 not seen.

    BY TRAIN
    train  causes  total  knock-on
    101         2     3m        0m

    BY PLACE
    place  causes  total  knock-on
    Aby         1     3m        0m
    T1          1     0m        0m

    CAUSES
    3m from 101 at Aby, leaving late, at 1970-01-01 07:02:30
      3m  101 reached Carr 3m late, at 1970-01-01 07:09:58

    0m from 101 at T1, losing time, at 1970-01-01 07:05:58
      0m  101 reached Carr 3m late, at 1970-01-01 07:09:58
    """
  expect_causes(spells, "101 Aby Carr 07:00", expected, "--minutes")
}

test "--minutes has no hours" with scenarios {
  spells: List<Text> = [
    "A1 08:48:34-08:49:44, T1 08:49:34-08:52:44, B1 08:52:34-08:53:44, T2 08:53:34-08:56:44",
    "C1 08:56:34-08:58:34",
  ]
  expected = """
    1 of 1 arrivals late, by 110m in all. Not counted: 0 unfinished, 0 not seen.

    BY TRAIN
    train  causes  total  knock-on
    101         1   110m        0m

    BY PLACE
    place  causes  total  knock-on
    Aby         1   110m        0m

    CAUSES
    110m from 101 at Aby, leaving late, at 1970-01-01 08:49:34
      110m  101 reached Carr 110m late, at 1970-01-01 08:56:34
    """
  expect_causes(spells, "101 Aby Carr 07:00", expected, "--minutes")
}

test "with --minutes, what's late and the order still go by the seconds" with scenarios {
  spells: List<Text> = [
    "A1 07:00:50-07:02, T1 07:01:50-07:05, B1 07:04:50-07:06, T2 07:05:50-07:09",
    "C1 07:08:50-07:10:50, A1 08:01:20-08:02:30, T1 08:02:20-08:05:30, B1 08:05:20-08:06:30",
    "T2 08:06:20-08:09:30, C1 08:09:20-08:11:20, A1 08:59:50-09:01, T1 09:00:50-09:04",
    "B1 09:03:50-09:05, T2 09:04:50-09:08, C1 09:07:50-09:09:50",
  ]
  expected = """
    2 of 3 arrivals late, by 4m in all. Not counted: 0 unfinished, 0 not seen.

    BY TRAIN
    train  causes  total  knock-on
    103         1     2m        0m
    101         1     2m        0m

    BY PLACE
    place  causes  total  knock-on
    Aby         2     4m        0m

    CAUSES
    2m from 103 at Aby, leaving late, at 1970-01-01 08:02:20
      2m  103 reached Carr 2m late, at 1970-01-01 08:09:20

    2m from 101 at Aby, leaving late, at 1970-01-01 07:01:50
      2m  101 reached Carr 2m late, at 1970-01-01 07:08:50
    """
  expect_causes(
    spells,
    "101 Aby Carr 07:00, 103 Aby Carr 08:00, 105 Aby Carr 09:00",
    expected,
    "--minutes",
  )
}

test "with --minutes and no late arrival, the total is 0m" with scenarios {
  spells: List<Text> = [
    "A1 06:59-07:00:10, T1 07:00-07:03:10, B1 07:03-07:04:10, T2 07:04-07:07:10, C1 07:07-07:09",
  ]
  expected = """
    0 of 1 arrivals late, by 0m in all. Not counted: 0 unfinished, 0 not seen.

    BY TRAIN
    none

    BY PLACE
    none

    CAUSES
    none
    """
  expect_causes(spells, "101 Aby Carr 07:00", expected, "--minutes")
}

test "with --minutes, a wait that a fault divides is one wait too" with scenarios {
  spells: List<Text> = [
    "C2 06:49-06:51:10, T2 06:51-06:54:10, B2 06:54-07:05:20, T1 06:57-06:57:05",
    "A1 06:58-07:02:10, T1 07:02-07:05:10, B1 07:05-07:06:10, T1 07:05:10-07:08:20",
    "T2 07:06-07:09:10, A2 07:08:10-07:10:10, C1 07:09-07:11",
  ]
  expected = """
    2 of 2 arrivals late, by 13m in all. Not counted: 0 unfinished, 0 not seen.

    BY TRAIN
    train          causes  total  knock-on
    (other waits)       1     7m        0m
    101                 1     4m        2m
    202                 1     2m        0m
    (unexplained)       1     0m        0m

    BY PLACE
    place  causes  total  knock-on
    Bruck       1     7m        0m
    Aby         1     4m        2m
    Carr        1     2m        0m
    T1          1     0m        0m

    CAUSES
    7m from 202 at Bruck, waiting for 101, at 1970-01-01 07:05:10
      7m  202 reached Aby 11m late, at 1970-01-01 07:08:10

    4m from 101 at Aby, leaving late, at 1970-01-01 07:02:00
      2m  202 reached Aby 11m late, at 1970-01-01 07:08:10
      2m  101 reached Carr 2m late, at 1970-01-01 07:09:00

    2m from 202 at Carr, leaving late, at 1970-01-01 06:51:00
      2m  202 reached Aby 11m late, at 1970-01-01 07:08:10

    0m from unexplained occupancy of T1, at 1970-01-01 06:57:00
      0m  202 reached Aby 11m late, at 1970-01-01 07:08:10
    """
  expect_causes(spells, "101 Aby Carr 07:00, 202 Carr Aby 06:50", expected, "--minutes")
}

test "an arrival that's late by 0m isn't called on time" with scenarios {
  on_line(short_line, [to_carr(1)], "101 Aby Carr 07:00:40", () => {
    expect printed("CAUSES", "--causes --minutes --late 0s")
      .ends_with("\n  0m  101 reached Carr 0m late, at 1970-01-01 07:08:00")
  })
}

// To the nearest minute, the first line would have 3m and the other parts 4m. The tie goes the
// same way in the table as under CAUSES, though they list the two in opposite orders.
test "a figure is rounded the other way if the four parts wouldn't agree" with scenarios {
  expected = """
    2 of 2 arrivals late, by 3m in all. Not counted: 0 unfinished, 0 not seen.

    BY TRAIN
    train  causes  total  knock-on
    101         1     1m        0m
    103         1     2m        0m

    BY PLACE
    place  causes  total  knock-on
    Aby         2     3m        0m

    CAUSES
    2m from 103 at Aby, leaving late, at 1970-01-01 07:02:00
      2m  103 reached Carr 2m late, at 1970-01-01 07:09:00

    1m from 101 at Aby, leaving late, at 1970-01-01 08:02:00
      1m  101 reached Carr 1m late, at 1970-01-01 08:09:00
    """
  rows = "103 Aby Carr 07:00:30, 101 Aby Carr 08:00:30"
  expect_causes([to_carr(2), to_carr(62)], rows, expected, "--minutes")
}

// The trains are 1m40s, 1m31s and 1m45s late.
test "the figure that's nearest to half a minute is the one that gives way" with scenarios {
  spells: List<Text> = [
    "A1 07:00:40-07:01:50, T1 07:01:40-07:04:50, B1 07:04:40-07:05:50, T2 07:05:40-07:08:50",
    "C1 07:08:40-07:10:40",
    "A1 08:00:31-08:01:41, T1 08:01:31-08:04:41, B1 08:04:31-08:05:41, T2 08:05:31-08:08:41",
    "C1 08:08:31-08:10:31",
    "A1 09:00:45-09:01:55, T1 09:01:45-09:04:55, B1 09:04:45-09:05:55, T2 09:05:45-09:08:55",
    "C1 09:08:45-09:10:45",
  ]
  expected = """
    3 of 3 arrivals late, by 5m in all. Not counted: 0 unfinished, 0 not seen.

    BY TRAIN
    train  causes  total  knock-on
    105         1     2m        0m
    101         1     2m        0m
    103         1     1m        0m

    BY PLACE
    place  causes  total  knock-on
    Aby         3     5m        0m

    CAUSES
    2m from 105 at Aby, leaving late, at 1970-01-01 09:01:45
      2m  105 reached Carr 2m late, at 1970-01-01 09:08:45

    2m from 101 at Aby, leaving late, at 1970-01-01 07:01:40
      2m  101 reached Carr 2m late, at 1970-01-01 07:08:40

    1m from 103 at Aby, leaving late, at 1970-01-01 08:01:31
      1m  103 reached Carr 1m late, at 1970-01-01 08:08:31
    """
  expect_causes(spells, due_at([0, 60, 120]), expected, "--minutes")
}

// The shares are 25s and 20s.
test "a share is rounded the other way if they wouldn't add up to the lateness" with scenarios {
  spells = "A1 06:58-07:00:35, T1 07:00:25-07:03:55, B1 07:03:45-07:04:55, "
    + "T2 07:04:45-07:07:55, C1 07:07:45-07:09"
  expected = """
    1 of 1 arrivals late, by 1m in all. Not counted: 0 unfinished, 0 not seen.

    BY TRAIN
    train  causes  total  knock-on
    101         2     1m        0m

    BY PLACE
    place  causes  total  knock-on
    Aby         1     1m        0m
    T1          1     0m        0m

    CAUSES
    1m from 101 at Aby, leaving late, at 1970-01-01 07:00:25
      1m  101 reached Carr 1m late, at 1970-01-01 07:07:45

    0m from 101 at T1, losing time, at 1970-01-01 07:03:45
      0m  101 reached Carr 1m late, at 1970-01-01 07:07:45
    """
  expect_causes([spells], "101 Aby Carr 07:00", expected, "--minutes --late 0s")
}
