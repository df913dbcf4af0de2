// What the command prints with --causes.
import server/scenarios
import ../main { expect_causes }

test "a wait copies the other train's largest shares, as they stood when it left" with scenarios {
  spells: List<Text> = [
    "A1 06:58-07:02:10, C2 06:59-07:01:10, T2 07:01-07:04:10, T1 07:02-07:11:10",
    "B2 07:04-07:11:50, B1 07:11-07:12:10, T1 07:11:40-07:14:50, T2 07:12-07:25:10",
    "A2 07:14:40-07:16:40, C1 07:25-07:27",
  ]
  expected = """
    2 of 2 arrivals late, by 24m40s in all. Not counted: 0 unfinished, 0 not seen.

    BY TRAIN
    train  causes   total  knock-on
    101         3  24m10s     6m10s
    202         1     30s        0s

    BY PLACE
    place  causes  total  knock-on
    T1          1    12m        6m
    T2          1    10m        0s
    Aby         1  2m10s       10s
    Bruck       1    30s        0s

    CAUSES
    12m from 101 at T1, losing time, at 1970-01-01 07:11:00
      6m  202 reached Aby 6m40s late, at 1970-01-01 07:14:40
      6m  101 reached Carr 18m late, at 1970-01-01 07:25:00

    10m from 101 at T2, losing time, at 1970-01-01 07:25:00
      10m  101 reached Carr 18m late, at 1970-01-01 07:25:00

    2m10s from 101 at Aby, leaving late, at 1970-01-01 07:02:00
      10s  202 reached Aby 6m40s late, at 1970-01-01 07:14:40
       2m  101 reached Carr 18m late, at 1970-01-01 07:25:00

    30s from 202 at Bruck, losing time, at 1970-01-01 07:11:40
      30s  202 reached Aby 6m40s late, at 1970-01-01 07:14:40
    """
  expect_causes(spells, "101 Aby Carr 07:00, 202 Carr Aby 07:01", expected)
}

test "a wait for a punctual train goes to the train's own causes, and then is new" with scenarios {
  spells: List<Text> = [
    "A1 06:58-07:02:10, T1 07:02-07:05:10, B2 07:05-07:11:40, C2 07:06-07:08:10",
    "T2 07:08-07:11:10, B1 07:11-07:12:10, T2 07:11:30-07:14:10, T1 07:12-07:15:10",
    "C1 07:14-07:16, A2 07:15-07:17",
  ]
  expected = """
    1 of 2 arrivals late, by 7m in all. Not counted: 0 unfinished, 0 not seen.

    BY TRAIN
    train          causes  total  knock-on
    101                 1     4m        0s
    (other waits)       1     3m        0s

    BY PLACE
    place  causes  total  knock-on
    Aby         1     4m        0s
    Bruck       1     3m        0s

    CAUSES
    4m from 101 at Aby, leaving late, at 1970-01-01 07:02:00
      4m  101 reached Carr 7m late, at 1970-01-01 07:14:00

    3m from 101 at Bruck, waiting for 202, at 1970-01-01 07:11:30
      3m  101 reached Carr 7m late, at 1970-01-01 07:14:00
    """
  expect_causes(spells, "101 Aby Carr 07:00, 202 Carr Aby 07:08", expected)
}

test "an occupation is one cause, and is knock-on only for trains that it didn't hold"
    with scenarios {
  spells: List<Text> = [
    "C2 06:50-07:14, A1 06:58-07:00:10, T1 07:00-07:03:10, T2 07:01-07:10, B2 07:03-07:10:30",
    "T2 07:10:20-07:13:30, C1 07:13:20-07:14:20, T2 07:13:50-07:17, C2 07:14:40-07:17:30",
    "B1 07:16:50-07:18, T2 07:17:20-07:20:30, T1 07:17:50-07:21, B2 07:20:20-07:21:30",
    "A2 07:20:50-07:21:50, T1 07:21:20-07:24:30, A1 07:24:20-07:26:20",
  ]
  expected = """
    3 of 3 arrivals late, by 20m30s in all. Not counted: 0 unfinished, 0 not seen.

    BY TRAIN
    train          causes   total  knock-on
    (unexplained)       1  19m30s        2m
    101                 1     20s        0s
    202                 1     20s        0s
    204                 1     20s        0s

    BY PLACE
    place  causes   total  knock-on
    T2          1  19m30s        2m
    Carr        2     40s        0s
    Bruck       1     20s        0s

    CAUSES
    19m30s from unexplained occupancy of T2, at 1970-01-01 07:01:00
          6m  101 reached Carr 6m20s late, at 1970-01-01 07:13:20
      11m30s  202 reached Aby 11m50s late, at 1970-01-01 07:20:50
          2m  204 reached Aby 2m20s late, at 1970-01-01 07:24:20

    20s from 101 at Bruck, losing time, at 1970-01-01 07:10:20
      20s  101 reached Carr 6m20s late, at 1970-01-01 07:13:20

    20s from 202 at Carr, leaving late, at 1970-01-01 07:13:50
      20s  202 reached Aby 11m50s late, at 1970-01-01 07:20:50

    20s from 204 at Carr, leaving late, at 1970-01-01 07:17:20
      20s  204 reached Aby 2m20s late, at 1970-01-01 07:24:20
    """
  expect_causes(spells, "101 Aby Carr 07:00, 202 Carr Aby 07:02, 204 Carr Aby 07:15", expected)
}

test "a wait for an unlisted train is a new cause, which coming in hands on" with scenarios {
  spells: List<Text> = [
    "A1 06:58-07:01:10, C2 07:00-07:03:10, T1 07:01-07:04:10, T2 07:03-07:12:10",
    "B2 07:04-07:12:20, B1 07:12-07:13:10, T2 07:12:10-07:15:20, T1 07:13-07:16:10",
    "C1 07:15:10-07:17:20, A2 07:16-07:18, T2 07:17:10-07:20:20, B1 07:20:10-07:21:20",
    "T1 07:21:10-07:24:20, A1 07:24:10-07:26:10",
  ]
  expected = """
    2 of 2 arrivals late, by 13m20s in all. Not counted: 0 unfinished, 0 not seen.

    BY TRAIN
    train       causes   total  knock-on
    (unlisted)       1  10m20s     3m10s
    102              1      2m        0s
    101              1      1m        0s

    BY PLACE
    place  causes   total  knock-on
    Bruck       1  10m20s     3m10s
    Carr        1      2m        0s
    Aby         1      1m        0s

    CAUSES
    10m20s from 101 at Bruck, waiting for unlisted #1, at 1970-01-01 07:12:10
      7m10s  101 reached Carr 8m10s late, at 1970-01-01 07:15:10
      3m10s  102 reached Aby 5m10s late, at 1970-01-01 07:24:10

    2m from 102 at Carr, leaving late, at 1970-01-01 07:17:10
      2m  102 reached Aby 5m10s late, at 1970-01-01 07:24:10

    1m from 101 at Aby, leaving late, at 1970-01-01 07:01:00
      1m  101 reached Carr 8m10s late, at 1970-01-01 07:15:10
    """
  expect_causes(spells, "101 Aby Carr 07:00, 102 Carr Aby 07:12", expected)
}

test "nothing is copied from a train that's less late than --late" with scenarios {
  spells: List<Text> = [
    "C2 06:55-06:57:10, T2 06:57-07:00:10, A1 06:58-07:03:10, B2 07:00-07:06:20",
    "T1 07:03-07:06:10, B1 07:06-07:07:10, T1 07:06:10-07:09:20, T2 07:07-07:10:10",
    "A2 07:09:10-07:11:10, C1 07:10-07:12",
  ]
  expected = """
    1 of 2 arrivals late, by 5m10s in all. Not counted: 0 unfinished, 0 not seen.

    BY TRAIN
    train          causes  total  knock-on
    (other waits)       1  5m10s        0s

    BY PLACE
    place  causes  total  knock-on
    Bruck       1  5m10s        0s

    CAUSES
    5m10s from 202 at Bruck, waiting for 101, at 1970-01-01 07:06:10
      5m10s  202 reached Aby 5m10s late, at 1970-01-01 07:09:10
    """
  expect_causes(spells, "101 Aby Carr 07:00, 202 Carr Aby 06:57", expected, "--late 5m")
}

test "an unfinished journey hands on its causes, and a train's row covers all days" with scenarios {
  spells: List<Text> = [
    "C2 06:57-06:59:10, A1 06:58-07:05:10, T2 06:59-07:02:10, B2 07:02-07:08:20",
    "T1 07:05-07:08:10, B1 07:08-07:18, T1 07:08:10-07:11:20, A2 07:11:10-07:13:10",
    "A1 111480-111730, T1 111720-111910, B1 111900-112090, T2 112080-112210, C1 112200-112320",
  ]
  expected = """
    2 of 2 arrivals late, by 7m10s in all. Not counted: 1 unfinished, 0 not seen.

    BY TRAIN
    train  causes  total  knock-on
    101         3  7m10s     4m10s

    BY PLACE
    place  causes  total  knock-on
    Aby         2  6m10s     4m10s
    Bruck       1     1m        0s

    CAUSES
    4m10s from 101 at Aby, leaving late, at 1970-01-01 07:05:00
      4m10s  202 reached Aby 4m10s late, at 1970-01-01 07:11:10

    2m from 101 at Aby, leaving late, at 1970-01-02 07:02:00
      2m  101 reached Carr 3m late, at 1970-01-02 07:10:00

    1m from 101 at Bruck, losing time, at 1970-01-02 07:08:00
      1m  101 reached Carr 3m late, at 1970-01-02 07:10:00
    """
  expect_causes(spells, "101 Aby Carr 07:00, 202 Carr Aby 07:00, 101 Aby Carr 111600", expected)
}

test "a flicker in mid-wait doesn't hand a cause on twice" with scenarios {
  spells: List<Text> = [
    "C2 06:52-06:54:10, T2 06:54-06:57:10, B2 06:57-07:05:20, A1 06:58-07:02:10",
    "T1 07:00:30-07:00:33, T1 07:02-07:05:10, B1 07:05-07:06:10, T1 07:05:10-07:08:20",
    "T2 07:06-07:09:10, A2 07:08:10-07:10:10, C1 07:09-07:11",
  ]
  expected = """
    2 of 2 arrivals late, by 9m10s in all. Not counted: 0 unfinished, 0 not seen.

    BY TRAIN
    train          causes  total  knock-on
    (other waits)       1  5m07s        0s
    101                 1  3m54s     1m57s
    (unexplained)       1     9s        0s

    BY PLACE
    place  causes  total  knock-on
    Bruck       1  5m07s        0s
    Aby         1  3m54s     1m57s
    T1          1     9s        0s

    CAUSES
    5m07s from 202 at Bruck, waiting for 101, at 1970-01-01 07:05:10
      5m07s  202 reached Aby 7m10s late, at 1970-01-01 07:08:10

    3m54s from 101 at Aby, leaving late, at 1970-01-01 07:02:00
      1m57s  202 reached Aby 7m10s late, at 1970-01-01 07:08:10
      1m57s  101 reached Carr 2m late, at 1970-01-01 07:09:00

    9s from unexplained occupancy of T1, at 1970-01-01 07:00:30
      6s  202 reached Aby 7m10s late, at 1970-01-01 07:08:10
      3s  101 reached Carr 2m late, at 1970-01-01 07:09:00
    """
  expect_causes(spells, "101 Aby Carr 07:00, 202 Carr Aby 06:54", expected)
}

test "with no late arrival, each part of the ranking says none" with scenarios {
  spells: List<Text> = [
    "A1 06:58-07:01:40, T1 07:01:30-07:04:10, B1 07:04-07:05:10, T2 07:05-07:07:40",
    "C1 07:07:30-07:09:30",
  ]
  expected = """
    0 of 1 arrivals late, by 0s in all. Not counted: 0 unfinished, 0 not seen.

    BY TRAIN
    none

    BY PLACE
    none

    CAUSES
    none
    """
  expect_causes(spells, "101 Aby Carr 07:00", expected)
}
