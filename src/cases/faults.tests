// What the command makes of flickers and lost records.
import server/scenarios
import ../fixtures { long_line, short_line }
import ../main { departures, on_line, printed }

test "a power dip along the line takes no train's name" with scenarios {
  dip = "A1 T1 T2 B1 T3 C1 T4 D1".words().map(section => "{section} 07:00-07:00:03")
  late: List<Text> = [
    "A2 07:05-07:10, T1 07:10-07:13, T2 07:13-07:16, B1 07:16-07:17, T3 07:17-07:22",
    "C1 07:22-07:23, T4 07:23-07:27, D1 07:27-",
  ]
  on_line(long_line, dip + late, "101 Aby Dale 07:00", () => {
    expect departures() == "101 10m late; not seen: none"
    expect printed("LATE ARRIVALS")
      == "101 reached Dale 10m late, at 1970-01-01 07:27:00\n  +10m  at Aby, leaving late"
    expect printed("UNEXPLAINED OCCUPANCY") == """
      1970-01-01 07:00:00  A1  occupied until 1970-01-01 07:00:03
      1970-01-01 07:00:00  T1  occupied until 1970-01-01 07:00:03
      1970-01-01 07:00:00  T2  occupied until 1970-01-01 07:00:03
      1970-01-01 07:00:00  B1  occupied until 1970-01-01 07:00:03
      1970-01-01 07:00:00  T3  occupied until 1970-01-01 07:00:03
      1970-01-01 07:00:00  C1  occupied until 1970-01-01 07:00:03
      1970-01-01 07:00:00  T4  occupied until 1970-01-01 07:00:03
      1970-01-01 07:00:00  D1  occupied until 1970-01-01 07:00:03
      """
  })
}

test "two flickers don't hide a cancellation" with scenarios {
  on_line(long_line, ["B1 08:00-08:00:02, T3 08:00:02-08:00:04"], "301 Bruck Dale 07:00", () => {
    expect printed("JOURNEYS") == "none"
    expect printed("DEPARTURES NOT SEEN") == "1970-01-01 07:00:00  301  Bruck to Dale"
    expect printed("UNEXPLAINED OCCUPANCY") == """
      1970-01-01 08:00:00  B1  occupied until 1970-01-01 08:00:02
      1970-01-01 08:00:02  T3  occupied until 1970-01-01 08:00:04
      """
  })
}

test "a wait around a fault lasts until the other train has cleared the way" with scenarios {
  trains: List<Text> = [
    "A1 06:59-07:00:10, T1 07:00-07:03:10, B2 07:03-07:13:40, T2 07:13:30-07:16:40, "
      + "C2 07:16:30-07:18:30",
    "T2 07:08-07:08:05",
    "C1 07:09-07:10:10, T2 07:10-07:13:10, B1 07:13-07:14:10, T1 07:14-07:17:10, A1 07:17-07:19",
  ]
  on_line(short_line, trains, "101 Aby Carr 07:00, 202 Carr Aby 07:00", () => {
    expect printed("MEETINGS")
      == "1970-01-01 07:13:00  Bruck  101 waited 9m05s on the side track B2 for 202 to cross"
    expect printed("LATE ARRIVALS") == """
      101 reached Carr 9m30s late, at 1970-01-01 07:16:30
           +4m  at Bruck, waiting for 202
           +5s  at Bruck, held by unexplained occupancy of T2
        +5m05s  at Bruck, waiting for 202
          +20s  lost on the way, on balance
        202 reached Bruck 10m late, at 1970-01-01 07:13:00
          +10m  at Carr, leaving late

      202 reached Aby 10m late, at 1970-01-01 07:17:00
        +10m  at Carr, leaving late
      """
    expect printed("UNEXPLAINED OCCUPANCY")
      == "1970-01-01 07:08:00  T2  occupied until 1970-01-01 07:08:05"
  })
}

test "a trace gives a punctual train once, though a flicker divides the wait for it"
    with scenarios {
  trains: List<Text> = [
    "A1 06:50-07:07, T1 07:07-07:10, T2 07:10-07:13, B1 07:13-",
    "B2 06:50-07:00, T2 07:00-07:03, T1 07:03-07:06, A2 07:06-",
    "T1 07:01-07:01:03",
  ]
  on_line(long_line, trains, "101 Aby Bruck 07:00, 202 Bruck Aby 07:00", () => {
    expect printed("MEETINGS")
      == "1970-01-01 07:06:00  Aby  101 waited 5m57s on the main track A1 for 202 to cross"
    expect printed("LATE ARRIVALS") == """
      101 reached Bruck 7m late, at 1970-01-01 07:13:00
           +1m  at Aby, waiting for 202
           +3s  at Aby, held by unexplained occupancy of T1
        +4m57s  at Aby, waiting for 202
           +1m  at Aby, leaving late
        202 reached Aby on time, at 1970-01-01 07:06:00
      """
  })
}

// The file runs backward in time, has one row twice, and lacks the first train's clear of T1.
test "records that are lost, doubled or out of order cost no train its journey" with scenarios {
  spells: List<Text> = [
    "C2 08:30-, C2 08:20-, C1 -08:09, T2 -08:07:10, C1 08:07-, B1 -08:04:10, T2 08:04-",
    "T1 -08:03:10, B1 08:03-, B1 08:03-, A1 -08:00:10, T1 08:00-, A1 07:59-, B2 -07:30",
    "C1 -07:09, T2 -07:07:10, C1 07:07-, B1 -07:04:10, T2 07:04-, B1 07:03-, A1 -07:00:10",
    "T1 07:00-, B2 -06:50",
  ]
  on_line(short_line, spells, "101 Aby Carr 07:00, 103 Aby Carr 08:00", () => {
    expect departures() == "101 on time, 103 on time; not seen: none"
    expect printed("JOURNEYS").count("lost 0s, gained 0s, arrived on time.") == 2
    expect printed("UNEXPLAINED OCCUPANCY") == """
      1970-01-01 06:50:00  B2  occupied from before the records until 1970-01-01 06:50:00
      1970-01-01 08:20:00  C2  occupied until a clear that's missing
      1970-01-01 08:30:00  C2  occupied until the records end
      """
    expect printed("MISSING RECORDS") == """
      1970-01-01 07:30:00  B2  clear again on line 15, with no "occupied" between
      1970-01-01 08:00:00  T1  occupied again on line 13, with no "clear" between
      1970-01-01 08:30:00  C2  occupied again on line 2, with no "clear" between
      """
  })
}
