// How the command traces late arrivals.
import server/scenarios
import ../fixtures { due_at, even_line, short_line, to_carr }
import ../main { departures, on_line, printed }

test "a late arrival is traced to the train that started it" with scenarios {
  on_line(even_line, [fixtures.crossing], "1 Aby Carr 60, 2 Carr Aby 360", () => {
    expect printed("LATE ARRIVALS") == """
      1 reached Carr 9m30s late, at 1970-01-01 00:19:30
        +9m15s  at Bruck, waiting for 2
          +15s  lost on the way, on balance
        2 reached Bruck 5m late, at 1970-01-01 00:15:00
          +5m  at Carr, leaving late

      2 reached Aby 5m late, at 1970-01-01 00:20:00
        +5m  at Carr, leaving late
      """
  })
}

test "--late says which arrivals are traced, and where a trace stops" with scenarios {
  on_line(even_line, [fixtures.crossing], "1 Aby Carr 60, 2 Carr Aby 360", () => {
    expect printed("LATE ARRIVALS", "--late 570s")
      .ends_with("on balance\n  2 reached Bruck 5m late, at 1970-01-01 00:15:00")
    expect printed("LATE ARRIVALS", "--late 571s") == "none"
  })
}

test "a wait for a late train is traced to it, and not to the next one due" with scenarios {
  waiting = "C2 25080-25210, T2 25200-25390, B2 25380-26020, T1 26010-26200, A2 26190-26310"
  on_line(
    short_line,
    [waiting, to_carr(10), to_carr(20)],
    "{due_at([0, 10])}, 202 Carr Aby 25200",
    () => {
      expect departures() == "202 on time, 101 10m late, 103 10m late; not seen: none"
      expect printed("MEETINGS")
        == "1970-01-01 07:13:00  Bruck  202 waited 9m10s on the side track B2 for 101 to cross"
      expect printed("LATE ARRIVALS") == """
        202 reached Aby 9m30s late, at 1970-01-01 07:16:30
          +9m10s  at Bruck, waiting for 101
            +20s  lost on the way, on balance
          101 reached Bruck 10m late, at 1970-01-01 07:13:00
            +10m  at Aby, leaving late

        101 reached Carr 10m late, at 1970-01-01 07:17:00
          +10m  at Aby, leaving late

        103 reached Carr 10m late, at 1970-01-01 07:27:00
          +10m  at Aby, leaving late
        """
    },
  )
}
