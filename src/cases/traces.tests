// How the command traces late arrivals.
import server/scenarios
import ../fixtures { due_at, even_line, past_seven, short_line, to_carr }
import ../main { departures, on_line, printed }

test "a late arrival is traced to the train that started it" with scenarios {
  on_line(even_line, [fixtures.crossing], "1 Aby Carr 60, 2 Carr Aby 360", () => {
    expect printed("LATE ARRIVALS") == """
      1 reached Carr 9m30s late, at 1970-01-01 00:19:30
        +9m15s  at Bruck, waiting for 2
          +15s  lost on the way, on balance
        2 reached Bruck 5m late, at 1970-01-01 00:15:00
          +5m  at Carr, leaving late

      2 reached Aby 5m late, at 1970-01-01 00:20:00
        +5m  at Carr, leaving late
      """
  })
}

test "--late says which arrivals are traced, and where a trace stops" with scenarios {
  on_line(even_line, [fixtures.crossing], "1 Aby Carr 60, 2 Carr Aby 360", () => {
    expect printed("LATE ARRIVALS", "--late 570s")
      .ends_with("on balance\n  2 reached Bruck 5m late, at 1970-01-01 00:15:00")
    expect printed("LATE ARRIVALS", "--late 571s") == "none"
  })
}

test "a wait for a late train is traced to it, and not to the next one due" with scenarios {
  waiting = "C2 25080-25210, T2 25200-25390, B2 25380-26020, T1 26010-26200, A2 26190-26310"
  on_line(
    short_line,
    [waiting, to_carr(10), to_carr(20)],
    "{due_at([0, 10])}, 202 Carr Aby 25200",
    () => {
      expect departures() == "202 on time, 101 10m late, 103 10m late; not seen: none"
      expect printed("MEETINGS")
        == "1970-01-01 07:13:00  Bruck  202 waited 9m10s on the side track B2 for 101 to cross"
      expect printed("LATE ARRIVALS") == """
        202 reached Aby 9m30s late, at 1970-01-01 07:16:30
          +9m10s  at Bruck, waiting for 101
            +20s  lost on the way, on balance
          101 reached Bruck 10m late, at 1970-01-01 07:13:00
            +10m  at Aby, leaving late

        101 reached Carr 10m late, at 1970-01-01 07:17:00
          +10m  at Aby, leaving late

        103 reached Carr 10m late, at 1970-01-01 07:27:00
          +10m  at Aby, leaving late
        """
    },
  )
}

test "an early train uses up its early running before it waits for another" with scenarios {
  trains: List<Text> = [
    "A1 06:55-06:58:10, T1 06:58-07:01:10, B2 07:01-07:06:40, T2 07:06:30-07:09:40",
    "C2 07:09:30-07:11:30",
    "C1 07:01:30-07:03:10, T2 07:03-07:06:10, B1 07:06-07:07:10, T1 07:07-07:10:10, A1 07:10-07:12",
  ]
  on_line(short_line, trains, "101 Aby Carr 07:00, 202 Carr Aby 07:03", () => {
    expect printed("JOURNEYS").split_text("\n\n").first() == """
      101, Aby to Carr, 1970-01-01
        section  place         in        out         late  change
        A1       Aby                     06:58:00     -2m  -2m leaving early
        T1                     06:58:00  07:01:00     -2m
        B2       Bruck (side)  07:01:00  07:06:30  +2m30s  +2m using up early running, +2m10s waiting for 202, +20s lost
        T2                     07:06:30  07:09:30  +2m30s
        C2       Carr (side)   07:09:30
        Left 2m early, lost 4m30s, gained 0s, arrived 2m30s late.
      """
    expect printed("MEETINGS")
      == "1970-01-01 07:06:00  Bruck  101 waited 4m10s on the side track B2 for 202 to cross"
    expect printed("LATE ARRIVALS") == """
      101 reached Carr 2m30s late, at 1970-01-01 07:09:30
           -2m  at Aby, leaving early
           +2m  at Bruck, using up early running
        +2m10s  at Bruck, waiting for 202
          +20s  lost on the way, on balance
        202 reached Bruck on time, at 1970-01-01 07:06:00
      """
  })
}

// One train shuttles every five minutes, as 1 to 12, and is always 3m late.
test "a trace refers to an earlier one only after ten links" with scenarios {
  var spells: List<Text> = ["A 07:00-07:03:10"], rows = List<Text>()
  for trip in 1..=12 {
    left = past_seven(5 * trip - 2)
    (route, platform) = if trip % 2 == 1 { ("Aby Bruck", "B") } else { ("Bruck Aby", "A") }
    cleared = if trip == 12 { past_seven(64) } else { left + 310 }
    spells.push("T {left}-{left + 250}, {platform} {left + 240}-{cleared}")
    rows.push("{trip} {route} {left - 180}")
  }

  layout = "main,side,place,seconds\nA,,Aby,60\nT,,,240\nB,,Bruck,60\n"
  on_line(layout, spells, rows.join(","), () => {
    traces = printed("LATE ARRIVALS").split_text("\n\n").list()
    expect traces.map(each => each.count(" reached ")) == [1, 2, 3, 4, 5, 6, 7, 8, 9, 10, 11, 11]
    expect not traces[..11].any(each => each.contains("traced farther"))
    expect traces[11].lines().last_items(4) == [
      "  2 reached Aby 3m late, at 1970-01-01 07:12:00",
      "    +2m  at Bruck, coming in as 1",
      "    +1m  at Bruck, leaving late",
      "         traced farther above, under 2 at 1970-01-01 07:12:00",
    ]
  })
}
