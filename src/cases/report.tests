// How the command prints journeys, and what fits in none.
import server/scenarios
import ../fixtures { even_line }
import ../main { on_line, printed }

test "a journey shows each gain and loss, and they add up" with scenarios {
  on_line(even_line, [fixtures.crossing], "1 Aby Carr 30 660", () => {
    expect printed("JOURNEYS") == """
      1, Aby to Carr, 1970-01-01
        section  place         in        out         late  change
        A1       Aby                     00:01:00    +30s  +30s leaving late
        AB                     00:01:00  00:05:00    -10s  -40s gained
        B2       Bruck (side)  00:05:00  00:15:30  +9m10s  +10s using up early running, +8m55s waiting for unlisted #1, +15s lost
        BC                     00:15:30  00:19:30  +8m30s  -40s gained
        C1       Carr          00:19:30
        Left 30s late, lost 9m20s, gained 1m20s, arrived 8m30s late.

      unlisted #1, Carr to Aby, 1970-01-01
        section  place        in        out
        C2       Carr (side)            00:11:00
        BC                    00:11:00  00:15:00
        B1       Bruck        00:15:00  00:16:00
        AB                    00:16:00  00:20:00
        A2       Aby (side)   00:20:00
      """
  })
}

test "a journey that stops short says so" with scenarios {
  spells = "A1 0-75, AB 60-315, D2 100-215, CD 200-"
  on_line(even_line, [spells], "1 Aby Carr 60, 2 Dale Aby 200", () => {
    expect printed("JOURNEYS").contains("entered AB on time. Not followed any farther.")
    expect printed("JOURNEYS").ends_with("entered CD on time. Still there when the records end.")
  })
}

test "what doesn't fit is listed" with scenarios {
  on_line(even_line, ["BC 10-15, BC -30, D1 -5, C2 100-, C2 110-"], "1 Aby Carr 60", () => {
    expect printed("JOURNEYS") == "none"
    expect printed("DEPARTURES NOT SEEN") == "1970-01-01 00:01:00  1  Aby to Carr"
    expect printed("UNEXPLAINED OCCUPANCY") == """
      1970-01-01 00:00:05  D1  occupied from before the records until 1970-01-01 00:00:05
      1970-01-01 00:00:10  BC  occupied until 1970-01-01 00:00:15
      1970-01-01 00:01:40  C2  occupied until a clear that's missing
      1970-01-01 00:01:50  C2  occupied until the records end
      """
    expect printed("MISSING RECORDS") == """
      1970-01-01 00:00:30  BC  clear again on line 4, with no "occupied" between
      1970-01-01 00:01:50  C2  occupied again on line 7, with no "clear" between
      """
  })
}
