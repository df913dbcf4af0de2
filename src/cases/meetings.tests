// The meetings that the command lists.
import server/scenarios
import ../fixtures { due_at, even_line, long_line, short_line, to_carr }
import ../main { on_line, printed }

test "a meeting says who waited where, and for whom" with scenarios {
  on_line(even_line, [fixtures.crossing], "1 Aby Carr 60", () => {
    expect printed("MEETINGS")
      == "1970-01-01 00:15:00  Bruck  1 waited 9m15s on the side track B2 for unlisted #1 to cross"
  })
}

test "on double track, two trains cross beside a crossover without waiting" with scenarios {
  layout = """
    main,side,place,seconds,crossover
    A1,A2,Aby,60,
    M1,M2,,120,
    N1,N2,,120,yes
    C1,C2,Carr,60,
    """
  trains: List<Text> = [
    "A1 06:58-07:00:10, M1 07:00-07:02:10, N2 07:02-07:04:10, C2 07:04-07:06",
    "C1 06:59-07:01:10, N1 07:01-07:03:10, M1 07:03-07:05:10, A1 07:05-07:07",
  ]
  on_line(layout, trains, "101 Aby Carr 07:00 07:06, 202 Carr Aby 07:01", () => {
    expect printed("JOURNEYS").split_text("\n\n").first() == """
      101, Aby to Carr, 1970-01-01
        section  place        in        out       late  change
        A1       Aby                    07:00:00    0s
        M1                    07:00:00  07:02:00   -1m  -1m gained
        N2       (side)       07:02:00  07:04:00   -2m  -1m gained
        C2       Carr (side)  07:04:00
        Left on time, lost 0s, gained 2m, arrived 2m early.
      """
    expect printed("MEETINGS")
      == "1970-01-01 07:02:00  N1  202 on the main track N1 crossed 101 without waiting for it"
    expect printed("LATE ARRIVALS") == "none"
  })
}

test "a wait to be overtaken by a train that appears at the loop is a meeting" with scenarios {
  trains: List<Text> = [
    "A2 06:55-07:09, T1 07:09-07:12, T2 07:12-07:15, B2 07:15-07:20",
    "A1 07:04-07:05, T1 07:05-07:08, T2 07:08-07:11, B1 07:11-07:12, T3 07:12-07:17",
    "C1 07:17-07:18, T4 07:18-07:22, D1 07:22-07:25",
    "A1 07:55-08:00, T1 08:00-08:03, T2 08:03-08:06, B2 08:06-08:15:20, T3 08:15:20-08:20:20",
    "C2 08:20:20-08:25",
    "B1 08:08-08:10, T3 08:10-08:15, C1 08:15-08:16, T4 08:16-08:20, D1 08:20-08:25",
  ]
  rows = "101 Aby Bruck 07:00, 103 Aby Dale 07:05, 105 Aby Carr 08:00, 301 Bruck Dale 08:10"
  on_line(long_line, trains, rows, () => {
    expect printed("MEETINGS") == """
      1970-01-01 07:04:00  Aby    101 waited 8m on the side track A2 for 103 to overtake
      1970-01-01 08:08:00  Bruck  105 waited 8m on the side track B2 for 301 to overtake
      """
    expect printed("LATE ARRIVALS") == """
      101 reached Bruck 9m late, at 1970-01-01 07:15:00
        +8m  at Aby, waiting for 103
        +1m  at Aby, leaving late
        103 reached T2 on time, at 1970-01-01 07:08:00

      105 reached Carr 8m20s late, at 1970-01-01 08:20:20
         +8m  at Bruck, waiting for 301
        +20s  lost on the way, on balance
        301 reached Carr on time, at 1970-01-01 08:15:00
      """
  })
}

test "a train that's still in a loop when the records end has its meetings listed" with scenarios {
  trains: List<Text> = [
    "A1 06:59-07:00:10, T1 07:00-07:03:10, B2 07:03-",
    "C1 07:04-07:05:10, T2 07:05-07:08:10, B1 07:08-07:09:10, T1 07:09-07:12:10, A2 07:12-07:14",
    to_carr(20),
  ]
  on_line(short_line, trains, "{due_at([0, 20])}, 202 Carr Aby 07:05", () => {
    expect printed("MEETINGS") == """
      1970-01-01 07:08:00  Bruck  101 on the side track B2 crossed 202, and is still there when the records end
      1970-01-01 07:23:00  Bruck  101 on the side track B2 was overtaken by 103, and is still there when the records end
      """
    expect not printed("JOURNEYS").contains("waiting") and printed("LATE ARRIVALS") == "none"
  })
}
