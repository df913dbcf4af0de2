// Which train the command takes for which departure.
import server/scenarios { write_file }
import ../fixtures { due_at, even_line, past_seven, short_line, to_carr }
import ../main { departures, on_line, printed }

const unseen_101 = "not seen: 1970-01-01 07:00:00  101  Aby to Carr"

test "two late trains that leave in order are named in order" with scenarios {
  on_line(short_line, [to_carr(10), to_carr(20)], due_at([0, 10]), () => {
    expect departures() == "101 10m late, 103 10m late; not seen: none"
  })
}

test "three late trains that leave in order are named in order" with scenarios {
  on_line(short_line, [to_carr(14), to_carr(26), to_carr(39)], due_at([0, 12, 24]), () => {
    expect departures() == "101 14m late, 103 14m late, 105 15m late; not seen: none"
  })
}

test "a train that's still running when the records end is named in order" with scenarios {
  on_line(short_line, [to_carr(8), "A1 26220-26290, T1 26280-"], due_at([0, 10]), () => {
    expect departures() == "101 8m late, 103 8m late; not seen: none"
  })
}

test "--max-delay says how late a train can be and keep its name" with scenarios {
  on_line(even_line, ["A1 0-9015, AB 9000-"], "1 Aby Carr 0", () => {
    expect printed("JOURNEYS").starts_with("unlisted #1, Aby to AB, 1970-01-01\n")
    expect printed("JOURNEYS", "--max-delay 3h").starts_with("1, Aby to Carr, 1970-01-01\n")
  })
}

test "a cancellation and an extra train read as late trains only within --max-delay"
    with scenarios {
  on_line(short_line, [to_carr(60), to_carr(90)], due_at([0, 60]), () => {
    expect departures() == "101 1h00m late, 103 30m late; not seen: none"
    expect departures("--max-delay 1h") == "103 on time, unlisted #1; {unseen_101}"

    write_file("timetable", fixtures.timetable_text("103 Aby Carr {past_seven(60)}"))
    expect departures() == "103 on time, unlisted #1; not seen: none"
  })
}

test "an extra train long after a cancellation renames nothing" with scenarios {
  on_line(short_line, [to_carr(60), to_carr(150)], due_at([0, 60]), () => {
    expect departures() == "103 on time, unlisted #1; {unseen_101}"
  })
}

test "a train that turns back short doesn't take a name out of order" with scenarios {
  and_back = "A1 30540-30610, T1 30600-30790, B1 30780-31210, T1 31200-31390, A1 31380-31500"
  on_line(short_line, [to_carr(60), and_back], due_at([0, 60]), () => {
    expect departures() == "103 on time, unlisted #1, unlisted #2; {unseen_101}"
  })
}

test "a punctual train that goes on under a new name doesn't take a canceled one's" with scenarios {
  spells = "A1 06:59-07:00:10, T1 07:00-07:03:10, B1 07:03-07:05:10, T2 07:05-07:08:10, "
    + "C1 07:08-07:10"
  on_line(
    short_line,
    [spells],
    "901 Aby Carr 06:30, 101 Aby Bruck 07:00, 103 Bruck Carr 07:05",
    () => {
      expect departures()
        == "101 on time, 103 on time; not seen: 1970-01-01 06:30:00  901  Aby to Carr"
      expect printed("LATE ARRIVALS") == "none"
    },
  )
}
