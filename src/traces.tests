import ./fixtures

fn traced(spells: Str, rows: Str) -> List<Text> {
  day = fixtures.day(spells, rows)
  all = day.traffic.journeys
  late_arrivals(all, day.findings().ledgers, 60).map(
    each => each.links
      .map(link => {
        onward = link.continued_in.map(other => " see {all[other].service?.name else "?"}") else ""
        "{all[link.reached.journey].service?.name else "?"}{onward}"
      })
      .join(" < ")
  )
}

test "a trace ends at a train that was on time, or that isn't in the timetable" {
  expect traced(fixtures.crossing, "1 Aby Carr 60, 2 Carr Aby 660") == ["1 < 2"]
  expect traced(fixtures.crossing, "1 Aby Carr 60") == ["1"]
}

test "a wait that the timetable allows for makes nobody late" {
  expect traced(fixtures.crossing, "1 Aby Bruck 60, 1 Bruck Carr 930, 2 Carr Aby 660") == []
}

test "a train that never arrives isn't a late arrival" {
  expect traced(fixtures.crossing, "1 Aby Dale 60, 2 Carr Aby 660") == []
}

// One train shuttles between Aby and Bruck, and is always 200 seconds late.
fn shuttle(trips: Int) -> List<Text> {
  var spells: List<Text> = ["A1 0-215"], rows = List<Text>()
  for trip in 0..trips {
    left = 200 + 300 * trip
    (route, platform) = if trip % 2 == 0 { ("Aby Bruck", "B1") } else { ("Bruck Aby", "A1") }
    spells.push("AB {left}-{left + 255}, {platform} {left + 240}-{left + 315}")
    rows.push("{trip + 1} {route} {left - 200}")
  }

  traced(spells.join(","), rows.join(","))
}

test "a delay is traced through the journeys that a train made before" {
  expect shuttle(3) == ["1", "2 < 1", "3 < 2 < 1"]
}

test "a long trace refers to an earlier one" {
  expect shuttle(13)[12] == "13 < 12 < 11 < 10 < 9 < 8 < 7 < 6 < 5 < 4 < 3 see 3"
}
