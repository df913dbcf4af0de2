import ./fixtures

// Describes the holds in one stay of the named train.
fn held(spells: Str, rows: Str, name: Str, stay: Size) -> Text {
  day = fixtures.day(spells, rows)
  all = day.traffic.journeys
  journey = all.find_where(each => each.service?.name == name) else panic("it ran")
  holds = day.movements().holds(Step { journey, stay })
  holds
    .map(hold => {
      cause = match hold.cause {
        :train(step) => "train {all[step.journey].service?.name else "?"}"
        :inbound(step) => "inbound {all[step.journey].service?.name else "?"}"
        :unexplained(_) => "unexplained"
        :booked_time => "booked"
      }

      "{cause} {hold.from}-{hold.until}"
    })
    .join(", ")
}

test "a train in a loop is held until the other has cleared the single track" {
  rows = "1 Aby Carr 60, 2 Carr Aby 660"
  expect held(fixtures.crossing, rows, "1", 2) == "train 2 300-915"
  expect held(fixtures.crossing, rows, "2", 2) == ""
  expect held(fixtures.crossing, "1 Aby Carr 60", "1", 2) == "train ? 300-915"
}

test "a train that doesn't go when it can is held only while the other is in front of it" {
  spells = "A1 0-2015, AB 2000-, BC 400-655, B1 640-715, AB 700-955, A2 940-"
  expect held(spells, "1 Aby Carr 60", "1", 0) == "train ? 700-955"

  // But it doesn't have to go before it's due.
  expect held(spells, "1 Aby Carr 1820", "1", 0) == "train ? 0-955"
  expect held(spells, "1 Aby Carr 1819", "1", 0) == "train ? 700-955"
}

test "a train that changes its name in the section ahead is blamed under the new one" {
  first = "A1 0-75, AB 60-315, B1 300-915, BC 900-1155, C1 1140-"
  rows = "1 Aby Bruck 60, 3 Bruck Carr 900, 5 Aby Bruck 400"
  expect held("{first}, A2 300-415, AB 400-945, B1 930-", rows, "5", 1) == "train 3 400-915"
}

test "a train can be held by two others in turn, one of them going its own way" {
  first = "B1 -115, AB 100-355, A2 340-400"
  second = "A2 500-615, AB 600-855, B1 840-"
  expect held("A1 0-915, AB 900-, {first}, {second}", "1 Aby Carr 890", "1", 0)
    == "train ? 0-355, train ? 355-855"
}

test "a fault holds a train only while it lasts" {
  expect held("A1 0-515, AB 200-480, AB 500-", "1 Aby Carr 60", "1", 0) == "unexplained 200-480"
}

test "a train that waits for another is waiting for it before a fault as well as after" {
  expect held("{fixtures.crossing}, BC 600-605", "1 Aby Carr 60, 2 Carr Aby 660", "1", 2)
    == "train 2 300-600, unexplained 600-605, train 2 605-915"
}

test "a train can't leave before it has come in from its last journey" {
  spells = "B1 0-315, AB 300-555, A1 540-715, AB 700-"
  expect held(spells, "2 Bruck Aby 0, 1 Aby Carr 400", "1", 0) == "inbound 2 400-540"
  expect held(spells, "2 Bruck Aby 0, 1 Aby Carr 600", "1", 0) == ""
}

test "a lost clear doesn't make a train seem to be in the way for longer" {
  spells = "A1 0-515, B1 -115, AB 100-, A2 340-400, AB 500-800"
  expect held(spells, "1 Aby Carr 60", "1", 0) == "train ? 0-340"
}
