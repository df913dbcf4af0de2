import ./fixtures

fn identified(spells: Str, rows: Str) -> Text {
  line = fixtures.line()
  traffic = fixtures.traffic(spells, rows)
  found = traffic.journeys.map(journey => {
    sections = journey.stays.map(stay => line.name(stay.section)).join(" ")
    "{journey.service?.name else "?"}: {sections}"
  })

  unseen = traffic.unseen.map(service => "unseen {service.name}")
  odd = traffic.unexplained.map(stay => "unexplained {line.name(stay.section)}")
  (found + unseen + odd).join(", ")
}

const to_bruck = "A1 0-75, AB 60-315, B1 300-675"

test "a train is named by where, when and which way it leaves" {
  expect identified(to_bruck, "1 Aby Bruck 60") == "1: A1 AB B1"
  expect identified(to_bruck, "1 Aby Bruck 9000, 2 Bruck Aby 60")
    == "?: A1 AB B1, unseen 2, unseen 1"
}

test "a train that turns back or goes on takes a new name" {
  expect identified("{to_bruck}, AB 660-915, A2 900-", "1 Aby Bruck 60, 2 Bruck Aby 660")
    == "1: A1 AB B1, 2: B1 AB A2"
  onward = "{to_bruck}, BC 660-915, C1 900-"
  expect identified(onward, "1 Aby Bruck 60, 3 Bruck Carr 660") == "1: A1 AB B1, 3: B1 BC C1"
  expect identified(onward, "1 Aby Bruck 60") == "1: A1 AB B1, ?: B1 BC C1"
}

test "a train that passes through doesn't take the name of one that starts there" {
  expect identified("{to_bruck}, BC 660-915, C1 900-", "3 Bruck Carr 660")
    == "?: A1 AB B1 BC C1, unseen 3"
}

test "trains that leave out of order are told apart by where they go" {
  second = "A2 400-515, AB 500-755, B2 740-1015, BC 1000-1255, C1 1240-"
  expect identified("{to_bruck}, {second}", "1 Aby Carr 0, 3 Aby Bruck 60")
    == "3: A1 AB B1, 1: A2 AB B2 BC C1"
}

test "a train that's lost keeps its name, and where it shows up again is unexplained" {
  expect identified("A1 0-75, AB 60-315, BC 360-615, C1 600-", "1 Aby Carr 60")
    == "1: A1 AB, ?: BC C1, unexplained BC"
}

test "a train may begin in mid-line only by the timetable, or before the records" {
  expect identified("B1 0-75, BC 60-", "3 Bruck Carr 60") == "3: B1 BC"
  expect identified("B1 -75, BC 60-", "") == "?: B1 BC"
  expect identified("B1 0-75, BC 60-", "") == "?: B1 BC, unexplained B1"
}

test "an occupation that comes from nowhere and goes nowhere is unexplained, even at an end" {
  expect identified("BC 0-5, A1 10-600, D1 -20", "")
    == "unexplained D1, unexplained BC, unexplained A1"
}
