import ./fixtures

// The named train's shares at the end of its journey, largest first.
fn carried(spells: Str, rows: Str, name: Str, late: Int = 60) -> List<Text> {
  day = fixtures.day(spells, rows)
  findings = day.findings()
  found = roots.find(findings)
  journey = findings.names.find(name) else panic("it ran")
  shares = follow(findings.movements, findings.ledgers, found, late).journeys[journey].shares
  shares.offer(shares.total, late: 0).map(each => "{each.seconds} {found.all[each.root].wording}")
}

test "a wait takes the other train's causes, then the train's own, and then is a new one" {
  expect carried(fixtures.crossing, "1 Aby Carr 0, 2 Carr Aby 360", "1") == [
    "300 2 at Carr, leaving late",
    "195 1 at Bruck, waiting for 2",
    "120 1 at Aby, leaving late",
    "15 1 at Bruck, losing time",
  ]
}

test "a wait for an unlisted train is all a new cause, however late the train was" {
  expect carried(fixtures.crossing, "1 Aby Carr 0", "1") == [
    "555 1 at Bruck, waiting for unlisted #1",
    "60 1 at Aby, leaving late",
    "15 1 at Bruck, losing time",
  ]
}

test "what the other train does once it's out of the way isn't handed on" {
  spells = fixtures.crossing.replace("AB 960-1215, A2 1200-", "AB 960-2015, A2 2000-")
  expect carried(spells, "1 Aby Carr 60, 2 Carr Aby 360", "1") == [
    "300 2 at Carr, leaving late",
    "255 1 at Bruck, waiting for 2",
    "15 1 at Bruck, losing time",
  ]
}

test "a train that ends its journey in the way hands on the shares that it arrived with" {
  spells = "A1 0-215, AB 200-455, B1 440-900, A2 300-515, AB 500-915, B1 900-"
  expect carried(spells, "1 Aby Bruck 0, 3 Aby Bruck 500", "3") == ["160 1 at Aby, leaving late"]
}

test "an early train's shares begin once it's due" {
  expect carried(fixtures.crossing, "1 Aby Carr 160, 2 Carr Aby 60", "1")
    == ["455 2 at Carr, leaving late", "15 1 at Bruck, losing time"]
}

// 1 waits 240s, is held 5s and waits 310s. 2 carries 295s of its own, and 5s from the same fault.
test "a wait that a fault divides copies each share once" {
  expect carried("{fixtures.crossing}, BC 600-605", "1 Aby Carr 60, 2 Carr Aby 360", "1") == [
    "295 2 at Carr, leaving late",
    "250 1 at Bruck, waiting for 2",
    "15 1 at Bruck, losing time",
    "10 unexplained occupancy of BC",
  ]
}

// 2 is on time, so the wait goes to 1's own causes. The 100s of the faults aren't yet among them.
test "a divided wait is taken where its first part is, before the faults" {
  spells = "{fixtures.crossing}, BC 500-505, BC 520-615"
  expect carried(spells, "1 Aby Carr 0, 2 Carr Aby 660", "1") == [
    "395 1 at Bruck, waiting for 2",
    "120 1 at Aby, leaving late",
    "95 unexplained occupancy of BC",
    "15 1 at Bruck, losing time",
    "5 unexplained occupancy of BC",
  ]
}

// 1 waits 245s and 305s, and 2's largest share is 325s.
test "a divided wait copies shares that neither of its parts would reach" {
  spells = fixtures.crossing.replace("C2 500-675, BC 660-", "BC 605-610, C2 500-635, BC 620-")
  expect carried(spells, "1 Aby Carr 60, 2 Carr Aby 290", "1") == [
    "325 2 at Carr, leaving late",
    "180 1 at Bruck, waiting for 2",
    "40 2 at BC, losing time",
    "15 1 at Bruck, losing time",
    "10 unexplained occupancy of BC",
  ]
}

// 1 waits for 2, and then each turns back. 3 gets 300s by coming in as 2, and 235s by way of 1
// and 4.
test "a cause is handed on through trains that wait for each other in turn" {
  spells = fixtures.crossing.replace("C1 1170-", "C1 1170-1515").replace("A2 1200-", "A2 1200-1235")
    + ", BC 1500-1755, B1 1740-, AB 1220-1475, B2 1460-1775, BC 1760-2015, C2 2000-"
  rows = "1 Aby Carr 60, 2 Carr Aby 60, 3 Aby Carr 900, 4 Carr Bruck 700"
  expect carried(spells, rows, "3")
    == ["535 2 at Carr, leaving late", "20 3 at Aby, leaving late", "5 3 at Bruck, losing time"]
}
