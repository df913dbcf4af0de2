import ./fixtures

// Each root's time, wording, place and owner, and the trains that it delayed directly.
fn found(spells: Str, rows: Str) -> List<Text> {
  day = fixtures.day(spells, rows)
  findings = day.findings()
  find(findings).all.map(root => {
    owner = match root.owner {
      :train(name) => name
      else => "{root.owner}"
    }

    delayed = root.delayed.map(journey => findings.names[journey]).join(" ")
    "{root.time}; {root.wording}; {root.place}; {owner}; {delayed}"
  })
}

test "each loss is a cause from when its train left, in order of time and then of wording" {
  expect found(fixtures.crossing, "1 Aby Carr 30, 2 Carr Aby 660") == [
    "60; 1 at Aby, leaving late; Aby; 1; 1",
    "930; 1 at Bruck, losing time; Bruck; 1; 1",
    "930; 1 at Bruck, waiting for 2; Bruck; other_waits; 1",
  ]
}

test "using up early running is no cause, and a wait for an unlisted train is filed apart" {
  expect found(fixtures.crossing, "1 Aby Carr 90") == [
    "930; 1 at Bruck, losing time; Bruck; 1; 1",
    "930; 1 at Bruck, waiting for unlisted #1; Bruck; unlisted; 1",
  ]
}

test "coming in as a train is a wait for it" {
  spells = "B1 0-315, AB 300-555, A1 540-715, AB 700-"
  expect found(spells, "1 Aby Carr 400")[0]
    == "700; 1 at Aby, coming in as unlisted #1; Aby; unlisted; 1"
  expect found(spells, "2 Bruck Aby 300, 1 Aby Carr 400")[0]
    == "700; 1 at Aby, coming in as 2; Aby; other_waits; 1"
}

test "a wait that a fault divides is one cause" {
  expect found("{fixtures.crossing}, BC 600-605", "1 Aby Carr 60, 2 Carr Aby 660") == [
    "600; unexplained occupancy of BC; BC; unexplained; 1",
    "930; 1 at Bruck, losing time; Bruck; 1; 1",
    "930; 1 at Bruck, waiting for 2; Bruck; other_waits; 1",
  ]
}

test "an occupation is one cause for all that it held, at its section's place" {
  spells = "B2 100-500, A1 0-75, AB 60-515, B2 501-700, C1 0-75, BC 60-725, B2 710-"
  expect found(spells, "1 Aby Bruck 60, 2 Carr Bruck 60")[0]
    == "100; unexplained occupancy of B2; Bruck; unexplained; 1 2"
}
