import random
import ./fixtures { Damage, simulated_day }
import ./railway { Kind }

// Describes each journey, each departure that wasn't seen and each unexplained occupation.
pub fn identified(spells: Str, rows: Str) -> Text {
  line = fixtures.line()
  traffic = fixtures.day(spells, rows).traffic
  found = traffic.journeys.map(journey => {
    sections = journey.stays.map(stay => line.name(stay.section)).join(" ")
    "{journey.service?.name else "?"}: {sections}"
  })

  unseen = traffic.unseen.map(service => "unseen {service.name}")
  odd = traffic.unexplained.map(stay => "unexplained {line.name(stay.section)}")
  (found + unseen + odd).join(", ")
}

// The spells of a train that takes ten seconds over each of these sections.
pub fn dash(departure: Int, sections: Str) -> Text {
  var spells = List<Text>()
  for step, section in sections.words().list() {
    entered = departure + 10 * (step - 1)
    spells.push("{section} {entered}-{entered + 12}")
  }

  spells.join(",")
}

pub const to_bruck = "A1 0-75, AB 60-315, B1 300-675"

test "a train is named by where, when and which way it leaves" {
  expect identified(to_bruck, "1 Aby Bruck 60") == "1: A1 AB B1"
  expect identified(to_bruck, "1 Aby Bruck 9000, 2 Bruck Aby 60")
    == "?: A1 AB B1, unseen 2, unseen 1"
}

test "a train that turns back or goes on takes a new name" {
  expect identified("{to_bruck}, AB 660-915, A2 900-", "1 Aby Bruck 60, 2 Bruck Aby 660")
    == "1: A1 AB B1, 2: B1 AB A2"
  onward = "{to_bruck}, BC 660-915, C1 900-"
  expect identified(onward, "1 Aby Bruck 60, 3 Bruck Carr 660") == "1: A1 AB B1, 3: B1 BC C1"
  expect identified(onward, "1 Aby Bruck 60") == "1: A1 AB B1, ?: B1 BC C1"
  expect identified(dash(60, "C1 BC B1 AB A1"), "2 Carr Bruck 60, 4 Bruck Aby 80")
    == "2: C1 BC B1, 4: B1 AB A1"
}

test "a train that passes through doesn't take the name of one that starts there" {
  expect identified("{to_bruck}, BC 660-915, C1 900-", "3 Bruck Carr 660")
    == "?: A1 AB B1 BC C1, unseen 3"
}

test "a train that's lost keeps its name, and where it shows up again is unexplained" {
  expect identified("A1 0-75, AB 60-315, BC 360-615, C1 600-", "1 Aby Carr 60")
    == "1: A1 AB, ?: BC C1, unexplained BC"
}

test "a train may begin in mid-line only by the timetable, or before the records" {
  expect identified("B1 0-75, BC 60-", "3 Bruck Carr 60") == "3: B1 BC"
  expect identified("B1 -75, BC 60-", "") == "?: B1 BC"
  expect identified("B1 0-75, BC 60-", "") == "?: B1 BC, unexplained B1"
}

test "an occupation that comes from nowhere and goes nowhere is unexplained, even at an end" {
  expect identified("BC 0-5, A1 10-600, D1 -20", "")
    == "unexplained D1, unexplained BC, unexplained A1"
}

// Up to two of each section's flickers, which come so close together that they often join up.
fn draw_flickers(seed: Int) -> List<Text> {
  var rng = random.new(seed), spells = List<Text>()
  for section in "A1 A2 AB B1 B2 BC C1 C2 CD D1 D2".words() {
    var end = 0
    for _ in 0..rng.below(3) {
      start = end + rng.between(1, 20)
      end = start + rng.between(1, 10)
      spells.push("{section} {start}-{end}")
    }
  }

  spells
}

test "flickers by themselves are all unexplained, and change no name" (seed: Int) {
  flickers = draw_flickers(seed)
  late_train = "A1 500-615, AB 600-855, B1 840-"
  rows = "1 Aby Bruck 0, 2 Dale Aby 0, 3 Bruck Dale 0, 4 Carr Bruck 0"
  traffic = fixtures.day((flickers + [late_train]).join(","), rows).traffic
  expect traffic.journeys.map(each => (each.service?.name else "?", each.departure()))
    == [("1", 600)]
  expect traffic.unseen.size == 3
  expect traffic.unexplained.map(stay => stay.id) == List.filled_by(flickers.size, i => i)
}

test "no occupancy is dropped, and none without an approaching train is passed over" (
  seed: Int,
  damage: Damage,
) {
  day = simulated_day(seed, each(Kind.all), damage)
  all = day.log.occupations
  for each in all {
    is_reported = day.traffic.unexplained.has(each)
    expect is_reported or day.traffic.journeys.any(journey => journey.stays.has(each))

    is_origin = day.traffic.journeys.any(
      journey => journey.service?.is_onward() == false and journey.stays[0] == each
    )
    has_neighbor = all.any(
      other => (other.section.block - each.section.block).abs() == 1
        and other.start <= each.start <= (other.cleared() else each.start) + 30
    )
    has_source = is_origin or each.is_initial or day.line.is_end(each.section.block)
    expect is_reported or has_neighbor or has_source
  }
}

// On a crowded day, another reading of the records may leave one of the real stays over.
test "with all its records, a day has nothing unexplained" (seed: Int) {
  day = simulated_day(seed, each(:plain, :mixed), Damage {})

  // A train may be stuck at its origin when the day ends.
  expect day.traffic.unexplained.all(each => each.end is :still_occupied)
  expect day.log.repeats == []
}

test "each row is part of one journey from its origin, or of one departure not seen" (
  seed: Int,
  damage: Damage,
) {
  day = simulated_day(seed, each(Kind.all), damage)
  named = day.traffic.journeys.filter_map(journey => journey.service)
  expect (named + day.traffic.unseen).flat_map(service => service.legs).sorted_by(leg => leg.line)
    == day.services.flat_map(service => service.legs).sorted_by(leg => leg.line)
  for journey in day.traffic.journeys {
    service = journey.service else continue
    expect journey.origin() == service.origin and journey.direction() == service.direction()
  }
}
