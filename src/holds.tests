import ./fixtures { Damage, Day, simulated_day }
import ./railway { Kind }

// Describes the holds in one stay of the named train.
fn held(spells: Str, rows: Str, name: Str, stay: Size) -> Text {
  day = fixtures.day(spells, rows)
  all = day.traffic.journeys
  journey = all.find_where(each => each.service?.name == name) else panic("it ran")
  holds = day.movements().holds(Step { journey, stay })
  holds
    .map(hold => {
      cause = match hold.cause {
        :train(step) => "train {all[step.journey].service?.name else "?"}"
        :inbound(step) => "inbound {all[step.journey].service?.name else "?"}"
        :unexplained(_) => "unexplained"
      }

      "{cause} {hold.from}-{hold.until}"
    })
    .join(", ")
}

test "a train in a loop is held until the other has cleared the single track" {
  rows = "1 Aby Carr 60, 2 Carr Aby 660"
  expect held(fixtures.crossing, rows, "1", 2) == "train 2 300-915"
  expect held(fixtures.crossing, rows, "2", 2) == ""
  expect held(fixtures.crossing, "1 Aby Carr 60", "1", 2) == "train ? 300-915"
}

test "a train that doesn't go when it can is held only while the other is in front of it" {
  spells = "A1 0-2015, AB 2000-, BC 400-655, B1 640-715, AB 700-955, A2 940-"
  expect held(spells, "1 Aby Carr 60", "1", 0) == "train ? 700-955"

  // But it doesn't have to go before it's due.
  expect held(spells, "1 Aby Carr 1820", "1", 0) == "train ? 0-955"
  expect held(spells, "1 Aby Carr 1819", "1", 0) == "train ? 700-955"
}

test "a train that changes its name in the section ahead is blamed under the new one" {
  first = "A1 0-75, AB 60-315, B1 300-915, BC 900-1155, C1 1140-"
  rows = "1 Aby Bruck 60, 3 Bruck Carr 900, 5 Aby Bruck 400"
  expect held("{first}, A2 300-415, AB 400-945, B1 930-", rows, "5", 1) == "train 3 400-915"
}

test "a train can be held by two others in turn, one of them going its own way" {
  first = "B1 -115, AB 100-355, A2 340-400"
  second = "A2 500-615, AB 600-855, B1 840-"
  expect held("A1 0-915, AB 900-, {first}, {second}", "1 Aby Carr 890", "1", 0)
    == "train ? 0-355, train ? 355-855"
}

test "a fault holds a train only while it lasts" {
  expect held("A1 0-515, AB 200-480, AB 500-", "1 Aby Carr 60", "1", 0) == "unexplained 200-480"
}

test "a train that waits for another is waiting for it before a fault as well as after" {
  expect held("{fixtures.crossing}, BC 600-605", "1 Aby Carr 60, 2 Carr Aby 660", "1", 2)
    == "train 2 300-600, unexplained 600-605, train 2 605-915"
}

test "a train can't leave before it has come in from its last journey" {
  spells = "B1 0-315, AB 300-555, A1 540-715, AB 700-"
  expect held(spells, "2 Bruck Aby 0, 1 Aby Carr 400", "1", 0) == "inbound 2 400-540"
  expect held(spells, "2 Bruck Aby 0, 1 Aby Carr 600", "1", 0) == ""
}

test "a lost clear doesn't make a train seem to be in the way for longer" {
  spells = "A1 0-515, B1 -115, AB 100-, A2 340-400, AB 500-800"
  expect held(spells, "1 Aby Carr 60", "1", 0) == "train ? 0-340"
}

test "a train is held by whatever was in its way, and only until that was out of it" (
  seed: Int,
  damage: Damage,
) {
  day = simulated_day(seed, each(Kind.all), damage)
  movements = day.movements()
  for journey, each in day.traffic.journeys {
    for stay in 0..each.stays.size - 1 {
      found = movements.holds(Step { journey, stay })
      for i, hold in found {
        expect hold.from <= hold.until and (i == 0 or found[i - 1].until <= hold.from)
        day.expect_true(hold, each, stay)
      }

      day.expect_complete(found, each, stay)
      expect_unbroken(found, each, stay)
    }
  }
}

fn Day.expect_true(self, hold: Hold, journey: Journey, stay: Size) {
  (here, next) = (journey.stays[stay], journey.stays[stay + 1])
  match hold.cause {
    :train(other) => {
      ahead = @traffic.journeys[other.journey].stays[other.stay]
      expect ahead.section == next.section
      expect here.start <= hold.from and hold.until <= (ahead.cleared() else next.start)
    }
    :inbound(other) => {
      incoming = @traffic.journeys[other.journey]
      expect stay == 0 and other.stay == incoming.stays.size - 1 and incoming.last_stay() == here
      expect hold.from == journey.service?.departure() and hold.until == here.start
    }
    :unexplained(id) => {
      ahead = @log.occupations[id]
      expect ahead.section == next.section and @traffic.unexplained.has(ahead)
      expect hold.from == max(here.start, ahead.start) and hold.until == ahead.cleared()
    }
  }
}

// A late incoming train has a hold, and so has each other that cleared the section ahead in time.
fn Day.expect_complete(self, found: [Hold], journey: Journey, stay: Size) {
  (here, next) = (journey.stays[stay], journey.stays[stay + 1])
  incoming = @traffic.journeys.first_where(other => other.last_stay() == here)
  is_late = journey.service is some(service) and service.departure() < here.start
  expect found.any(hold => hold.cause is :inbound(_)) == (incoming is not none and is_late)
  for ahead in @log.occupations[..next.id] {
    if ahead.section != next.section or incoming?.stays.has(ahead) == true { continue }
    if ahead.cleared() is some(time) and time > here.start {
      expect found.any(hold => hold.until == time)
    }
  }
}

// A train that left promptly was held for every second until the last train was out of its way.
fn expect_unbroken(found: [Hold], journey: Journey, stay: Size) {
  last_train = found.find_last_where(hold => hold.cause is :train(_)) else return
  if journey.stays[stay + 1].start > found[found.size - 1].until + 180 { return }
  held = found[..last_train + 1].filter(hold => hold.cause is not :inbound(_))
  expect held.sum(hold => hold.until - hold.from)
    == found[last_train].until - journey.stays[stay].start
}
