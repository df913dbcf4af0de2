import random
import ./fixtures
import ./pairing

fn identified(spells: Str, rows: Str) -> Text {
  line = fixtures.line()
  traffic = fixtures.traffic(spells, rows)
  found = traffic.journeys.map(journey => {
    sections = journey.stays.map(stay => line.name(stay.section)).join(" ")
    "{journey.service?.name else "?"}: {sections}"
  })

  unseen = traffic.unseen.map(service => "unseen {service.name}")
  odd = traffic.unexplained.map(stay => "unexplained {line.name(stay.section)}")
  (found + unseen + odd).join(", ")
}

const to_bruck = "A1 0-75, AB 60-315, B1 300-675"

test "a train is named by where, when and which way it leaves" {
  expect identified(to_bruck, "1 Aby Bruck 60") == "1: A1 AB B1"
  expect identified(to_bruck, "1 Aby Bruck 9000, 2 Bruck Aby 60")
    == "?: A1 AB B1, unseen 2, unseen 1"
}

test "a train that turns back or goes on takes a new name" {
  expect identified("{to_bruck}, AB 660-915, A2 900-", "1 Aby Bruck 60, 2 Bruck Aby 660")
    == "1: A1 AB B1, 2: B1 AB A2"
  onward = "{to_bruck}, BC 660-915, C1 900-"
  expect identified(onward, "1 Aby Bruck 60, 3 Bruck Carr 660") == "1: A1 AB B1, 3: B1 BC C1"
  expect identified(onward, "1 Aby Bruck 60") == "1: A1 AB B1, ?: B1 BC C1"
  expect identified(dash(60, "C1 BC B1 AB A1"), "2 Carr Bruck 60, 4 Bruck Aby 80")
    == "2: C1 BC B1, 4: B1 AB A1"
}

test "a train that passes through doesn't take the name of one that starts there" {
  expect identified("{to_bruck}, BC 660-915, C1 900-", "3 Bruck Carr 660")
    == "?: A1 AB B1 BC C1, unseen 3"
}

test "trains that leave out of order are told apart by where they go" {
  second = "A2 400-515, AB 500-755, B2 740-1015, BC 1000-1255, C1 1240-"
  expect identified("{to_bruck}, {second}", "1 Aby Carr 0, 3 Aby Bruck 60")
    == "3: A1 AB B1, 1: A2 AB B2 BC C1"
}

test "a train that's lost keeps its name, and where it shows up again is unexplained" {
  expect identified("A1 0-75, AB 60-315, BC 360-615, C1 600-", "1 Aby Carr 60")
    == "1: A1 AB, ?: BC C1, unexplained BC"
}

test "a train may begin in mid-line only by the timetable, or before the records" {
  expect identified("B1 0-75, BC 60-", "3 Bruck Carr 60") == "3: B1 BC"
  expect identified("B1 -75, BC 60-", "") == "?: B1 BC"
  expect identified("B1 0-75, BC 60-", "") == "?: B1 BC, unexplained B1"
}

test "an occupation that comes from nowhere and goes nowhere is unexplained, even at an end" {
  expect identified("BC 0-5, A1 10-600, D1 -20", "")
    == "unexplained D1, unexplained BC, unexplained A1"
}

// The spells of a train that takes ten seconds over each of these sections.
fn dash(departure: Int, sections: Str) -> Text {
  var spells = List<Text>()
  for step, section in sections.words().list() {
    entered = departure + 10 * (step - 1)
    spells.push("{section} {entered}-{entered + 12}")
  }

  spells.join(",")
}

// The first train goes to Carr at 3's time, and this one follows it.
fn behind_a_late_train(sections: Str) -> Text {
  identified("{dash(600, "A1 AB B1 BC C1")},{dash(1200, sections)}", "1 Aby Carr 0, 3 Aby Carr 600")
}

test "a train that's lost or goes on beyond its destination is named in order" {
  expect behind_a_late_train("A1 AB B1") == "1: A1 AB B1 BC C1, 3: A1 AB B1"
  expect behind_a_late_train("A1 AB B1 BC C1 CD D1")
    == "1: A1 AB B1 BC C1, 3: A1 AB B1 BC C1, ?: C1 CD D1"
}

// The first train fits 3's time best, which leaves 1 and the last train over from the first
// pairing.
test "a late train has the first claim on its departure, over one that goes somewhere else" {
  spells = "{dash(600, "A1 AB B1 BC C1")},{dash(900, "A1 AB B1")},{dash(1200, "A1 AB B1 BC C1")}"
  expect identified(spells, "1 Aby Carr 0, 3 Aby Carr 600")
    == "1: A1 AB B1 BC C1, ?: A1 AB B1, 3: A1 AB B1 BC C1"
}

test "late trains for two destinations don't get each other's names" {
  spells = "{dash(600, "A1 AB B1 BC C1")},{dash(700, "A1 AB B1")},"
    + "{dash(1200, "A1 AB B1")},{dash(1300, "A1 AB B1 BC C1")}"
  expect identified(spells, "1 Aby Carr 0, 2 Aby Bruck 100, 3 Aby Carr 600, 4 Aby Bruck 700")
    == "1: A1 AB B1 BC C1, 2: A1 AB B1, 4: A1 AB B1, 3: A1 AB B1 BC C1"
}

test "turning back is an exception only short of the destination" {
  expect behind_a_late_train("A1 AB B1 BC C1 BC")
    == "1: A1 AB B1 BC C1, 3: A1 AB B1 BC C1, ?: C1 BC"
  expect behind_a_late_train("A1 AB B1 BC B1")
    == "3: A1 AB B1 BC C1, ?: A1 AB B1 BC, ?: BC B1, unseen 1"
}

test "a train that turns back short takes a leftover name only in its turn" {
  spells = "{dash(400, "A1 AB A1")},{dash(600, "A1 AB B1")}"
  expect identified(spells, "1 Aby Bruck 0, 3 Aby Bruck 600") == "1: A1 AB, ?: AB A1, 3: A1 AB B1"
  expect identified(spells, "3 Aby Bruck 600, 5 Aby Bruck 690")
    == "?: A1 AB, ?: AB A1, 3: A1 AB B1, unseen 5"
}

test "a train that goes on from its destination and then turns back short renames nothing" {
  spells = "{dash(600, "B1 BC C1")},{dash(1200, "A1 AB B1 BC B1")}"
  expect identified(spells, "1 Bruck Carr 0, 3 Bruck Carr 600, 5 Aby Bruck 1200")
    == "3: B1 BC C1, 5: A1 AB B1, ?: B1 BC, ?: BC B1, unseen 1"
}

test "departures that are due at once count in the order of their rows" {
  spells = "{dash(60, "A1 AB")},{dash(300, "A1 AB B1")}"
  expect identified(spells, "9 Aby Bruck 0, 1 Aby Bruck 0") == "9: A1 AB, 1: A1 AB B1"
}

test "trains that leave in the same second are named in the order of the records" {
  line = layout.read("main,side,place,seconds\nA1,A2,Aby,60\nB1,B2,Bruck,60\n")
  log = records.read(fixtures.records_text("A1 0-70, A2 10-70, B2 60-, B1 60-"), line)
  services = timetable.read(fixtures.timetable_text("1 Aby Bruck 0, 3 Aby Bruck 60"), line)
  found = identify(tracking.follow(log.occupations, line), services, line, 7200).journeys
  expect found.map(each => "{each.service?.name else "?"}: {line.name(each.stays[1].section)}")
    == ["1: B2", "3: B1"]
}

// The tests below draw a busy hour in one direction. Blocks are counted in that direction, and
// trains start from the first or the second place, which are two blocks apart.
data Trip { from: Size, to: Size, departure: Time, turns_back: Bool }
data Booking { from: Size, to: Size, departure: Time }
data Hour { direction: Direction, trips: List<Trip>, bookings: List<Booking>, max_delay: Seconds }

// A trip that ends between two places is lost there. Several trains may be due at once.
fn busy_hour(seed: Int) -> Hour {
  var rng = random.new(seed), departure = 0
  trips = List.filled_by(rng.between(4, 12), _ => {
    (from, to) = draw_route(edit rng)
    departure += 60 * rng.between(2, 9)
    Trip { from, to: to - Int(rng.chance(0.2)), departure, turns_back: rng.chance(0.3) }
  })

  bookings = List.filled_by(rng.between(4, 12), _ => {
    (from, to) = draw_route(edit rng)
    Booking { from, to, departure: 300 * rng.below(10) }
  })

  Hour { direction: Direction.all[rng.below(2)], trips, bookings, max_delay: 600 * rng.below(7) }
}

fn draw_route(edit rng: random.Rng) -> (Size, Size) {
  start = Int(rng.chance(0.2))
  (2 * start, 2 * rng.between(start + 1, 3))
}

fn Hour.block(self, k: Int) -> Size {
  if @direction is :down { k } else { 6 - k }
}

// Each is named by its row's position.
fn Hour.services(self) -> List<Service> {
  line = fixtures.line()
  var rows = ""
  for row, booking in @bookings {
    places = [booking.from, booking.to].filter_map(k => line.blocks[@block(k)].place)
    rows.add("{row} {places.join(" ")} {booking.departure},")
  }

  timetable.read(fixtures.timetable_text(rows), line)
}

// Each train is gone before the next one comes.
fn Hour.traffic(self) -> Traffic {
  line = fixtures.line()
  var spells = List<Text>()
  for trip in @trips {
    var route = List.filled_by(trip.to + 1 - trip.from, k => trip.from + k)
    if trip.turns_back { route.push(trip.to - 1) }
    spells.push(dash(trip.departure, route.map(k => line.blocks[@block(k)].main).join(" ")))
  }

  paths = tracking.follow(fixtures.log(spells.join(",")).occupations, line)
  identify(paths, @services(), line, @max_delay)
}

fn timetable_order(service: Service) -> (Int, Int) {
  (service.departure(), service.name.to_int() else panic("it's named by its row"))
}

test "trains named for one origin and destination leave in the timetable's order" (seed: Int) {
  hour = busy_hour(seed)
  named = hour.traffic().journeys.filter_map(journey => journey.service)
  for _, route in named.group_by(service => (service.origin, service.destination)) {
    expect route == route.sorted_by(service => timetable_order(service))
  }
}

test "a departure is unseen, or names one journey that left its origin in time" (seed: Int) {
  hour = busy_hour(seed)
  traffic = hour.traffic()
  named = traffic.journeys.filter_map(journey => journey.service)
  expect (named + traffic.unseen).sorted_by(service => timetable_order(service)) == hour.services()
  for journey in traffic.journeys {
    service = journey.service else continue
    expect journey.origin() == service.origin
    expect -300 <= journey.departure() - service.departure() <= hour.max_delay
  }
}

// A slow model of the names at the first place. It gives each trip's service.
fn Hour.model(self) -> List<Service?> {
  var names: List<Service?> = List.filled(@trips.size, none)
  trips = List.filled_by(@trips.size, i => i).filter(i => @trips[i].from == 0)
  due = @services().filter(service => service.origin == @block(0))

  // A tie between destinations goes to the one that's served first.
  served = due.group_by(service => service.destination).values()
  services = served.flat_map(group => group).sorted_by(service => service.departure())

  // Which trips are named and which departures are seen: by where they end, for as long as that
  // could name another, and then by time.
  ends: List<Int?> = trips.flat_map(_ => [some(2), some(4), some(6)]) + [none]
  for end in ends {
    open = trips.filter(i => names[i] is none and (end is none or end == @trips[i].to))
    left = services.filter(
      each => not names.has(each) and (end is none or end == @block(each.destination))
    )
    seen = open.map(i => @trips[i].departure)
    for pair in pairing.pair_up(seen, left.map(each => each.departure()), @max_delay) {
      names[open[pair.seen]] = left[pair.due]
    }
  }

  short = trips.filter(
    i => @trips[i].turns_back
      and names[i] is some(service)
      and @trips[i].to < @block(service.destination)
  )
  others = trips.filter(i => not short.has(i))
  for i in others {
    for j in others {
      if i < j and are_out_of_order(names[i], names[j]) { names.swap(i, j) }
    }
  }

  for i in short {
    if others.any(j => are_out_of_order(names[min(i, j)], names[max(i, j)])) { names[i] = none }
  }

  names
}

fn are_out_of_order(first: Service?, second: Service?) -> Bool {
  (some(a), some(b)) = (first, second) else return false
  a.destination == b.destination and timetable_order(a) > timetable_order(b)
}

test "keeping the order costs no train its name, unless it turned back short" (seed: Int) {
  hour = busy_hour(seed)
  found = hour.traffic().journeys.filter(journey => journey.origin() == hour.block(0))
  var expected = List<Service?>()
  for i, service in hour.model() {
    if hour.trips[i].from == 0 { expected.push(service) }
  }

  expect found.map(journey => journey.service) == expected
}
