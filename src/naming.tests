import random
import ./clock { Time }
import ./fixtures
import ./journeys { dash, identified, to_bruck }
import ./layout { Direction }

test "trains that leave out of order are told apart by where they go" {
  second = "A2 400-515, AB 500-755, B2 740-1015, BC 1000-1255, C1 1240-"
  expect identified("{to_bruck}, {second}", "1 Aby Carr 0, 3 Aby Bruck 60")
    == "3: A1 AB B1, 1: A2 AB B2 BC C1"
}

// The first train goes to Carr at 3's time, and this one follows it.
fn behind_a_late_train(sections: Str) -> Text {
  identified("{dash(600, "A1 AB B1 BC C1")},{dash(1200, sections)}", "1 Aby Carr 0, 3 Aby Carr 600")
}

test "a train that's lost or goes on beyond its destination is named in order" {
  expect behind_a_late_train("A1 AB B1") == "1: A1 AB B1 BC C1, 3: A1 AB B1"
  expect behind_a_late_train("A1 AB B1 BC C1 CD D1")
    == "1: A1 AB B1 BC C1, 3: A1 AB B1 BC C1, ?: C1 CD D1"
}

// The first train fits 3's time best, which leaves 1 and the last train over from the first
// pairing.
test "a late train has the first claim on its departure, over one that goes somewhere else" {
  spells = "{dash(600, "A1 AB B1 BC C1")},{dash(900, "A1 AB B1")},{dash(1200, "A1 AB B1 BC C1")}"
  expect identified(spells, "1 Aby Carr 0, 3 Aby Carr 600")
    == "1: A1 AB B1 BC C1, ?: A1 AB B1, 3: A1 AB B1 BC C1"
}

test "late trains for two destinations don't get each other's names" {
  spells = "{dash(600, "A1 AB B1 BC C1")},{dash(700, "A1 AB B1")},"
    + "{dash(1200, "A1 AB B1")},{dash(1300, "A1 AB B1 BC C1")}"
  expect identified(spells, "1 Aby Carr 0, 2 Aby Bruck 100, 3 Aby Carr 600, 4 Aby Bruck 700")
    == "1: A1 AB B1 BC C1, 2: A1 AB B1, 4: A1 AB B1, 3: A1 AB B1 BC C1"
}

test "turning back is an exception only short of the destination" {
  expect behind_a_late_train("A1 AB B1 BC C1 BC")
    == "1: A1 AB B1 BC C1, 3: A1 AB B1 BC C1, ?: C1 BC"
  expect behind_a_late_train("A1 AB B1 BC B1")
    == "3: A1 AB B1 BC C1, ?: A1 AB B1 BC, ?: BC B1, unseen 1"
}

test "a train that turns back short takes a leftover name only in its turn" {
  spells = "{dash(400, "A1 AB A1")},{dash(600, "A1 AB B1")}"
  expect identified(spells, "1 Aby Bruck 0, 3 Aby Bruck 600") == "1: A1 AB, ?: AB A1, 3: A1 AB B1"
  expect identified(spells, "3 Aby Bruck 600, 5 Aby Bruck 690")
    == "?: A1 AB, ?: AB A1, 3: A1 AB B1, unseen 5"
}

test "a train that goes on from its destination and then turns back short renames nothing" {
  spells = "{dash(600, "B1 BC C1")},{dash(1200, "A1 AB B1 BC B1")}"
  expect identified(spells, "1 Bruck Carr 0, 3 Bruck Carr 600, 5 Aby Bruck 1200")
    == "3: B1 BC C1, 5: A1 AB B1, ?: B1 BC, ?: BC B1, unseen 1"
}

test "departures that are due at once count in the order of their rows" {
  spells = "{dash(60, "A1 AB")},{dash(300, "A1 AB B1")}"
  expect identified(spells, "9 Aby Bruck 0, 1 Aby Bruck 0") == "9: A1 AB, 1: A1 AB B1"
}

test "trains that leave in the same second are named in the order of the records" {
  two_loops = "main,side,place,seconds\nA1,A2,Aby,60\nB1,B2,Bruck,60\n"
  day = fixtures.day(
    "A1 0-70, A2 10-70, B2 60-, B1 60-",
    "1 Aby Bruck 0, 3 Aby Bruck 60",
    two_loops,
  )
  found = day.traffic.journeys
  expect found.map(each => "{each.service?.name else "?"}: {day.line.name(each.stays[1].section)}")
    == ["1: B2", "3: B1"]
}

const stopping_twice = "1 Aby Bruck 0, 1 Bruck Carr 600, 1 Carr Dale 1200"

test "a run is taken up at the earliest stop that has a train for it, and only there" {
  from_carr = dash(1200, "C1 CD D1")
  expect identified(from_carr, stopping_twice) == "1: C1 CD D1, unseen 1, unexplained C1"
  expect identified("{dash(900, "B1 BC C1")},{from_carr}", stopping_twice)
    == "1: B1 BC C1, ?: C1 CD D1, unseen 1, unexplained B1, unexplained C1"
}

test "a run is taken up by a train that ends its service at the stop, but not by one that passes" {
  through = dash(8000, "A1 AB B1 BC C1")
  expect identified(through, "1 Aby Bruck 0, 1 Bruck Carr 8000") == "?: A1 AB B1 BC C1, unseen 1"
  expect identified(through, "1 Aby Bruck 0, 1 Bruck Carr 8000, 3 Aby Bruck 8000")
    == "3: A1 AB B1, 1: B1 BC C1, unseen 1"
}

test "a train that the order leaves unlisted can take up a run" {
  spells = "{dash(1200, "B1 BC C1")},{dash(1500, "B1 BC B1")}"
  rows = "1 Aby Bruck 0, 1 Bruck Carr 1500, 3 Bruck Carr 600, 5 Bruck Carr 1200"
  expect identified(spells, rows)
    == "5: B1 BC C1, 1: B1 BC, ?: BC B1, unseen 1, unseen 3, unexplained B1"
}

// The second train fits 3 best, and the first could be 1 only by leaving out of order.
test "a train that takes up a run and turns back short costs no other its name" {
  spells = "{dash(600, "B1 BC B1")},{dash(900, "B1 BC B1")}"
  expect identified(spells, "1 Aby Bruck 0, 1 Bruck Carr 900, 3 Bruck Carr 850")
    == "?: B1 BC, ?: BC B1, 3: B1 BC, ?: BC B1, unseen 1, unexplained B1"
}

// A train leaves Aby at 2000, Bruck at 2020 and Carr at 2040. The 9 to Dale was due long before.
fn to_dale(rows: Str) -> Text {
  identified(dash(2000, "A1 AB B1 BC C1 CD D1"), "9 Aby Dale 0, {rows}")
}

test "a train that leaves and goes on punctually counts as ending where it goes on" {
  (at_aby, at_bruck) = (each(-60, 180), each(-60, 180))
  expect to_dale("1 Aby Bruck {2000 - at_aby}, 3 Bruck Dale {2020 - at_bruck}")
    == "1: A1 AB B1, 3: B1 BC C1 CD D1, unseen 9"
  expect to_dale("1 Aby Carr 2000, 3 Carr Dale 2040, 5 Aby Bruck 2000, 7 Bruck Dale 2020")
    == "5: A1 AB B1, 7: B1 BC C1 CD D1, unseen 9, unseen 1, unseen 3"
}

test "otherwise it counts as ending where it finally stops" {
  rows = each(
    "1 Aby Bruck 1819, 3 Bruck Dale 2020",
    "1 Aby Bruck 2061, 3 Bruck Dale 2020",
    "1 Aby Bruck 2000, 3 Bruck Dale 1839",
    "1 Aby Bruck 2000, 3 Bruck Dale 2081",
    "1 Aby Bruck 2000, 3 Bruck Aby 2020",
  )
  expect to_dale(rows).starts_with("9: A1 AB B1 BC C1 CD D1, ")
  expect to_dale("1 Aby Bruck 2000, 3 Bruck Dale 2020, 5 Aby Dale 1820")
    == "5: A1 AB B1 BC C1 CD D1, unseen 9, unseen 1, unseen 3"
}

// The tests below draw a busy hour in one direction. Blocks are counted in that direction, and
// the places are two blocks apart.
data Trip { from: Size, to: Size, departure: Time, turns_back: Bool }
data Booking { from: Size, to: Size, departure: Time, stops: List<Size> }
data Hour { direction: Direction, trips: List<Trip>, bookings: List<Booking>, max_delay: Seconds }

// A trip that ends between two places is lost there. Several trains may be due at once.
fn busy_hour(seed: Int) -> Hour {
  var rng = random.new(seed), departure = 0
  midway = if rng.chance(0.5) { 0.2 } else { 0.5 }
  trips = List.filled_by(rng.between(4, 12), _ => {
    (from, to) = draw_route(midway, edit rng)
    departure += 60 * rng.between(2, 9)
    Trip { from, to: to - Int(rng.chance(0.2)), departure, turns_back: rng.chance(0.3) }
  })

  stopping = if rng.chance(0.3) { 0.0 } else { 0.7 }
  var bookings = List.filled_by(rng.between(4, 12), _ => {
    (from, to) = draw_route(midway, edit rng)
    var stops = List<Size>()
    for place in from + 2..to by 2 {
      if rng.chance(stopping) { stops.push(place) }
    }

    Booking { from, to, departure: 300 * rng.below(10), stops }
  })

  // Some trips are also booked in pieces, at times on either side of the limits of being punctual.
  for trip in trips {
    if not rng.chance(0.25) { continue }
    var from = trip.from
    while from < trip.to {
      to = if rng.chance(0.7) { from + 2 } else { min(from + 4, 6) }
      late = [-61, -60, 0, 0, 180, 181][rng.below(6)]
      bookings.push(Booking { from, to, departure: trip.leaves(from) - late, stops: [] })
      from = to
    }
  }

  Hour { direction: Direction.all[rng.below(2)], trips, bookings, max_delay: 600 * rng.below(7) }
}

// `midway` is the chance that it starts beyond a place.
fn draw_route(midway: F64, edit rng: random.Rng) -> (Size, Size) {
  start = if rng.chance(midway) { 1 + Int(rng.chance(midway)) } else { 0 }
  (2 * start, 2 * rng.between(start + 1, 3))
}

fn Trip.leaves(self, place: Size) -> Time { @departure + 10 * (place - @from) }

fn Booking.due_at(self, place: Size) -> Time { @departure + 300 * (place - @from) }

fn Hour.block(self, k: Int) -> Size {
  if @direction is :down { k } else { 6 - k }
}

// Each is named by its booking's position.
fn Hour.rows(self) -> Text {
  line = fixtures.line()
  var rows = ""
  for name, booking in @bookings {
    calls = [booking.from] + booking.stops + [booking.to]
    for i in 1..calls.size {
      places = calls[i - 1..i + 1].filter_map(k => line.blocks[@block(k)].place)
      rows.add("{name} {places.join(" ")} {booking.due_at(calls[i - 1])},")
    }
  }

  rows
}

// Each train is gone before the next one comes.
fn Hour.day(self) -> fixtures.Day {
  line = fixtures.line()
  var spells = List<Text>()
  for trip in @trips {
    var route = List.filled_by(trip.to + 1 - trip.from, k => trip.from + k)
    if trip.turns_back { route.push(trip.to - 1) }
    spells.push(dash(trip.departure, route.map(k => line.blocks[@block(k)].main).join(" ")))
  }

  fixtures.day(spells.join(","), @rows(), max_delay: @max_delay)
}

// A departure as the report shows it. These compare in the timetable's order.
data Booked { due: Time, name: Size, from: Size, to: Size }

Booked is Ordered

fn Hour.booked(self, service: Service) -> Booked {
  Booked {
    due: service.departure(),
    name: service.name.to_int() else panic("it's named by its position"),
    from: @block(service.origin),
    to: @block(service.destination),
  }
}

test "trains named for one origin and destination leave in the timetable's order" (seed: Int) {
  hour = busy_hour(seed)
  named = hour.day().traffic.journeys.filter_map(journey => hour.booked(try journey.service))
  for _, route in named.group_by(each => (each.from, each.to)) { expect route.is_sorted() }
}

test "a row is unseen, or is part of one journey that left its origin in time" (seed: Int) {
  hour = busy_hour(seed)
  day = hour.day()
  traffic = day.traffic
  named = traffic.journeys.filter_map(journey => journey.service)
  for service in day.services {
    match (traffic.unseen + named).filter(part => part.name == service.name) {
      [whole] => expect whole == service
      [missed, onward] => {
        expect traffic.unseen.has(missed) and named.has(onward)
        expect missed.origin == service.origin and onward.destination == service.destination
        expect missed.destination == onward.origin and missed.due + onward.due == service.due
        expect hour.bookings[hour.booked(service).name].stops.has(hour.booked(onward).from)
      }
      else => panic("{service.name} is lost, or is listed too often")
    }
  }

  for journey in traffic.journeys {
    service = journey.service else continue
    expect journey.origin() == service.origin
    expect -300 <= journey.departure() - service.departure() <= hour.max_delay
  }
}

// A slow model of the names. It gives the name of each journey in the hour's direction, by when it
// left, and the departures that weren't seen.
fn Hour.model(self) -> (Map<Time, Booked?>, List<Booked>) {
  var trips = copy @trips, named = Map<Time, Booked?>(), unseen = List<Booked>()
  for place in [0, 2, 4] {
    var beginning = List<Booked>(), stopping = List<Booked>()
    for name, booking in @bookings {
      here = Booked { due: booking.due_at(place), name, from: place, to: booking.to }
      if booking.from == place { beginning.push(here) }
      if booking.stops.has(place) and not named.any((_, given) => given?.name == name) {
        stopping.push(here)
      }
    }

    leaving = trips.filter(trip => trip.from == place).sorted_by(trip => trip.departure)
    names = @names_at(leaving, beginning.sorted(), stopping.sorted())
    unseen.append(beginning.filter(each => not names.has(each)))
    for i, trip in leaving {
      named[trip.departure] = names[i]
      given = names[i] else continue
      for edit missed in unseen {
        if missed.name == given.name { missed.to = place }
      }

      if trip.to > given.to {
        trips.push(Trip { ..trip, from: given.to, departure: trip.leaves(given.to) })
      }
    }
  }

  (named, unseen.sorted())
}

// Names the trips from one place: first from the departures that begin there, and then the rest of
// them from the runs that stop there.
fn Hour.names_at(self, trips: [Trip], beginning: [Booked], stopping: [Booked]) -> List<Booked?> {
  // A tie between destinations goes to the one that's served first from here.
  served = beginning.group_by(each => each.to).keys()
  endings = trips.map(trip => @ending(trip, beginning + stopping))
  var names: List<Booked?> = List.filled(trips.size, none)
  for group in [beginning, stopping] {
    due = group.sorted_by(each => (each.due, served.find(each.to) else served.size))
    had_names = names.map(name => name is not none)

    // Which trips are named and which departures are seen: by where they end, for as long as that
    // could name another, and then by time.
    ends: List<Int?> = trips.flat_map(_ => [some(2), some(4), some(6)]) + [none]
    for end in ends {
      open = positions(trips).filter(i => names[i] is none and (end is none or end == endings[i]))
      left = due.filter(each => not names.has(each) and (end is none or end == each.to))
      seen = open.map(i => trips[i].departure)
      for pair in pairing.pair_up(seen, left.map(each => each.due), @max_delay) {
        names[open[pair.run]] = left[pair.service]
      }
    }

    model_order(edit names, trips, had_names)
  }

  names
}

// Where a trip counts as ending, given the departures from its place.
fn Hour.ending(self, trip: Trip, due: [Booked]) -> Size {
  punctual_for = due.filter(each => -60 <= trip.departure - each.due <= 180).map(each => each.to)
  if punctual_for.has(trip.to) { return trip.to }
  punctual_for
      .filter(
        place => place < trip.to
          and @bookings.any(
            next => next.from == place and -60 <= trip.leaves(place) - next.departure <= 180
          )
      )
      .min()
    else trip.to
}

fn positions(trips: [Trip]) -> List<Int> { List.filled_by(trips.size, i => i) }

// Those that turn back short keep their names if they can, beginning with any that had one before.
fn model_order(edit names: List<Booked?>, trips: [Trip], had_names: [Bool]) {
  short = positions(trips)
    .filter(i => trips[i].turns_back and names[i] is some(name) and trips[i].to < name.to)
  var others = positions(trips).filter(i => not short.has(i))
  for i in others {
    for j in others {
      if i < j and are_out_of_order(names[i], names[j]) { names.swap(i, j) }
    }
  }

  for i in short.sorted_by(i => not had_names[i]) {
    if others.any(j => are_out_of_order(names[min(i, j)], names[max(i, j)])) { names[i] = none }
    others.push(i)
  }
}

fn are_out_of_order(first: Booked?, second: Booked?) -> Bool {
  (some(a), some(b)) = (first, second) else return false
  a.to == b.to and a > b
}

test "each place's trains get the names that the slow model gives them" (seed: Int) {
  hour = busy_hour(seed)
  traffic = hour.day().traffic
  (names, unseen) = hour.model()
  found = traffic.journeys.filter(each => each.direction() == hour.direction)
  expect Map.of(found, each => (each.departure(), each.service.map(name => hour.booked(name))))
    == names
  expect traffic.unseen.map(service => hour.booked(service)).sorted() == unseen

  // A train that appears in mid-line is explained only by a departure that begins there.
  appearing = hour.trips.filter(
    trip => trip.from > 0
      and not (names.get(trip.departure) is some(some(given))
        and hour.bookings[given.name].from == trip.from)
  )
  expect traffic.unexplained.map(stay => stay.start) == appearing.map(trip => trip.departure - 10)
}
