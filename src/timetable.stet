// The trains that were meant to run, and when each was due at every block.
import ./clock { Time }
import ./layout { Direction, Layout }
import ./sheet { Mistake, Row }

// One row of the timetable. A train leaves a block when its front enters the next. So `due[0]` is
// its departure from its origin, each later item is its leaving of the next block, and the last is
// its arrival.
pub data Leg {
  line: Int,
  name: Text,
  origin: Size,
  destination: Size,
  due: List<Time>,
  is_onward: Bool = false,  // from a booked stop
} where due.size > 0

pub fn Leg.direction(self) -> Direction { layout.direction(@origin, @destination) }

fn Leg.arrival(self) -> Time { @due[@due.size - 1] }

// Some rows of one train, which are joined at booked stops.
pub type Service {
  pub readonly legs: List<Leg>,
  pub readonly name: Text,
  pub readonly origin: Size,
  pub readonly destination: Size,
  pub readonly due: List<Time>,
}
  where legs.size > 0
    and due.size > 0
    and legs[0].direction() == layout.direction(origin, destination)
  claim @name == @legs[0].name and @origin == @legs[0].origin
  claim @destination == @legs[@legs.size - 1].destination
  claim @due == @legs.flat_map(leg => leg.due)

pub fn Service.new(legs: [Leg]) -> Service {
  require legs.size > 0

  Service {
    legs,
    name: legs[0].name,
    origin: legs[0].origin,
    destination: legs[legs.size - 1].destination,
    due: legs.flat_map(leg => leg.due),
  }
}

pub fn Service.direction(self) -> Direction { layout.direction(@origin, @destination) }

pub fn Service.departure(self) -> Time { @due[0] }

// Whether it has a booked stop in this block, between its origin and its destination.
pub fn Service.stops_at(self, block: Size) -> Bool { @legs[1..].any(leg => leg.origin == block) }

// It's the rest of a run from a booked stop, so nothing was booked to begin at its origin.
pub fn Service.is_onward(self) -> Bool { @legs[0].is_onward }

// Reads a row for each departure, in any order. One that takes a train onward from a booked stop is
// part of the same service, and any other begins a new one, as on the next day. Returns the
// services in order of departure.
pub fn read(text: Str, line: Layout) -> List<Service> {
  var legs = List<Leg>(), first_lines = Map<Key, Int>()
  sheet.each_row(text, ["train", "from", "to", "departs"], ["arrives"], row => {
    if key_of(row) is some(key) {
      first = first_lines.get_or_insert(key, row.line())
      if first != row.line() {
        fail row.mistake("{key.train} is given twice, first on line {first}")
      }
    }

    legs.push(read_leg(row, line))
  })

  legs.sort_by_int(leg => leg.due[0])

  onward = onward_rows(legs)
  for next in onward {
    if next is some(at) { legs[at].is_onward = true }
  }

  refuse_early_departures(legs, onward)

  var services = List<Service>()
  for first, leg in legs {
    if leg.is_onward { continue }
    var run: List<Leg> = [leg], last = first
    while onward[last] is some(next) {
      run.push(legs[next])
      last = next
    }

    services.push(Service(run))
  }

  services
}

// No two rows may share these, whatever else they hold.
data Key { train: Text, from: Text, departs: Time }

// Returns none if one is blank or isn't a time, which read_leg reports.
fn key_of(row: Row) -> Key? {
  Key {
    train: try row.optional("train"),
    from: try row.optional("from"),
    departs: try clock.parse(try row.optional("departs")),
  }
}

// A name comes around again every day, so after half of one, it's taken for the next day's train.
const max_stop = 12 * 3600

// A name, a block and a direction.
type Stop = (Str, Size, Direction)

// Takes the rows in order of departure. For each, gives the position of the one that takes its
// train on from a booked stop.
fn onward_rows(legs: [Leg]) -> List<Size?> {
  var arrivals = List.filled_by(legs.size, i => Size(i)), arrived = 0
  arrivals.sort_by_int(i => legs[i].arrival())

  var onward: List<Size?> = List.filled(legs.size, none)
  var standing = Map<Stop, Size>()  // the last row that was due there, while it can be continued
  for at, leg in legs {
    while arrivals.get(arrived) is some(i) and legs[i].arrival() <= leg.due[0] {
      standing[(legs[i].name, legs[i].destination, legs[i].direction())] = i
      arrived += 1
    }

    if standing.swap_remove((leg.name, leg.origin, leg.direction())) is some(last)
        and leg.due[0] - legs[last].arrival() <= max_stop {
      onward[last] = at
    } else {
      // A run begins here, and a train that came in either way may have formed it.
      for way in Direction.all { _ = standing.swap_remove((leg.name, leg.origin, way)) }
    }
  }

  onward
}

// A row that would continue the one before it of its name, but leaves too soon, is taken for a
// slip. If either is joined to another row there, they're two trains.
fn refuse_early_departures(legs: [Leg], onward: [Size?]) {
  var latest = Map<Str, Size>()
  for at, leg in legs {
    if latest.get(leg.name) is some(last)
        and onward[last] is none
        and not leg.is_onward
        and leaves_too_soon(leg, legs[last]) {
      arrival = clock.date_and_time(legs[last].arrival())
      message = "{leg.name} departs before it's due to arrive there, at {arrival}"
      fail Mistake { line: leg.line, message }
    }

    latest[leg.name] = at
  }
}

fn leaves_too_soon(leg: Leg, last: Leg) -> Bool {
  leg.origin == last.destination
    and leg.direction() == last.direction()
    and leg.due[0] < last.arrival()
}

fn read_leg(row: Row, line: Layout) -> Leg {
  origin = read_place(row, "from", line)
  destination = read_place(row, "to", line)
  if origin == destination { fail row.mistake("from and to are the same place") }

  departs = row.time("departs")
  var due: List<Time> = [departs]
  step = layout.direction(origin, destination).step
  for k in 1..(destination - origin).abs() {
    leaves = Time.of(due[k - 1] + line.blocks[origin + k * step].running_time)
      else fail row.mistake("the train would arrive after the year 9999")
    due.push(leaves)
  }

  if row.optional("arrives") is not none {
    arrives = row.time("arrives")
    if arrives < departs { fail row.mistake("the train arrives before it departs") }
    if due.size == 1 and arrives != departs {
      fail row.mistake("no section lies between these places, so leave arrives blank")
    }

    scale_running_times(edit due, arrives)
  }

  Leg { line: row.line(), name: row.text("train"), origin, destination, due }
}

fn read_place(row: Row, column: Str, line: Layout) -> Size {
  name = row.text(column)
  line.place_called(name) else fail row.mistake("the layout has no place called {name}")
}

// Scales the running times, for a train that's faster or slower than the layout says.
fn scale_running_times(edit due: [Time], arrives: Time) {
  departs = due[0]
  usual = due[due.size - 1] - departs
  for edit time in due[1..] {
    share = (arrives - departs).mul_div(time - departs, usual, :half_even)
      else panic("running times are above 0")
    time = departs + share
  }
}
