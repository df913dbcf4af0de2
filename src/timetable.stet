// The trains that were meant to run, and when each was due at every block.
import ./clock { Time }
import ./layout { Direction, Layout }
import ./sheet { Mistake, Row }

// One row of the timetable. A train leaves a block when its front enters the next. So `due[0]` is
// its departure from its origin, each later item is its leaving of the next block, and the last is
// its arrival.
pub data Leg {
  line: Int,
  name: Text,
  origin: Size,
  destination: Size,
  due: List<Time>,
  is_onward: Bool = false,  // from a booked stop
} where due.size > 0

pub fn Leg.direction(self) -> Direction { layout.direction(@origin, @destination) }

fn Leg.arrival(self) -> Time { @due[@due.size - 1] }

// Some rows of one train, which are joined at booked stops.
pub type Service {
  pub readonly legs: List<Leg>,
  pub readonly name: Text,
  pub readonly origin: Size,
  pub readonly destination: Size,
  pub readonly due: List<Time>,
}
  where legs.size > 0
    and due.size > 0
    and legs[0].direction() == layout.direction(origin, destination)
  claim @name == @legs[0].name and @origin == @legs[0].origin
  claim @destination == @legs[@legs.size - 1].destination
  claim @due == @legs.flat_map(leg => leg.due)

pub fn Service.new(legs: [Leg]) -> Service {
  require legs.size > 0

  Service {
    legs,
    name: legs[0].name,
    origin: legs[0].origin,
    destination: legs[legs.size - 1].destination,
    due: legs.flat_map(leg => leg.due),
  }
}

pub fn Service.direction(self) -> Direction { layout.direction(@origin, @destination) }

pub fn Service.departure(self) -> Time { @due[0] }

// Whether it has a booked stop in this block, between its origin and its destination.
pub fn Service.stops_at(self, block: Size) -> Bool { @legs[1..].any(leg => leg.origin == block) }

// It's the rest of a run from a booked stop, so nothing was booked to begin at its origin.
pub fn Service.is_onward(self) -> Bool { @legs[0].is_onward }

// Reads a row for each departure, in any order. One that takes a train onward from where its last
// left it is part of the same service, and any other begins a new one, as on the next day. Returns
// the services in order of departure.
pub fn read(text: Str, line: Layout) -> List<Service> {
  var legs = List<Leg>(), first_lines = Map<Key, Int>()
  sheet.each_row(text, ["train", "from", "to", "departs"], ["arrives"], row => {
    if key_of(row) is some(key) {
      first = first_lines.get_or_insert(key, row.line())
      if first != row.line() {
        fail row.mistake("{key.train} is given twice, first on line {first}")
      }
    }

    legs.push(read_leg(row, line))
  })

  legs.sort_by_int(leg => leg.due[0])

  var runs = List<List<Leg>>(), latest = Map<Text, Size>()
  for leg in take legs {
    if latest.get(leg.name) is some(index)
        and runs[index].last() is some(last)
        and continues(last, leg) {
      if leg.due[0] < last.arrival() {
        arrival = clock.date_and_time(last.arrival())
        message = "{leg.name} departs before it's due to arrive there, at {arrival}"
        fail Mistake { line: leg.line, message }
      }

      runs[index].push(Leg { ..leg, is_onward: true })
    } else {
      latest[leg.name] = runs.size
      runs.push([leg])
    }
  }

  runs.map(run => Service(run))
}

// No two rows may share these, whatever else they hold.
data Key { train: Text, from: Text, departs: Time }

// Returns none if one is blank or isn't a time, which read_leg reports.
fn key_of(row: Row) -> Key? {
  Key {
    train: try row.optional("train"),
    from: try row.optional("from"),
    departs: try clock.parse(try row.optional("departs")),
  }
}

// A name comes around again every day, so after half of one, it's taken for the next day's train.
const max_stop = 12 * 3600

fn continues(last: Leg, leg: Leg) -> Bool {
  leg.origin == last.destination
    and leg.direction() == last.direction()
    and leg.due[0] - last.arrival() <= max_stop
}

fn read_leg(row: Row, line: Layout) -> Leg {
  origin = read_place(row, "from", line)
  destination = read_place(row, "to", line)
  if origin == destination { fail row.mistake("from and to are the same place") }

  departs = row.time("departs")
  var due: List<Time> = [departs]
  step = layout.direction(origin, destination).step
  for k in 1..(destination - origin).abs() {
    leaves = Time.of(due[k - 1] + line.blocks[origin + k * step].running_time)
      else fail row.mistake("the train would arrive after the year 9999")
    due.push(leaves)
  }

  if row.optional("arrives") is not none {
    arrives = row.time("arrives")
    if arrives < departs { fail row.mistake("the train arrives before it departs") }
    if due.size == 1 and arrives != departs {
      fail row.mistake("no section lies between these places, so leave arrives blank")
    }

    stretch(edit due, arrives)
  }

  Leg { line: row.line(), name: row.text("train"), origin, destination, due }
}

fn read_place(row: Row, column: Str, line: Layout) -> Size {
  name = row.text(column)
  line.place_called(name) else fail row.mistake("the layout has no place called {name}")
}

// Scales the running times, for a train that's faster or slower than the layout says.
fn stretch(edit due: [Time], arrives: Time) {
  departs = due[0]
  usual = due[due.size - 1] - departs
  for edit time in due[1..] {
    share = (arrives - departs).mul_div(time - departs, usual, :half_even)
      else panic("running times are above 0")
    time = departs + share
  }
}
