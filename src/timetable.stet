// The trains that were meant to run, and when each was due at every block.
import ./clock { Time }
import ./layout { Direction, Layout }
import ./sheet { Mistake, Row }

// A train leaves a block when its front enters the next. So `due[0]` is its departure from its
// origin, each later item is its leaving of the next block, and the last is its arrival.
pub data Service { name: Text, origin: Size, destination: Size, due: List<Time> } where due.size > 0

pub fn Service.direction(self) -> Direction { layout.direction(@origin, @destination) }

pub fn Service.departure(self) -> Time { @due[0] }

pub fn Service.arrival(self) -> Time { @due[@due.size - 1] }

// Reads a row for each departure, in any order. One that takes a train onward from where its last
// left it is part of the same service, and any other begins a new one, as on the next day. Returns
// the services in order of departure.
pub fn read(text: Str, line: Layout) -> List<Service> {
  var legs = List<(Service, Int)>()
  sheet.each_row(
    text,
    ["train", "from", "to", "departs"],
    ["arrives"],
    row => legs.push((read_leg(row, line), row.line())),
  )
  legs.sort_by_int(((leg, _)) => leg.departure())

  var services = List<Service>(), latest = Map<Text, Size>()
  for (leg, line_number) in take legs {
    if latest.get(leg.name) is some(index) and continues(services[index], leg) {
      edit service = services[index]
      if leg.departure() < service.arrival() {
        arrival = clock.date_and_time(service.arrival())
        message = "{leg.name} departs before it's due to arrive there, at {arrival}"
        fail Mistake { line: line_number, message }
      }

      service.destination = leg.destination
      service.due.extend(leg.due)
    } else {
      latest[leg.name] = services.size
      services.push(leg)
    }
  }

  services
}

// A name comes around again every day, so after half of one, it's taken for the next day's train.
const max_stop = 12 * 3600

fn continues(service: Service, leg: Service) -> Bool {
  leg.origin == service.destination
    and leg.direction() == service.direction()
    and leg.departure() - service.arrival() <= max_stop
}

fn read_leg(row: Row, line: Layout) -> Service {
  origin = read_place(row, "from", line)
  destination = read_place(row, "to", line)
  if origin == destination { fail row.mistake("from and to are the same place") }

  departs = row.time("departs")
  var due: List<Time> = [departs]
  step = layout.direction(origin, destination).step
  for k in 1..(destination - origin).abs() {
    leaves = Time.of(due[k - 1] + line.blocks[origin + k * step].running_time)
      else fail row.mistake("the train would arrive after the year 9999")
    due.push(leaves)
  }

  if row.optional("arrives") is not none {
    arrives = row.time("arrives")
    if arrives < departs { fail row.mistake("the train arrives before it departs") }
    if due.size == 1 and arrives != departs {
      fail row.mistake("no section lies between these places, so leave arrives blank")
    }

    stretch(edit due, arrives)
  }

  Service { name: row.text("train"), origin, destination, due }
}

fn read_place(row: Row, column: Str, line: Layout) -> Size {
  name = row.text(column)
  line.place_called(name) else fail row.mistake("the layout has no place called {name}")
}

// Scales the running times, for a train that's faster or slower than the layout says.
fn stretch(edit due: [Time], arrives: Time) {
  departs = due[0]
  usual = due[due.size - 1] - departs
  for edit time in due[1..] {
    share = (arrives - departs).mul_div(time - departs, usual, :half_even)
      else panic("running times are above 0")
    time = departs + share
  }
}
