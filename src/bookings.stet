// Keeps the timetable's rows until a train is named for them.
import ./clock { Time }
import ./layout { Direction }
import ./pairing
import ./timetable { Leg, Service }

// Which way a train leaves, and from which block.
pub type Start = (Direction, Size)

pub fn start_of(service: Service) -> Start { (service.direction(), service.origin) }

fn start_of_leg(leg: Leg) -> Start { (leg.direction(), leg.origin) }

pub fn travel_order(start: Start) -> (Int, Int) { (Int(start.0), start.0.step * start.1) }

// Gives the positions of the services that have a row from each start.
pub fn by_start(services: [Service]) -> Map<Start, List<Size>> {
  var found = Map<Start, List<Size>>()
  for position, service in services {
    for leg in service.legs { found.get_or_insert(start_of_leg(leg), []).push(position) }
  }

  found
}

// How many times these services have a row.
pub spec fn rows_in(services: [Service], row: Leg) -> Int {
  services.sum(service => service.legs.count_of(row))
}

pub type Bookings {
  rows: List<List<Leg>>,               // what's left of each service
  routes: Map<(Size, Size), Size>,     // numbers each origin and destination, as it first comes up
  beginnings: Map<Start, List<Time>>,  // when the services are due from each start, in order
}

pub spec fn Bookings.rows_left(self, row: Leg) -> Int { @rows.sum(legs => legs.count_of(row)) }

pub fn Bookings.new(services: [Service]) -> Bookings {
  claim every row: Leg { result.rows_left(row) == rows_in(services, row) }

  var routes = Map<(Size, Size), Size>(), beginnings = Map<Start, List<Time>>()
  for service in services {
    _ = routes.get_or_insert((service.origin, service.destination), routes.size)
    beginnings.get_or_insert(start_of(service), []).push(service.departure())
  }

  for _, edit times in beginnings { times.sort() }
  Bookings { rows: services.map(service => service.legs), routes, beginnings }
}

// Whether a train that leaves at this time is punctual for a service that begins there.
pub fn Bookings.is_punctual(self, start: Start, time: Time) -> Bool {
  @beginnings.get(start) is some(due) and not pairing.punctual_for(time, due).is_empty()
}

// A service from its origin, or from a booked stop onward.
pub data Departure { position: Size, service: Service }

pub spec fn are_in_order(departures: [Departure]) -> Bool {
  every j in 0..departures.size {
    every i in 0..j {
      departures[i].service.departure() <= departures[j].service.departure()
    }
  }
}

// Lists the departures from a start that the services at these positions still have, in order.
pub fn Bookings.departures(self, positions: [Size], start: Start) -> List<Departure> {
  claim every each in result { start_of(each.service) == start }
  claim if positions.is_empty() { result.is_empty() }
  claim are_in_order(result)

  positions
    .filter_map(position => {
      first = try @rows[position].find_where(leg => start_of_leg(leg) == start)
      Departure { position, service: Service(@rows[position][first..]) }
    })
    .sorted_by(each => @order(each.service))
}

// Removes a departure's rows, which can name only one train.
pub fn Bookings.hand_out(edit self, departure: Departure) -> Service? {
  claim result is none or result == departure.service
  claim every row: Leg {
    @rows_left(row) + (result?.legs.count_of(row) else 0) == (old self).rows_left(row)
  }

  edit rows = @rows[departure.position]
  if not rows.ends_with(departure.service.legs) { return none }
  rows.truncate(rows.size - departure.service.legs.size)
  departure.service
}

// Lists what's left of each service as one departure, in order.
pub fn Bookings.unseen(self) -> List<Service> {
  claim every row: Leg { rows_in(result, row) == @rows_left(row) }

  var unseen = List<Service>()
  for at, legs in @rows {
    invariant every row: Leg {
      rows_in(unseen, row) == @rows[..at].sum(each => each.count_of(row))
    }

    if not legs.is_empty() { unseen.push(Service(legs)) }
  }

  unseen.sorted_by(service => @order(service))
}

// Services that are due at once go by start, then by destination, and then by row. A route that's
// only a part of others comes last.
fn Bookings.order(self, service: Service) -> (Time, (Int, Int), Size, Int) {
  route = @routes.get((service.origin, service.destination)) else @routes.size
  (service.departure(), travel_order(start_of(service)), route, service.legs[0].line)
}
