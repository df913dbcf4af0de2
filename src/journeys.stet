// Cuts the trains' paths into journeys, and names each from its origin.
import ./clock { Seconds, Time }
import ./layout { Direction, Layout }
import ./moves { Path }
import ./pairing
import ./records { Occupation }
import ./timetable { Service }

// A train's run in one direction, under one name. Where it turns back or takes a new name, the
// last stay of one journey is also the first of the next.
pub data Journey {
  stays: List<Occupation>,
  service: Service? = none,  // none if the timetable doesn't list it
} where stays.size >= 2

pub fn Journey.origin(self) -> Size { @stays[0].section.block }

pub fn Journey.last_stay(self) -> Occupation { @stays[@stays.size - 1] }

pub fn Journey.direction(self) -> Direction { layout.direction(@origin(), @stays[1].section.block) }

pub fn Journey.departure(self) -> Time { @stays[1].start }

pub fn Journey.has_arrived(self) -> Bool {
  @service is some(service) and service.destination == @last_stay().section.block
}

pub data Traffic {
  journeys: List<Journey>,  // in order of departure
  unseen: List<Service>,    // no train took these
  unexplained: List<Occupation>,
}

pub fn identify(paths: [Path], services: [Service], line: Layout, max_delay: Seconds) -> Traffic {
  var waiting = paths.flat_map(path => runs(path)).group_by(run => (run.direction(), run.origin()))
  booked = services.group_by(service => (service.direction(), service.origin))
  var journeys = List<Journey>(), unseen = List<Service>()

  // Origins are taken in the order of travel, since a train may go on under a new name.
  for direction in Direction.all {
    for k in 0..line.blocks.size {
      origin = (direction, if direction is :down { k } else { line.blocks.size - 1 - k })
      var leaving = waiting.swap_remove(origin) else []
      unseen.append(name_departures(edit leaving, booked.get(origin) else [], max_delay))
      for run in take leaving {
        (journey, onward) = cut_at_destination(run)
        journeys.push(journey)
        if onward is some(rest) {
          waiting.get_or_insert((direction, rest.origin()), []).push(rest)
        }
      }
    }
  }

  journeys.sort_by_int(journey => journey.stays[1].id)
  unseen.sort_by_int(service => service.departure())
  Traffic { unexplained: unexplained(paths, journeys, line), journeys, unseen }
}

// Cuts a path wherever its train turns back.
fn runs(path: Path) -> List<Journey> {
  stays = path.stays
  var found = List<Journey>(), first = 0
  for i in 1..stays.size {
    if i + 1 == stays.size or stays[i + 1].section.block == stays[i - 1].section.block {
      found.push(Journey { stays: stays[first..i + 1] })
      first = i
    }
  }

  found
}

// Gives each run its service, and returns the services that are left. A run that ends where a
// service does has the first claim on it, which tells apart trains that leave out of order.
fn name_departures(
  edit leaving: List<Journey>,
  due: [Service],
  max_delay: Seconds,
) -> List<Service> {
  leaving.sort_by_int(run => run.departure())
  var left = List<Service>()
  for destination, group in due.group_by(service => service.destination) {
    left.append(
      name_runs(edit leaving, group, max_delay, run => run.last_stay().section.block == destination)
    )
  }

  left.sort_by_int(service => service.departure())
  name_runs(edit leaving, left, max_delay, _ => true)
}

fn name_runs(
  edit leaving: [Journey],
  due: [Service],
  max_delay: Seconds,
  may_take: fn(Journey) -> Bool,
) -> List<Service> {
  open = List
    .filled_by(leaving.size, i => i)
    .filter(i => leaving[i].service is none and may_take(leaving[i]))
  seen = open.map(i => leaving[i].departure())
  var left: List<Service?> = due.map(service => some(service))
  for pair in pairing.pair_up(seen, due.map(service => service.departure()), max_delay) {
    leaving[open[pair.seen]].service = left[pair.due].take()
  }

  left.filter_map(service => service)
}

fn cut_at_destination(take run: Journey) -> (Journey, Journey?) {
  moves = run.service.map(service => service.due.size) else return (run, none)
  if run.stays.size <= moves + 1 { return (run, none) }
  (
    Journey { stays: run.stays[..moves + 1], service: run.service },
    Journey { stays: run.stays[moves..] },
  )
}

// Only the first stay of a path has no train approaching it. That's explained if it then moves, and
// it came from beyond the line, from before the records or from the timetable.
fn unexplained(paths: [Path], journeys: [Journey], line: Layout) -> List<Occupation> {
  origins = Set.of(journeys.filter_map(each => each.service.map(_ => each.stays[0].id)))
  paths.filter_map(path => {
    first = path.stays[0]
    has_source = line.is_end(first.section.block) or first.is_initial or origins.has(first.id)
    if has_source and path.stays.size > 1 { none } else { first }
  })
}
