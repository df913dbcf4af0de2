// Cuts the trains' paths into journeys, and names each from its origin.
import ./clock { Seconds, Time }
import ./layout { Direction, Layout }
import ./moves { Path }
import ./order
import ./pairing { Pair }
import ./records { Occupation }
import ./timetable { Service }

// A train's run in one direction, under one name. Where it turns back or takes a new name, the
// last stay of one journey is also the first of the next.
pub data Journey {
  stays: List<Occupation>,
  service: Service? = none,  // none if the timetable doesn't list it
  turns_back: Bool = false,  // in its last stay
} where stays.size >= 2

pub fn Journey.origin(self) -> Size { @stays[0].section.block }

pub fn Journey.last_stay(self) -> Occupation { @stays[@stays.size - 1] }

pub fn Journey.direction(self) -> Direction { layout.direction(@origin(), @stays[1].section.block) }

pub fn Journey.departure(self) -> Time { @stays[1].start }

pub fn Journey.has_arrived(self) -> Bool {
  @service is some(service) and service.destination == @last_stay().section.block
}

pub data Traffic {
  journeys: List<Journey>,  // in order of departure
  unseen: List<Service>,    // no train took these
  unexplained: List<Occupation>,
}

pub fn identify(paths: [Path], services: [Service], line: Layout, max_delay: Seconds) -> Traffic {
  var waiting = paths.flat_map(path => runs(path)).group_by(run => (run.direction(), run.origin()))
  booked = services.group_by(service => (service.direction(), service.origin))
  var journeys = List<Journey>(), unseen = List<Service>()

  // Origins are taken in the order of travel, since a train may go on under a new name.
  for direction in Direction.all {
    for k in 0..line.blocks.size {
      origin = (direction, if direction is :down { k } else { line.blocks.size - 1 - k })
      var leaving = waiting.swap_remove(origin) else []
      unseen.append(name_departures(edit leaving, booked.get(origin) else [], max_delay))
      for run in take leaving {
        (journey, onward) = cut_at_destination(run)
        journeys.push(journey)
        if onward is some(rest) {
          waiting.get_or_insert((direction, rest.origin()), []).push(rest)
        }
      }
    }
  }

  journeys.sort_by_int(journey => journey.stays[1].id)
  unseen.sort_by_int(service => service.departure())
  Traffic { unexplained: unexplained(paths, journeys, line), journeys, unseen }
}

// Cuts a path wherever its train turns back.
fn runs(path: Path) -> List<Journey> {
  stays = path.stays
  var found = List<Journey>(), first = 0
  for i in 1..stays.size {
    if i + 1 == stays.size or stays[i + 1].section.block == stays[i - 1].section.block {
      found.push(Journey { stays: stays[first..i + 1], turns_back: i + 1 < stays.size })
      first = i
    }
  }

  found
}

// Gives each run its service, and returns the services that are left.
fn name_departures(
  edit leaving: List<Journey>,
  booked: [Service],
  max_delay: Seconds,
) -> List<Service> {
  leaving.sort_by_int(run => run.departure())

  // Services that are due at once go by destination, and then by row.
  routes = booked.group_by(service => service.destination).values()
  due = routes.flat_map(route => route).sorted_by(service => service.departure())

  // The ids also tell apart runs that left in the same second.
  pairs = pair_runs(leaving, due, max_delay).sorted_by(pair => leaving[pair.seen].stays[1].id)
  var left: List<Service?> = due.map(service => some(service))
  for _, route in pairs.group_by(pair => due[pair.due].destination) {
    trains = route.map(pair => order.Train {
      name: pair.due,
      turns_back_short: leaving[pair.seen].turns_back_short_of(due[pair.due]),
    })

    for i, name in order.exchange_names(trains) {
      if name is some(index) { leaving[route[i].seen].service = left[index].take() }
    }
  }

  left.filter_map(service => service)
}

fn Journey.turns_back_short_of(self, service: Service) -> Bool {
  @turns_back and @stays.size - 1 < service.due.size
}

// Chooses which runs are named and which services are seen, though the pairs may be out of order. A
// run that ends where a service does has the first claim on it, which tells trains apart by where
// they go.
fn pair_runs(leaving: [Journey], due: [Service], max_delay: Seconds) -> List<Pair> {
  all_runs = List.filled_by(leaving.size, i => i)
  all_services = List.filled_by(due.size, i => i)
  var pairs = List<Pair>()
  for destination, route in all_services.group_by(i => due[i].destination) {
    arriving = all_runs.filter(i => leaving[i].last_stay().section.block == destination)

    // One pairing keeps the order, so it can leave over a late run and a service that it could
    // take.
    while pair_more(edit pairs, leaving, arriving, due, route, max_delay) {}
  }

  _ = pair_more(edit pairs, leaving, all_runs, due, all_services, max_delay)
  pairs
}

// Pairs the runs at the positions in `some_runs` with the services at those in `some_services`, as
// far as neither is paired yet. Returns false if there were no more pairs.
fn pair_more(
  edit pairs: List<Pair>,
  leaving: [Journey],
  some_runs: [Int],
  due: [Service],
  some_services: [Int],
  max_delay: Seconds,
) -> Bool {
  named = Set.of(pairs.map(pair => pair.seen))
  taken = Set.of(pairs.map(pair => pair.due))
  open = some_runs.filter(i => not named.has(i))
  left = some_services.filter(i => not taken.has(i))
  seen = open.map(i => leaving[i].departure())
  found = pairing.pair_up(seen, left.map(i => due[i].departure()), max_delay)
  for pair in found {
    pairs.push(Pair { seen: open[pair.seen], due: left[pair.due] })
  }

  not found.is_empty()
}

fn cut_at_destination(take run: Journey) -> (Journey, Journey?) {
  moves = run.service.map(service => service.due.size) else return (run, none)
  if run.stays.size <= moves + 1 { return (run, none) }
  (
    Journey { stays: run.stays[..moves + 1], service: run.service },
    Journey { stays: run.stays[moves..], turns_back: run.turns_back },
  )
}

// Only the first stay of a path has no train approaching it. That's explained if it then moves, and
// it came from beyond the line, from before the records or from the timetable.
fn unexplained(paths: [Path], journeys: [Journey], line: Layout) -> List<Occupation> {
  origins = Set.of(journeys.filter_map(each => each.service.map(_ => each.stays[0].id)))
  paths.filter_map(path => {
    first = path.stays[0]
    has_source = line.is_end(first.section.block) or first.is_initial or origins.has(first.id)
    if has_source and path.stays.size > 1 { none } else { first }
  })
}
