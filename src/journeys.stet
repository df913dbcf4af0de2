// Cuts the trains' paths into journeys, and names each from its origin.
import ./clock { Seconds, Time }
import ./layout { Direction, Layout }
import ./moves { Path }
import ./order
import ./pairing { Pair }
import ./records { Log, Occupation }
import ./timetable { Service }
import ./tracking

// A train's run in one direction, under one name. Where it turns back or takes a new name, the
// last stay of one journey is also the first of the next.
pub type Journey {
  pub readonly stays: List<Occupation>,
  pub readonly service: Service? = none,  // none if the timetable doesn't list it
  turns_back: Bool = false,               // in its last stay
} where stays.size >= 2
  claim every i in 1..@stays.size { moves.is_possible(@stays[i - 1], @stays[i]) }

pub fn Journey.origin(self) -> Size { @stays[0].section.block }

pub fn Journey.last_stay(self) -> Occupation { @stays[@stays.size - 1] }

pub fn Journey.direction(self) -> Direction { layout.direction(@origin(), @stays[1].section.block) }

pub fn Journey.departure(self) -> Time { @stays[1].start }

pub fn Journey.has_arrived(self) -> Bool {
  @service is some(service) and service.destination == @last_stay().section.block
}

pub data Traffic {
  journeys: List<Journey>,  // in order of departure
  unseen: List<Service>,    // no train took these
  unexplained: List<Occupation>,
}

pub spec fn is_in(stay: Occupation, journeys: [Journey]) -> Bool {
  any journey in journeys { journey.stays.has(stay) }
}

// The stay belongs to a train that moved.
spec fn is_on_the_way(stay: Occupation, paths: [Path]) -> Bool {
  any path in paths { path.stays.size > 1 and path.stays.has(stay) }
}

// A train may come from beyond the line, from before the records or from the timetable.
spec fn may_begin(stay: Occupation, journeys: [Journey], line: Layout) -> Bool {
  stay.section.block == 0
    or stay.section.block == line.blocks.size - 1
    or stay.is_initial
    or any journey in journeys {
      journey.service is not none and journey.stays[0].id == stay.id
    }
}

pub fn identify(paths: [Path], services: [Service], line: Layout, max_delay: Seconds) -> Traffic {
  claim every stay: Occupation { is_in(stay, result.journeys) == is_on_the_way(stay, paths) }
  claim every path in paths {
    result.unexplained.has(path.stays[0])
      or (path.stays.size > 1 and may_begin(path.stays[0], result.journeys, line))
  }

  var waiting = all_runs(paths).group_by(run => run.start())
  var booked = services.group_by(service => (service.direction(), service.origin))
  var journeys = List<Journey>(), unseen = List<Service>()

  // Origins are taken in the order of travel, since a train may go on under a new name.
  while (waiting.keys() + booked.keys()).min_by(each => travel_order(each)) is some(start) {
    invariant every stay: Occupation {
      (is_in(stay, journeys) or is_waiting(stay, waiting)) == is_on_the_way(stay, paths)
    }

    departures =
      depart(waiting.swap_remove(start) else [], booked.swap_remove(start) else [], max_delay)
    journeys.append(take departures.journeys)
    unseen.append(take departures.unseen)
    wait_for_names(edit waiting, take departures.onward)
  }

  journeys.sort_by_int(journey => journey.stays[1].id)
  unseen.sort_by_int(service => service.departure())
  Traffic { unexplained: unexplained(paths, journeys, line), journeys, unseen }
}

// Which way a train leaves, and from which block.
type Start = (Direction, Size)

fn Journey.start(self) -> Start { (@direction(), @origin()) }

fn travel_order(start: Start) -> (Int, Int) { (Int(start.0), start.0.step * start.1) }

spec fn is_waiting(stay: Occupation, waiting: Map<Start, List<Journey>>) -> Bool {
  any _, runs in waiting { is_in(stay, runs) }
}

fn wait_for_names(edit waiting: Map<Start, List<Journey>>, take runs: List<Journey>) {
  claim every stay: Occupation {
    is_waiting(stay, waiting) == (is_waiting(stay, old waiting) or is_in(stay, old runs))
  }

  for at, run in take runs {
    invariant every stay: Occupation {
      is_waiting(stay, waiting) == (is_waiting(stay, old waiting) or is_in(stay, (old runs)[..at]))
    }

    waiting.get_or_insert(run.start(), []).push(run)
  }
}

// What became of the runs and the services from one start.
data Departures {
  journeys: List<Journey>,
  onward: List<Journey>,  // what's left of those that go on beyond their destinations
  unseen: List<Service>,
}

fn depart(take leaving: List<Journey>, booked: [Service], max_delay: Seconds) -> Departures {
  claim every stay: Occupation {
    (is_in(stay, result.journeys) or is_in(stay, result.onward)) == is_in(stay, old leaving)
  }

  leaving.sort_by_int(run => run.departure())
  unseen = name_departures(edit leaving, booked, max_delay)
  spec named = leaving
  var journeys = List<Journey>(), onward = List<Journey>()
  for at, run in take leaving {
    invariant every stay: Occupation {
      (is_in(stay, journeys) or is_in(stay, onward)) == is_in(stay, named[..at])
    }

    (journey, rest) = cut_at_destination(run)
    journeys.push(journey)
    if rest is some(going_on) { onward.push(going_on) }
  }

  Departures { journeys, onward, unseen }
}

fn all_runs(paths: [Path]) -> List<Journey> {
  claim every stay: Occupation { is_in(stay, result) == is_on_the_way(stay, paths) }

  paths.flat_map(path => runs(path))
}

// Cuts a path wherever its train turns back.
fn runs(path: Path) -> List<Journey> {
  claim every stay: Occupation {
    is_in(stay, result) == (path.stays.size > 1 and path.stays.has(stay))
  }

  stays = path.stays
  var found = List<Journey>(), first = 0
  for i in 1..stays.size {
    invariant first < i and (i < stays.size or first == i - 1)
    invariant every stay: Occupation {
      is_in(stay, found) == (first > 0 and stays[..first + 1].has(stay))
    }

    if i + 1 == stays.size or stays[i + 1].section.block == stays[i - 1].section.block {
      found.push(Journey { stays: stays[first..i + 1], turns_back: i + 1 < stays.size })
      first = i
    }
  }

  found
}

// Gives each run its service, and returns the services that are left.
fn name_departures(
  edit leaving: List<Journey>,
  booked: [Service],
  max_delay: Seconds,
) -> List<Service> {
  claim leaving.size == (old leaving).size
  claim every i, run in leaving { run.stays == (old leaving)[i].stays }

  // Services that are due at once go by destination, and then by row.
  routes = booked.group_by(service => service.destination).values()
  due = routes.flat_map(route => route).sorted_by(service => service.departure())

  // The ids also tell apart runs that left in the same second.
  pairs = pair_runs(leaving, due, max_delay).sorted_by(pair => leaving[pair.seen].stays[1].id)
  var left: List<Service?> = due.map(service => some(service))
  for _, route in pairs.group_by(pair => due[pair.due].destination) {
    trains = route.map(pair => order.Train {
      name: pair.due,
      turns_back_short: leaving[pair.seen].turns_back_short_of(due[pair.due]),
    })

    for i, name in order.exchange_names(trains) {
      if name is some(index) { leaving[route[i].seen].service = left[index].take() }
    }
  }

  left.filter_map(service => service)
}

fn Journey.turns_back_short_of(self, service: Service) -> Bool {
  @turns_back and @stays.size - 1 < service.due.size
}

// Chooses which runs are named and which services are seen, though the pairs may be out of order. A
// run that ends where a service does has the first claim on it, which tells trains apart by where
// they go.
fn pair_runs(leaving: [Journey], due: [Service], max_delay: Seconds) -> List<Pair> {
  every_run = List.filled_by(leaving.size, i => i)
  every_service = List.filled_by(due.size, i => i)
  var pairs = List<Pair>()
  for destination, route in every_service.group_by(i => due[i].destination) {
    arriving = every_run.filter(i => leaving[i].last_stay().section.block == destination)

    // One pairing keeps the order, so it can leave over a late run and a service that it could
    // take.
    while pair_more(edit pairs, leaving, arriving, due, route, max_delay) {}
  }

  _ = pair_more(edit pairs, leaving, every_run, due, every_service, max_delay)
  pairs
}

// Pairs the runs at the positions in `some_runs` with the services at those in `some_services`, as
// far as neither is paired yet. Returns false if there were no more pairs.
fn pair_more(
  edit pairs: List<Pair>,
  leaving: [Journey],
  some_runs: [Int],
  due: [Service],
  some_services: [Int],
  max_delay: Seconds,
) -> Bool {
  named = Set.of(pairs.map(pair => pair.seen))
  taken = Set.of(pairs.map(pair => pair.due))
  open = some_runs.filter(i => not named.has(i))
  left = some_services.filter(i => not taken.has(i))
  seen = open.map(i => leaving[i].departure())
  found = pairing.pair_up(seen, left.map(i => due[i].departure()), max_delay)
  for pair in found {
    pairs.push(Pair { seen: open[pair.seen], due: left[pair.due] })
  }

  not found.is_empty()
}

fn cut_at_destination(take run: Journey) -> (Journey, Journey?) {
  claim every stay: Occupation {
    (old run).stays.has(stay)
      == (result.0.stays.has(stay) or (result.1 is some(rest) and rest.stays.has(stay)))
  }

  end = run.service.map(service => service.due.size) else return (run, none)
  if run.stays.size <= end + 1 { return (run, none) }
  (
    Journey { stays: run.stays[..end + 1], service: run.service },
    Journey { stays: run.stays[end..], turns_back: run.turns_back },
  )
}

// Only the first stay of a path has no train approaching it. That's explained if it then end, and
// it came from beyond the line, from before the records or from the timetable.
fn unexplained(paths: [Path], journeys: [Journey], line: Layout) -> List<Occupation> {
  claim every path in paths {
    result.has(path.stays[0]) or (path.stays.size > 1 and may_begin(path.stays[0], journeys, line))
  }

  origins = Set.of(journeys.filter_map(each => each.service.map(_ => each.stays[0].id)))
  paths.filter_map(path => {
    first = path.stays[0]
    has_source = line.is_end(first.section.block) or first.is_initial or origins.has(first.id)
    if has_source and path.stays.size > 1 { none } else { first }
  })
}

// Each occupation is in a journey or is unexplained. One that no train could have come to is
// unexplained, unless a train may begin there.
pub proof fn no_occupancy_is_dropped(
  log: Log,
  services: [Service],
  line: Layout,
  max_delay: Seconds,
) {
  claim if tracking.follow(log.occupations) returns paths
      and identify(paths, services, line, max_delay) returns traffic {
    every stay in log.occupations {
      traffic.unexplained.has(stay)
        or (is_in(stay, traffic.journeys)
          and (may_begin(stay, traffic.journeys, line)
            or any from in log.occupations { moves.is_possible(from, stay) }))
    }
  }
}
