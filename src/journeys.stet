// Cuts the trains' paths into journeys, and names each from its origin.
import ./bookings { Bookings, Departure, Start, rows_in, start_of }
import ./clock { Seconds, Time }
import ./layout { Direction, Layout }
import ./moves { Path }
import ./naming
import ./records { Log, Occupation }
import ./timetable { Leg, Service }
import ./tracking

// A train's run in one direction, under one name. Where it turns back or takes a new name, the
// last stay of one journey is also the first of the next.
pub type Journey {
  pub readonly stays: List<Occupation>,
  pub readonly service: Service? = none,  // none if the timetable doesn't list it
  turns_back: Bool = false,               // in its last stay
} where stays.size >= 2
  claim every i in 1..@stays.size { moves.is_possible(@stays[i - 1], @stays[i]) }

pub fn Journey.origin(self) -> Size { @stays[0].section.block }

pub fn Journey.last_stay(self) -> Occupation { @stays[@stays.size - 1] }

pub fn Journey.direction(self) -> Direction { layout.direction(@origin(), @stays[1].section.block) }

pub fn Journey.departure(self) -> Time { @stays[1].start }

pub fn Journey.has_arrived(self) -> Bool {
  @service is some(service) and service.destination == @last_stay().section.block
}

pub fn Journey.turns_back_short_of(self, service: Service) -> Bool {
  @turns_back and @stays.size - 1 < service.due.size
}

pub data Traffic {
  journeys: List<Journey>,  // in order of departure
  unseen: List<Service>,    // no train took these
  unexplained: List<Occupation>,
}

pub spec fn is_in(stay: Occupation, journeys: [Journey]) -> Bool {
  any journey in journeys { journey.stays.has(stay) }
}

// The stay belongs to a train, which moved and was more than flickers.
spec fn is_on_the_way(stay: Occupation, paths: [Path], line: Layout) -> Bool {
  any path in paths {
    path.stays.size > 1 and not is_all_flickers(path, line) and path.stays.has(stay)
  }
}

// Each stay lasted up to 10 seconds, and up to a quarter of its block's running time.
spec fn is_all_flickers(path: Path, line: Layout) -> Bool {
  every stay in path.stays {
    not stay.is_initial
      and stay.end is :cleared(time)
      and line.blocks.get(stay.section.block) is some(block)
      and time - stay.start <= 10
      and 4 * (time - stay.start) <= block.running_time
  }
}

// A train may come from beyond the line, from before the records or from a row that begins a run.
spec fn may_begin(stay: Occupation, journeys: [Journey], line: Layout) -> Bool {
  stay.section.block == 0
    or stay.section.block == line.blocks.size - 1
    or stay.is_initial
    or any journey in journeys {
      journey.service is some(service)
        and not service.legs[0].is_onward
        and journey.stays[0].id == stay.id
    }
}

// How many times these journeys' booked runs have a row.
spec fn uses(row: Leg, journeys: [Journey]) -> Int {
  journeys.sum(journey => journey.service?.legs.count_of(row) else 0)
}

// If it has a name, it left that service's origin, in its direction and within the limits.
spec fn fits_its_name(journey: Journey, max_delay: Seconds) -> Bool {
  if journey.service is some(service) {
    journey.start() == start_of(service)
      and journey.stays[0].section.block == service.origin
      and (service.origin < journey.stays[1].section.block)
        == (service.origin < service.destination)
      and is_in_time(journey, service, max_delay)
  }
}

pub spec fn is_in_time(journey: Journey, service: Service, max_delay: Seconds) -> Bool {
  -300 <= journey.stays[1].start - service.due[0] <= max_delay
}

// Of two that are named for one origin and destination, the first to leave wasn't due later.
spec fn are_in_order(journeys: [Journey]) -> Bool {
  every a in journeys {
    every b in journeys {
      if a.service is some(first)
          and b.service is some(second)
          and first.origin == second.origin
          and first.destination == second.destination
          and a.stays[1].start < b.stays[1].start {
        first.due[0] <= second.due[0]
      }
    }
  }
}

pub fn identify(paths: [Path], services: [Service], line: Layout, max_delay: Seconds) -> Traffic {
  // No occupancy is dropped, none is made up, and no train is made of flickers alone.
  claim every stay: Occupation {
    is_in(stay, result.journeys) == is_on_the_way(stay, paths, line)
  }

  claim every path in paths {
    result.unexplained.has(path.stays[0])
      or (path.stays.size > 1 and may_begin(path.stays[0], result.journeys, line))
  }

  claim every path in paths {
    if is_all_flickers(path, line) {
      every stay in path.stays { result.unexplained.has(stay) }
    }
  }

  // Each row is part of one named journey's booked run, or of one departure that's unseen.
  claim every row: Leg {
    uses(row, result.journeys) + rows_in(result.unseen, row) == rows_in(services, row)
  }

  claim every journey in result.journeys { fits_its_name(journey, max_delay) }
  claim are_in_order(result.journeys)

  var waiting = all_runs(paths, line).group_by(run => run.start())
  var booked = bookings.by_start(services), remaining = Bookings(services)
  var journeys = List<Journey>()

  // Origins are taken in the order of travel, since a train may go on under a new name, and a run
  // that isn't seen at one may be at its next stop.
  while (waiting.keys() + booked.keys()).min_by(each => bookings.travel_order(each))
      is some(start) {
    invariant every stay: Occupation {
      (is_in(stay, journeys) or is_waiting(stay, waiting)) == is_on_the_way(stay, paths, line)
    }

    invariant are_waiting(waiting)
    invariant every row: Leg {
      uses(row, journeys) + remaining.rows_left(row) == rows_in(services, row)
    }

    invariant every journey in journeys {
      fits_its_name(journey, max_delay)
        and (journey.service is none or not booked.has(journey.start()))
    }

    invariant are_in_order(journeys)

    departures = remaining.departures(booked.swap_remove(start) else [], start)
    departed = depart(waiting.swap_remove(start) else [], departures, edit remaining, max_delay)
    journeys.append(take departed.journeys)
    wait_for_names(edit waiting, take departed.remainders)
  }

  journeys.sort_by_int(journey => journey.stays[1].id)
  Traffic { unexplained: unexplained(paths, journeys, line), journeys, unseen: remaining.unseen() }
}

fn Journey.start(self) -> Start { (@direction(), @origin()) }

spec fn is_waiting(stay: Occupation, waiting: Map<Start, List<Journey>>) -> Bool {
  any _, runs in waiting { is_in(stay, runs) }
}

spec fn are_waiting(waiting: Map<Start, List<Journey>>) -> Bool {
  every start, runs in waiting {
    every run in runs { run.start() == start and run.service is none }
  }
}

fn wait_for_names(edit waiting: Map<Start, List<Journey>>, take runs: List<Journey>) {
  proved require are_waiting(waiting) and every run in runs { run.service is none }
  claim are_waiting(waiting)
  claim every stay: Occupation {
    is_waiting(stay, waiting) == (is_waiting(stay, old waiting) or is_in(stay, old runs))
  }

  for at, run in take runs {
    invariant are_waiting(waiting)
    invariant every stay: Occupation {
      is_waiting(stay, waiting) == (is_waiting(stay, old waiting) or is_in(stay, (old runs)[..at]))
    }

    waiting.get_or_insert(run.start(), []).push(run)
  }
}

// What became of the runs from one start.
data Departed {
  journeys: List<Journey>,
  remainders: List<Journey>,  // what's left of those that go on beyond their destinations
}

fn depart(
  take leaving: List<Journey>,
  departures: [Departure],
  edit remaining: Bookings,
  max_delay: Seconds,
) -> Departed {
  proved require bookings.are_in_order(departures)
  proved require every run in leaving {
    run.service is none and every each in departures { start_of(each.service) == run.start() }
  }

  claim every row: Leg {
    uses(row, result.journeys) + remaining.rows_left(row) == (old remaining).rows_left(row)
  }

  claim every journey in result.journeys {
    fits_its_name(journey, max_delay)
      and if journey.service is some(service) {
        any each in departures { each.service == service }
      }
  }

  claim are_in_order(result.journeys)
  claim every run in result.remainders { run.service is none }
  claim every stay: Occupation {
    (is_in(stay, result.journeys) or is_in(stay, result.remainders)) == is_in(stay, old leaving)
  }

  leaving.sort_by_int(run => run.departure())
  name_departures(edit leaving, departures, edit remaining, max_delay)
  spec named = leaving
  var journeys = List<Journey>(), remainders = List<Journey>()
  for at, run in take leaving {
    invariant journeys.size == at and every i in 0..at { begin_alike(journeys[i], named[i]) }
    invariant every row: Leg { uses(row, journeys) == uses(row, named[..at]) }
    invariant every stay: Occupation {
      (is_in(stay, journeys) or is_in(stay, remainders)) == is_in(stay, named[..at])
    }

    (journey, rest) = cut_at_destination(run)
    journeys.push(journey)
    if rest is some(going_on) { remainders.push(going_on) }
  }

  Departed { journeys, remainders }
}

fn is_train(path: Path, line: Layout) -> Bool {
  claim result == (path.stays.size > 1 and not is_all_flickers(path, line))

  path.stays.size > 1 and not path.stays.all(stay => tracking.is_flicker(stay, line))
}

fn all_runs(paths: [Path], line: Layout) -> List<Journey> {
  claim every run in result { run.service is none }
  claim every stay: Occupation { is_in(stay, result) == is_on_the_way(stay, paths, line) }

  paths.flat_map(path => if is_train(path, line) { runs(path) } else { [] })
}

// Cuts a path wherever its train turns back.
fn runs(path: Path) -> List<Journey> {
  claim every run in result { run.service is none }
  claim every stay: Occupation {
    is_in(stay, result) == (path.stays.size > 1 and path.stays.has(stay))
  }

  stays = path.stays
  var found = List<Journey>(), first = 0
  for i in 1..stays.size {
    invariant every stay: Occupation {
      is_in(stay, found) == (first > 0 and stays[..first + 1].has(stay))
    }

    if i + 1 == stays.size or stays[i + 1].section.block == stays[i - 1].section.block {
      found.push(Journey { stays: stays[first..i + 1], turns_back: i + 1 < stays.size })
      first = i
    }
  }

  found
}

// Gives each run its service, whose rows are then no longer left.
fn name_departures(
  edit leaving: List<Journey>,
  departures: [Departure],
  edit remaining: Bookings,
  max_delay: Seconds,
) {
  proved require bookings.are_in_order(departures) and every run in leaving { run.service is none }
  claim leaving.size == (old leaving).size
  claim every i, run in leaving { run.stays == (old leaving)[i].stays }
  claim every row: Leg {
    uses(row, leaving) + remaining.rows_left(row) == (old remaining).rows_left(row)
  }

  claim every run in leaving {
    if run.service is some(service) {
      is_in_time(run, service, max_delay) and any each in departures { each.service == service }
    }
  }

  claim are_in_order(leaving)

  names = naming.choose_names(leaving, departures.map(each => each.service), remaining, max_delay)
  for at, name in names {
    invariant every i, run in leaving {
      run.stays == (old leaving)[i].stays
        and if run.service is some(service) {
          i < at and names[i] is some(index) and service == departures[index].service
        }
    }

    if name is some(index) { leaving[at].service = remaining.hand_out(departures[index]) }
  }
}

spec fn begin_alike(a: Journey, b: Journey) -> Bool {
  a.service == b.service and a.stays[0] == b.stays[0] and a.stays[1] == b.stays[1]
}

fn cut_at_destination(take run: Journey) -> (Journey, Journey?) {
  claim begin_alike(result.0, old run) and result.1?.service is none
  claim every stay: Occupation {
    (old run).stays.has(stay)
      == (result.0.stays.has(stay) or (result.1 is some(rest) and rest.stays.has(stay)))
  }

  end = run.service.map(service => service.due.size) else return (run, none)
  if run.stays.size <= end + 1 { return (run, none) }
  (
    Journey { stays: run.stays[..end + 1], service: run.service },
    Journey { stays: run.stays[end..], turns_back: run.turns_back },
  )
}

// Lists all of each path that's no train. Of a train's, only the first stay has nothing approaching
// it. That's explained if it came from beyond the line, from before the records or from a row that
// begins a run.
fn unexplained(paths: [Path], journeys: [Journey], line: Layout) -> List<Occupation> {
  claim every path in paths {
    result.has(path.stays[0]) or (path.stays.size > 1 and may_begin(path.stays[0], journeys, line))
  }

  claim every path in paths {
    if is_all_flickers(path, line) {
      every stay in path.stays { result.has(stay) }
    }
  }

  origins = Set.of(journeys.filter_map(each => {
    if (try each.service).is_onward() { none } else { each.stays[0].id }
  }))

  var found = paths.flat_map(path => {
    if not is_train(path, line) { return path.stays }
    first = path.stays[0]
    has_source = line.is_end(first.section.block) or first.is_initial or origins.has(first.id)
    if has_source { [] } else { [first] }
  })

  found.sort_by_int(stay => stay.id)
  found
}

// Each occupation is in a journey or is unexplained. One that no train could have come to is
// unexplained, unless a train may begin there.
pub proof fn no_occupancy_is_dropped(
  log: Log,
  services: [Service],
  line: Layout,
  max_delay: Seconds,
) {
  claim if tracking.follow(log.occupations, line) returns paths
      and identify(paths, services, line, max_delay) returns traffic {
    every stay in log.occupations {
      traffic.unexplained.has(stay)
        or (is_in(stay, traffic.journeys)
          and (may_begin(stay, traffic.journeys, line)
            or any from in log.occupations { moves.is_possible(from, stay) }))
    }
  }
}
