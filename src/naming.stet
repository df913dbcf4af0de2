// Chooses which of the services from one origin each run that left it was.
import ./bookings { Bookings }
import ./clock { Seconds }
import ./journeys { Journey, is_in_time }
import ./order { Standing, Train }
import ./pairing { Pair }
import ./timetable { Service }

// Each run's name is the position of a service that it left in time for. For each destination, the
// names rise with the runs' departures.
pub spec fn are_good_names(
  names: [Size?],
  leaving: [Journey],
  services: [Service],
  max_delay: Seconds,
) -> Bool {
  names.size == leaving.size
    and (every i, name in names {
      if name is some(index) {
        index < services.size and is_in_time(leaving[i], services[index], max_delay)
      }
    })
    and every i in 0..names.size {
      every j in 0..names.size {
        if names[i] is some(first)
            and names[j] is some(second)
            and services[first].destination == services[second].destination
            and leaving[i].departure() < leaving[j].departure() {
          first <= second
        }
      }
    }
}

pub spec fn is_in_order_of_time(services: [Service]) -> Bool {
  every j in 0..services.size {
    every i in 0..j { services[i].departure() <= services[j].departure() }
  }
}

// Returns the position of each run's service.
pub fn choose_names(
  leaving: [Journey],
  services: [Service],
  booked: Bookings,
  max_delay: Seconds,
) -> List<Size?> {
  proved require is_in_order_of_time(services)
  claim are_good_names(result, leaving, services, max_delay)

  times = services.map(service => service.departure())
  endings = leaving.map(run => {
    punctual_to = pairing.punctual_for(run.departure(), times).map(i => services[i].destination)
    ending(run, punctual_to, booked)
  })

  // The departures that begin here choose their trains first, and their names are put in order.
  every_service = List.filled_by(services.size, i => i)
  beginning = every_service.filter(i => not services[i].is_onward())
  first_pairs = pair_runs([], leaving, endings, services, beginning, max_delay)
  first_names = put_in_order(first_pairs, leaving, services, max_delay)

  // A run that's taken up at a booked stop gets only a train that those leave unlisted. Then all
  // the names are put in order again.
  onward = every_service.filter(i => services[i].is_onward())
  all_pairs = pair_runs(pairs_in(first_names), leaving, endings, services, onward, max_delay)
  put_in_order(all_pairs, leaving, services, max_delay)
}

// Where a run counts as ending, for the first claim. It left punctually for departures to the
// blocks in `punctual_to`. If it goes on punctually from one, it has probably taken a new name.
fn ending(run: Journey, punctual_to: [Size], booked: Bookings) -> Size {
  last = run.last_stay().section.block
  if punctual_to.has(last) { return last }

  for k in 1..run.stays.size - 1 {
    block = run.stays[k].section.block
    goes_on = run.stays[k + 1].start
    if punctual_to.has(block) and booked.is_punctual((run.direction(), block), goes_on) {
      return block
    }
  }

  last
}

fn pairs_in(names: [Size?]) -> List<Pair> {
  claim every pair in result { names.get(pair.run) == some(some(pair.service)) }

  List.filled_by(names.size, i => i).filter_map(run => Pair { run, service: try names[run] })
}

// Gives each destination's names to its runs in order. One that turns back short may lose its name.
fn put_in_order(
  pairs: [Pair],
  leaving: [Journey],
  services: [Service],
  max_delay: Seconds,
) -> List<Size?> {
  proved require is_in_order_of_time(services) and are_in_time(pairs, leaving, services, max_delay)
  claim are_good_names(result, leaving, services, max_delay)

  var names: List<Size?> = List.filled(leaving.size, none)
  routes = pairs.group_by(pair => services[pair.service].destination)
  for _, route in routes {
    invariant are_good_names(names, leaving, services, max_delay)
    invariant every name in names {
      if name is some(index) { not _rest.has(services[index].destination) }
    }

    name_route(edit names, route, leaving, services, max_delay)
  }

  names
}

// Takes the pairs for one destination, and gives their names to their runs in order.
fn name_route(
  edit names: List<Size?>,
  pairs: [Pair],
  leaving: [Journey],
  services: [Service],
  max_delay: Seconds,
) {
  proved require is_in_order_of_time(services) and are_in_time(pairs, leaving, services, max_delay)
  proved require are_good_names(names, leaving, services, max_delay)
  proved require every a in pairs {
    every b in pairs {
      services[a.service].destination == services[b.service].destination
    }
  }

  proved require every name in names {
    every pair in pairs {
      if name is some(index) {
        services[index].destination != services[pair.service].destination
      }
    }
  }

  claim are_good_names(names, leaving, services, max_delay)
  claim every i, name in names {
    name is none or name == (old names)[i] or any pair in pairs { name == pair.service }
  }

  // The ids also tell apart runs that left in the same second.
  route = pairs.sorted_by(pair => (leaving[pair.run].departure(), leaving[pair.run].stays[1].id))
  trains = route.map(pair => Train {
    name: pair.service,
    standing: standing(leaving[pair.run], services[pair.service]),
  })

  settled = order.settle_names(trains)
  prove every j in 0..route.size {
    every i in 0..j {
      leaving[route[i].run].departure() <= leaving[route[j].run].departure()
    }
  }

  prove every name in settled {
    if name is some(index) { trains.count(train => train.name == index) > 0 }
  }

  prove every name in settled {
    if name is some(index) {
      any pair in route { pair.service == index }
    }
  }

  prove every k, name in settled {
    if name is some(index) {
      (any i in 0..k + 1 { route[i].service >= index })
        and any j in k..route.size { route[j].service <= index }
    }
  }

  prove every k, name in settled {
    if name is some(index) {
      is_in_time(leaving[route[k].run], services[index], max_delay)
    }
  }

  for at, name in settled {
    invariant every i, given in names {
      given == (old names)[i] or any k in 0..at { route[k].run == i and settled[k] == given }
    }

    names[route[at].run] = name
  }
}

fn standing(run: Journey, service: Service) -> Standing {
  if not run.turns_back_short_of(service) { return :firm }
  if service.is_onward() { :short_onward } else { :short }
}

spec fn are_in_time(
  pairs: [Pair],
  leaving: [Journey],
  services: [Service],
  max_delay: Seconds,
) -> Bool {
  every pair in pairs {
    pair.run < leaving.size
      and pair.service < services.size
      and is_in_time(leaving[pair.run], services[pair.service], max_delay)
  }
}

// Chooses which other runs are named and which of some services are seen, though the pairs may be
// out of order. A run that ends where a service does has the first claim on it, which tells trains
// apart by where they go.
fn pair_runs(
  take pairs: List<Pair>,
  leaving: [Journey],
  endings: [Size],
  services: [Service],
  some_services: [Int],
  max_delay: Seconds,
) -> List<Pair> {
  proved require are_in_time(pairs, leaving, services, max_delay)
  claim are_in_time(result, leaving, services, max_delay)

  every_run = List.filled_by(leaving.size, i => i)
  for destination, route in some_services.group_by(i => services[i].destination) {
    invariant are_in_time(pairs, leaving, services, max_delay)

    arriving = every_run.filter(i => endings[i] == destination)

    // One pairing keeps the order, so it can leave over a late run and a service that it could
    // take.
    while pair_more(edit pairs, leaving, arriving, services, route, max_delay) {}
  }

  _ = pair_more(edit pairs, leaving, every_run, services, some_services, max_delay)
  pairs
}

// Pairs the runs at the positions in `some_runs` with the services at those in `some_services`, as
// far as neither is paired yet. Returns false if there were no more pairs.
fn pair_more(
  edit pairs: List<Pair>,
  leaving: [Journey],
  some_runs: [Int],
  services: [Service],
  some_services: [Int],
  max_delay: Seconds,
) -> Bool {
  claim if are_in_time(old pairs, leaving, services, max_delay) {
    are_in_time(pairs, leaving, services, max_delay)
  }

  named = Set.of(pairs.map(pair => pair.run))
  taken = Set.of(pairs.map(pair => pair.service))
  open = some_runs.filter(i => not named.has(i))
  left = some_services.filter(i => not taken.has(i))
  seen = open.map(i => leaving[i].departure())
  found = pairing.pair_up(seen, left.map(i => services[i].departure()), max_delay)
  for pair in found {
    pairs.push(Pair { run: open[pair.run], service: left[pair.service] })
  }

  not found.is_empty()
}
