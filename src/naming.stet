// Chooses which of the services from one origin each run that left it was.
import ./bookings { Bookings }
import ./clock { Seconds }
import ./journeys { Journey, is_in_time }
import ./order
import ./pairing { Pair }
import ./timetable { Service }

// Each run's name is the position of a service that it left in time for. For each destination, the
// names rise with the runs' departures.
pub spec fn are_good_names(
  names: [Size?],
  leaving: [Journey],
  due: [Service],
  max_delay: Seconds,
) -> Bool {
  names.size == leaving.size
    and (every i, name in names {
      if name is some(index) {
        index < due.size and is_in_time(leaving[i], due[index], max_delay)
      }
    })
    and every i in 0..names.size {
      every j in 0..names.size {
        if names[i] is some(first)
            and names[j] is some(second)
            and due[first].destination == due[second].destination
            and leaving[i].departure() < leaving[j].departure() {
          first <= second
        }
      }
    }
}

pub spec fn is_in_order_of_time(due: [Service]) -> Bool {
  every j in 0..due.size {
    every i in 0..j { due[i].departure() <= due[j].departure() }
  }
}

// Returns the position of each run's service.
pub fn choose_names(
  leaving: [Journey],
  due: [Service],
  booked: Bookings,
  max_delay: Seconds,
) -> List<Size?> {
  proved require is_in_order_of_time(due)
  claim are_good_names(result, leaving, due, max_delay)

  times = due.map(service => service.departure())
  endings = leaving.map(run => {
    punctual_to = pairing.punctual_for(run.departure(), times).map(i => due[i].destination)
    ending(run, punctual_to, booked)
  })

  every_service = List.filled_by(due.size, i => i)
  beginning = every_service.filter(i => not due[i].is_onward())
  var pairs = pair_runs([], leaving, endings, due, beginning, max_delay)
  var names = put_in_order(pairs, leaving, due, max_delay, pair => is_short(pair, leaving, due))

  // A run that's taken up at a booked stop gets only a train that those leave unlisted.
  onward = every_service.filter(i => due[i].is_onward())
  pairs = pair_runs(pairs_in(names), leaving, endings, due, onward, max_delay)

  // If that train turns back short, it's fitted in last, so that it costs no other its name.
  firm = pairs.filter(pair => not is_short_onward(pair, leaving, due))
  names = put_in_order(firm, leaving, due, max_delay, pair => is_short(pair, leaving, due))
  pairs = pairs_in(names) + pairs.filter(pair => is_short_onward(pair, leaving, due))
  put_in_order(pairs, leaving, due, max_delay, pair => is_short_onward(pair, leaving, due))
}

// Where a run counts as ending, for the first claim. It left punctually for departures to the
// blocks in `punctual_to`. If it goes on punctually from one, it has probably taken a new name.
fn ending(run: Journey, punctual_to: [Size], booked: Bookings) -> Size {
  last = run.last_stay().section.block
  if punctual_to.has(last) { return last }

  for k in 1..run.stays.size - 1 {
    block = run.stays[k].section.block
    goes_on = run.stays[k + 1].start
    if punctual_to.has(block) and booked.is_punctual((run.direction(), block), goes_on) {
      return block
    }
  }

  last
}

fn is_short(pair: Pair, leaving: [Journey], due: [Service]) -> Bool {
  leaving[pair.seen].turns_back_short_of(due[pair.due])
}

fn is_short_onward(pair: Pair, leaving: [Journey], due: [Service]) -> Bool {
  is_short(pair, leaving, due) and due[pair.due].is_onward()
}

fn pairs_in(names: [Size?]) -> List<Pair> {
  claim every pair in result { names.get(pair.seen) == some(some(pair.due)) }

  List.filled_by(names.size, i => i).filter_map(seen => Pair { seen, due: try names[seen] })
}

// Gives each destination's names to its runs in order. A pair that gives way takes no part in that,
// and is kept only if it fits.
fn put_in_order(
  pairs: [Pair],
  leaving: [Journey],
  due: [Service],
  max_delay: Seconds,
  gives_way: fn(Pair) -> Bool,
) -> List<Size?> {
  proved require is_in_order_of_time(due) and are_in_time(pairs, leaving, due, max_delay)
  claim are_good_names(result, leaving, due, max_delay)

  var names: List<Size?> = List.filled(leaving.size, none)
  routes = pairs.group_by(pair => due[pair.due].destination)
  for _, route in routes {
    invariant are_good_names(names, leaving, due, max_delay)
    invariant every name in names {
      if name is some(index) { not _rest.has(due[index].destination) }
    }

    name_route(edit names, route, leaving, due, max_delay, gives_way)
  }

  names
}

// Takes the pairs for one destination, and gives their names to their runs in order.
fn name_route(
  edit names: List<Size?>,
  pairs: [Pair],
  leaving: [Journey],
  due: [Service],
  max_delay: Seconds,
  gives_way: fn(Pair) -> Bool,
) {
  proved require is_in_order_of_time(due) and are_in_time(pairs, leaving, due, max_delay)
  proved require are_good_names(names, leaving, due, max_delay)
  proved require every a in pairs {
    every b in pairs { due[a.due].destination == due[b.due].destination }
  }

  proved require every name in names {
    every pair in pairs {
      if name is some(index) { due[index].destination != due[pair.due].destination }
    }
  }

  claim are_good_names(names, leaving, due, max_delay)
  claim every i, name in names {
    name is none or name == (old names)[i] or any pair in pairs { name == pair.due }
  }

  // The ids also tell apart runs that left in the same second.
  route = pairs.sorted_by(pair => (leaving[pair.seen].departure(), leaving[pair.seen].stays[1].id))
  trains = route.map(pair => order.Train { name: pair.due, turns_back_short: gives_way(pair) })

  exchanged = order.exchange_names(trains)
  prove every j in 0..route.size {
    every i in 0..j {
      leaving[route[i].seen].departure() <= leaving[route[j].seen].departure()
    }
  }

  prove every name in exchanged {
    if name is some(index) {
      any pair in route { pair.due == index }
    }
  }

  prove every k, name in exchanged {
    if name is some(index) { is_in_time(leaving[route[k].seen], due[index], max_delay) }
  }

  for at, name in exchanged {
    invariant every i, given in names {
      given == (old names)[i] or any k in 0..at { route[k].seen == i and exchanged[k] == given }
    }

    names[route[at].seen] = name
  }
}

spec fn are_in_time(pairs: [Pair], leaving: [Journey], due: [Service], max_delay: Seconds) -> Bool {
  every pair in pairs {
    pair.seen < leaving.size
      and pair.due < due.size
      and is_in_time(leaving[pair.seen], due[pair.due], max_delay)
  }
}

// Chooses which other runs are named and which of some services are seen, though the pairs may be
// out of order. A run that ends where a service does has the first claim on it, which tells trains
// apart by where they go.
fn pair_runs(
  take pairs: List<Pair>,
  leaving: [Journey],
  endings: [Size],
  due: [Service],
  some_services: [Int],
  max_delay: Seconds,
) -> List<Pair> {
  proved require are_in_time(pairs, leaving, due, max_delay)
  claim are_in_time(result, leaving, due, max_delay)

  every_run = List.filled_by(leaving.size, i => i)
  for destination, route in some_services.group_by(i => due[i].destination) {
    invariant are_in_time(pairs, leaving, due, max_delay)

    arriving = every_run.filter(i => endings[i] == destination)

    // One pairing keeps the order, so it can leave over a late run and a service that it could
    // take.
    while pair_more(edit pairs, leaving, arriving, due, route, max_delay) {}
  }

  _ = pair_more(edit pairs, leaving, every_run, due, some_services, max_delay)
  pairs
}

// Pairs the runs at the positions in `some_runs` with the services at those in `some_services`, as
// far as neither is paired yet. Returns false if there were no more pairs.
fn pair_more(
  edit pairs: List<Pair>,
  leaving: [Journey],
  some_runs: [Int],
  due: [Service],
  some_services: [Int],
  max_delay: Seconds,
) -> Bool {
  claim if are_in_time(old pairs, leaving, due, max_delay) {
    are_in_time(pairs, leaving, due, max_delay)
  }

  named = Set.of(pairs.map(pair => pair.seen))
  taken = Set.of(pairs.map(pair => pair.due))
  open = some_runs.filter(i => not named.has(i))
  left = some_services.filter(i => not taken.has(i))
  seen = open.map(i => leaving[i].departure())
  found = pairing.pair_up(seen, left.map(i => due[i].departure()), max_delay)
  for pair in found {
    pairs.push(Pair { seen: open[pair.seen], due: left[pair.due] })
  }

  not found.is_empty()
}
