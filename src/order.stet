// Puts the names for one origin and destination in the timetable's order. A name here is the
// departure's position in that order.

// How far a train got on the run that it was paired with, which decides who gives way to whom.
pub type Standing =
  | firm          // it didn't turn back short of the destination
  | short         // it did, on a departure that begins here
  | short_onward  // it did, on a run that it took up at a booked stop

pub data Train {
  name: Size,  // the one that it was paired with
  standing: Standing,
}

// Takes the trains in the order that they left, and returns the name that each ends up with.
pub fn settle_names(trains: [Train]) -> List<Size?> {
  claim result.size == trains.size and are_rising(result)
  claim every i, train in trains {
    if train.standing is :firm {
      result[i] is not none
    } else {
      result[i] is none or result[i] == train.name
    }
  }

  // No name is given more often than it was paired.
  claim every name: Size {
    result.count_of(some(name)) <= trains.count(train => train.name == name)
  }

  // No train is made earlier, or later, than some train already was.
  claim every i in 0..trains.size {
    if result[i] is some(name) { is_within_reach(trains, i, name) }
  }

  var names = exchange_names(trains)
  fit_in(edit names, trains, :short)
  fit_in(edit names, trains, :short_onward)
  prove every name: Size {
    times_paired(name, :firm, trains)
        + times_paired(name, :short, trains)
        + times_paired(name, :short_onward, trains)
      == trains.count(train => train.name == name)
  }

  names
}

spec fn are_rising(names: [Size?]) -> Bool {
  every j in 0..names.size {
    every i in 0..j {
      if names[i] is some(first) and names[j] is some(second) { first <= second }
    }
  }
}

spec fn times_paired(name: Size, standing: Standing, trains: [Train]) -> Int {
  trains.count(train => train.standing == standing and train.name == name)
}

// The firm trains exchange their names until those are in order. The others get none yet.
fn exchange_names(trains: [Train]) -> List<Size?> {
  claim result.size == trains.size and are_rising(result)
  claim every i, train in trains { (result[i] is not none) == (train.standing is :firm) }
  claim every name: Size {
    result.count_of(some(name)) <= times_paired(name, :firm, trains)
  }

  claim every i in 0..trains.size {
    if result[i] is some(name) { is_within_reach(trains, i, name) }
  }

  pool = trains.filter(train => train.standing is :firm).map(train => train.name).sorted()
  var names = List<Size?>(), next = 0
  for at, train in trains {
    invariant names.size == at and next == pooled(trains[..at]).size
    invariant every name: Size { names.count_of(some(name)) <= pool[..next].count_of(name) }
    invariant every i in 0..at {
      if names[i] is some(name) {
        is_within_reach(trains, i, name) and if next < pool.size { name <= pool[next] }
      }
    }

    if train.standing is :firm {
      proof pool_is_within_reach(trains, at)
      names.push(pool[next])
      next += 1
    } else {
      names.push(none)
    }
  }

  prove every name: Size { pool.count_of(name) == times_paired(name, :firm, trains) } by {
    pool_has_the_firm_names(trains, name)
  }

  names
}

// Each train of this standing keeps the name that it was paired with, if that fits between the
// names that are already given. So it never changes another's.
fn fit_in(edit names: List<Size?>, trains: [Train], standing: Standing) {
  proved require names.size == trains.size and are_rising(names)
  claim names.size == trains.size and are_rising(names)
  claim every i, train in trains {
    names[i] == (old names)[i] or (train.standing == standing and names[i] == train.name)
  }

  claim every name: Size {
    names.count_of(some(name))
      <= (old names).count_of(some(name)) + times_paired(name, standing, trains)
  }

  following = next_names(names)
  var latest = 0
  for at, train in trains {
    invariant names.size == trains.size and are_rising(names)
    invariant every i in 0..at {
      if names[i] is some(name) { name <= latest }
    }

    invariant every name: Size {
      names.count_of(some(name))
        <= (old names).count_of(some(name)) + times_paired(name, standing, trains[..at])
    }

    fits = latest <= train.name <= (following[at] else train.name)
    if train.standing == standing and fits { names[at] = train.name }
    latest = names[at] else latest
  }
}

// For each train, the first name that's given to a later one.
fn next_names(names: [Size?]) -> List<Size?> {
  proved require are_rising(names)
  claim result.size == names.size and every j in 0..names.size {
    every i in 0..j {
      if names[j] is some(later) { result[i] is some(next) and next <= later }
    }
  }

  var following: List<Size?> = List.filled(names.size, none), next: Size? = none
  for at, name in reverse names {
    invariant every j in at..names.size {
      if names[j] is some(later) {
        (next is some(first) and first <= later)
          and every i in at..j { following[i] is some(bound) and bound <= later }
      }
    }

    following[at] = next
    if name is not none { next = name }
  }

  following
}

// A train that left no later than this one was paired with a name that's due no earlier, and the
// other way around.
spec fn is_within_reach(trains: [Train], at: Int, name: Int) -> Bool {
  require 0 <= at < trains.size

  trains[..at + 1].any(other => other.name >= name)
    and trains[at..].any(other => other.name <= name)
}

spec fn pooled(trains: [Train]) -> [Size] {
  trains.filter(train => train.standing is :firm).map(train => train.name)
}

proof fn pool_is_within_reach(trains: [Train], at: Int) {
  require 0 <= at < trains.size and trains[at].standing is :firm

  spec k = pooled(trains[..at]).size
  claim k < pooled(trains).size and is_within_reach(trains, at, pooled(trains).sorted()[k])

  prove pooled(trains) == pooled(trains[..at]) + pooled(trains[at..])
  sorting_stays_between(pooled(trains), k)
}

// At most k names are below the one that sorts to position k, so the first k + 1 can't all be. The
// same goes for the other end.
proof fn sorting_stays_between(names: [Size], k: Int) {
  require 0 <= k < names.size

  spec sorted = names.sorted()
  spec middle = sorted[k]
  claim names[..k + 1].any(name => name >= middle)
  claim names[k..].any(name => name <= middle)

  count_join(sorted[..k], sorted[k..], name => name < middle)
  count_join(names[..k + 1], names[k + 1..], name => name < middle)
  prove names[..k + 1].count(name => name < middle) <= k
  prove sorted[..k + 1].count(name => name > middle) == 0
  prove names[k..].count(name => name > middle) < names.size - k
}

proof fn pool_has_the_firm_names(trains: [Train], name: Size) {
  claim pooled(trains).count_of(name) == times_paired(name, :firm, trains)
}
