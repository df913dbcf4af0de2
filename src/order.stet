// Puts the names for one origin and destination in the timetable's order. A name here is the
// departure's position in that order.

pub data Train {
  name: Size,  // the one that it was paired with
  turns_back_short: Bool,
}

// Takes the trains in the order that they left, and returns the name that each ends up with. One
// that turns back short takes no part in the exchange, and keeps its name only if that fits.
pub fn exchange_names(trains: [Train]) -> List<Size?> {
  claim result.size == trains.size
  claim every j in 0..trains.size {
    every i in 0..j {
      if result[i] is some(first) and result[j] is some(second) { first <= second }
    }
  }

  claim every i, train in trains {
    if train.turns_back_short {
      result[i] is none or result[i] == train.name
    } else {
      result[i] is not none
    }
  }

  // No name is given more often than it was paired.
  claim every name: Size {
    result.count_of(some(name)) <= trains.count(train => train.name == name)
  }

  // No train is made earlier, or later, than some train already was.
  claim every i in 0..trains.size {
    if result[i] is some(name) { is_within_reach(trains, i, name) }
  }

  pool = trains.filter(train => not train.turns_back_short).map(train => train.name).sorted()
  var names = List<Size?>(), next = 0, latest = 0
  for at, train in trains {
    invariant names.size == at and next == pooled(trains[..at]).size
    invariant every name: Size {
      names.count_of(some(name))
        <= pool[..next].count_of(name)
          + trains[..at].count(train => train.turns_back_short and train.name == name)
    }

    invariant if next < pool.size { latest <= pool[next] }
    invariant every i in 0..at {
      if names[i] is some(name) { name <= latest }
    }

    invariant every i in 0..at {
      if names[i] is some(name) { is_within_reach(trains, i, name) }
    }

    if not train.turns_back_short {
      proof pool_is_within_reach(trains, at)
      latest = pool[next]
      next += 1
      names.push(latest)
    } else if latest <= train.name and (next == pool.size or train.name <= pool[next]) {
      latest = train.name
      names.push(latest)
    } else {
      names.push(none)
    }
  }

  prove every name: Size {
    pool.count_of(name) + trains.count(train => train.turns_back_short and train.name == name)
      == trains.count(train => train.name == name)
  } by {
    pool_has_the_others(trains, name)
  }

  names
}

// If every train's lateness was within some limits, it still is under its new name.
pub proof fn exchanging_keeps_the_limits(
  trains: [Train],
  left: [Int],
  due: [Int],
  low: Int,
  high: Int,
  at: Int,
) {
  require left.is_sorted()
    and due.is_sorted()
    and 0 <= at < trains.size
    and left.size == trains.size
  require every i, train in trains {
    train.name < due.size and low <= left[i] - due[train.name] <= high
  }

  claim if exchange_names(trains)[at] is some(name) {
    name < due.size and low <= left[at] - due[name] <= high
  }
}

// A train that left no later than this one was paired with a name that's due no earlier, and the
// other way around.
spec fn is_within_reach(trains: [Train], at: Int, name: Int) -> Bool {
  require 0 <= at < trains.size

  trains[..at + 1].any(other => other.name >= name)
    and trains[at..].any(other => other.name <= name)
}

spec fn pooled(trains: [Train]) -> [Size] {
  trains.filter(train => not train.turns_back_short).map(train => train.name)
}

proof fn pool_is_within_reach(trains: [Train], at: Int) {
  require 0 <= at < trains.size and not trains[at].turns_back_short

  spec k = pooled(trains[..at]).size
  claim k < pooled(trains).size and is_within_reach(trains, at, pooled(trains).sorted()[k])

  prove pooled(trains) == pooled(trains[..at]) + pooled(trains[at..])
  sorting_stays_between(pooled(trains), k)
}

// At most k names are below the one that sorts to position k, so the first k + 1 can't all be. The
// same goes for the other end.
proof fn sorting_stays_between(names: [Size], k: Int) {
  require 0 <= k < names.size

  spec sorted = names.sorted()
  spec middle = sorted[k]
  claim names[..k + 1].any(name => name >= middle)
  claim names[k..].any(name => name <= middle)

  count_join(sorted[..k], sorted[k..], name => name < middle)
  count_join(names[..k + 1], names[k + 1..], name => name < middle)
  prove names[..k + 1].count(name => name < middle) <= k
  prove sorted[..k + 1].count(name => name > middle) == 0
  prove names[k..].count(name => name > middle) < names.size - k
}

proof fn pool_has_the_others(trains: [Train], name: Size) {
  claim pooled(trains).count_of(name)
      + trains.count(train => train.turns_back_short and train.name == name)
    == trains.count(train => train.name == name)
}
