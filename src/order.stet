// Puts the names for one origin and destination in the timetable's order. A name here is the
// departure's position in that order.

pub data Train {
  name: Size,  // the one that it was paired with
  turns_back_short: Bool,
}

// Takes the trains in the order that they left, and returns the name that each ends up with. One
// that turns back short takes no part in the exchange, and keeps its name only if that fits.
pub fn exchange_names(trains: [Train]) -> List<Size?> {
  pool = trains.filter(train => not train.turns_back_short).map(train => train.name).sorted()
  var names = List<Size?>(), next = 0, latest = 0
  for train in trains {
    if not train.turns_back_short {
      latest = pool[next]
      next += 1
      names.push(latest)
    } else if latest <= train.name and (next == pool.size or train.name <= pool[next]) {
      latest = train.name
      names.push(latest)
    } else {
      names.push(none)
    }
  }

  names
}
