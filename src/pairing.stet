// Pairs the departures that were seen at one place with those that were due there.
//
// The nearest time isn't enough, since a late train is often nearer to the next one's. So trains
// are taken to leave in the timetable's order, and the pairing that fits best as a whole wins.
import ./clock { Seconds, Time }

const max_early = 300
const min_punctual = -60
const max_punctual = 180
const least_worth = 3600

// How much a pair is worth, or none if the train can't be that one. Even the latest is worth an
// hour, so that a day of long delays isn't read as cancellations and extra trains. A punctual one
// counts double, so that a cancellation and an extra are less likely to shift the pairs between
// them.
fn fit(lateness: Int, max_delay: Seconds) -> Int? {
  if not -max_early <= lateness <= max_delay { return none }
  worth = least_worth + max_delay - lateness.abs()
  if min_punctual <= lateness <= max_punctual { 2 * worth } else { worth }
}

// The positions of the due times that a train is punctual for. Those have to be in order.
pub fn punctual_for(seen: Time, due: [Time]) -> List<Size> {
  first = due.partition_point(each => seen - each > max_punctual)
  end = due.partition_point(each => seen - each >= min_punctual)
  List.filled_by(end - first, i => first + i)
}

// A run's position among the times that were seen, and a service's among those that were due.
pub data Pair { run: Size, service: Size }

// The train left no more than five minutes early, or `max_delay` late.
pub spec fn is_in_time(pair: Pair, seen: [Time], due: [Time], max_delay: Seconds) -> Bool {
  pair.run < seen.size
    and pair.service < due.size
    and -300 <= seen[pair.run] - due[pair.service] <= max_delay
}

// The last pair of a pairing, with the worth of all of it.
data Link { pair: Pair, total: Int, earlier: Size? }

// Both lists have to be in order of time, and so are the pairs.
pub fn pair_up(seen: [Time], due: [Time], max_delay: Seconds) -> List<Pair> {
  require seen.is_sorted() and due.is_sorted()
  claim every pair in result { is_in_time(pair, seen, due, max_delay) }

  // best[n] ends the best pairing so far that uses only the first n due times.
  var links = List<Link>(), best: List<Size?> = [none]
  for i, time in seen {
    invariant every link in links { is_in_time(link.pair, seen, due, max_delay) }

    first = due.partition_point(each => each < time - max_delay)
    end = due.partition_point(each => each <= time + max_early)
    best.grow_to(end + 1, best[best.size - 1])
    for j in reverse first..end {
      worth = fit(time - due[j], max_delay) else panic("it's within the limits")
      total = total_of(links, best[j]) + worth
      if total > total_of(links, best[j + 1]) {
        links.push(Link { pair: Pair { run: i, service: j }, total, earlier: best[j] })
        best[j + 1] = links.size - 1
      }
    }

    for j in first..end {
      if total_of(links, best[j]) >= total_of(links, best[j + 1]) { best[j + 1] = best[j] }
    }
  }

  var pairs = List<Pair>(), at = best[best.size - 1]
  while at is some(index) {
    pairs.push(links[index].pair)
    at = links[index].earlier
  }

  pairs.reversed()
}

fn total_of(links: [Link], last: Size?) -> Int { last.map(index => links[index].total) else 0 }
