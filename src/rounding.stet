// Rounds the ranking to whole minutes, so that figures which added up in seconds still do.
import ./network { Flow, balance, nearest }
import ./ranking { Ranked, Ranking, Row, add_up, label }
import ./roots { Root }

spec fn have_same_rows(rounded: [Row], exact: [Row]) -> Bool {
  rounded.size == exact.size and every at, row in exact {
    rounded[at].label == row.label and rounded[at].causes == row.causes
  }
}

spec fn is_same_cause(rounded: Ranked, exact: Ranked) -> Bool {
  rounded.root == exact.root
    and rounded.portions.size == exact.portions.size
    and every at, portion in exact.portions { rounded.portions[at].arrival == portion.arrival }
}

// Rounds every figure that's printed to whole minutes, which are still given in seconds. If each
// went to the nearest by itself, shares might not add up, nor the four parts agree.
pub fn in_minutes(exact: Ranking, all: [Root]) -> Ranking {
  claim is_consistent(result)

  // The same arrivals, rows, causes and shares are listed, in the same order.
  claim result.arrivals == exact.arrivals
  claim have_same_rows(result.by_train, exact.by_train)
    and have_same_rows(result.by_place, exact.by_place)
  claim result.causes.size == exact.causes.size
    and every at, cause in exact.causes { is_same_cause(result.causes[at], cause) }

  var rounded = copy exact
  minutes = balance(flows_of(exact), 2 + exact.arrivals.size + exact.causes.size)
  var figures = Deque.of(minutes.map(each => 60 * each))
  rounded.total = next_figure(edit figures)
  for edit seconds in rounded.lateness { seconds = next_figure(edit figures) }
  for edit cause in rounded.causes {
    cause.total = next_figure(edit figures)
    for edit portion in cause.portions { portion.seconds = next_figure(edit figures) }
  }

  by_train = add_up(rounded.causes, id => label(all[id].owner))
  by_place = add_up(rounded.causes, id => all[id].place)
  rounded.by_train = round_rows(exact.by_train, by_train)
  rounded.by_place = round_rows(exact.by_place, by_place)
  if not is_consistent(rounded) { panic("there's always a rounding that adds up") }
  rounded
}

fn next_figure(edit figures: Deque<Int>) -> Int {
  figures.pop_front() else panic("each figure has a flow")
}

// The total flows out to the arrivals, on through their shares to the causes, and back.
fn flows_of(exact: Ranking) -> List<Flow> {
  (start, end, first_arrival, first_cause) = (0, 1, 2, 2 + exact.arrivals.size)
  var flows: List<Flow> = [Flow { from: end, to: start, seconds: exact.total }]
  for at, seconds in exact.lateness {
    flows.push(Flow { from: start, to: first_arrival + at, seconds })
  }

  for at, cause in exact.causes {
    node = first_cause + at
    flows.push(Flow { from: node, to: end, seconds: cause.total })
    for portion in cause.portions {
      flows.push(Flow { from: first_arrival + portion.arrival, to: node, seconds: portion.seconds })
    }
  }

  flows
}

// Rounds a table to the same total as `of_causes`, which has its rows as sums of rounded causes.
fn round_rows(rows: [Row], of_causes: [Row]) -> List<Row> {
  claim have_same_rows(result, rows)
  claim every row in result { row.knock_on <= row.total }

  sums = Map.of(of_causes, row => (row.label, row.total))
  var rounded = rows.map(row => Row { ..row, total: row.total - row.total % 60 })
  missing = (of_causes.sum(row => row.total) - rounded.sum(row => row.total)) / 60

  // Those that are nearer to the next minute go up first, so none goes the other way needlessly.
  order = List.filled_by(rows.size, i => i).filter(i => rows[i].total % 60 > 0).sorted_by(i => {
    rest = rows[i].total % 60
    (rest < 30, sums[rows[i].label] < rows[i].total, -rest)
  })

  for i in order[..missing] { rounded[i].total += 60 }

  // Knock-on is a part of the total, so it follows one that had to go down.
  rounded.map(row => Row { ..row, knock_on: min(60 * nearest(row.knock_on), row.total) })
}

fn is_consistent(ranking: Ranking) -> Bool {
  var listed = List.filled(ranking.arrivals.size, 0)
  for cause in ranking.causes {
    for portion in cause.portions { listed[portion.arrival] += portion.seconds }
  }

  listed == ranking.lateness
    and ranking.causes.all(cause => cause.total == cause.portions.sum(portion => portion.seconds))
    and ranking.causes.sum(cause => cause.total) == ranking.total
    and ranking.by_train.sum(row => row.total) == ranking.total
    and ranking.by_place.sum(row => row.total) == ranking.total
}
