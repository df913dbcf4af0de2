// Rounds the ranking to whole minutes, so that figures which added up in seconds still do.
import ./network { Flow }
import ./ranking { Ranked, Ranking, Row }

spec fn have_same_rows(rounded: [Row], exact: [Row]) -> Bool {
  rounded.size == exact.size and every at, row in exact {
    rounded[at].label == row.label and rounded[at].causes == row.causes
  }
}

spec fn is_same_cause(rounded: Ranked, exact: Ranked) -> Bool {
  rounded.root == exact.root
    and rounded.portions.size == exact.portions.size
    and every at, portion in exact.portions { rounded.portions[at].arrival == portion.arrival }
}

// Rounds every figure that's printed to whole minutes, which are still given in seconds. If each
// went to the nearest by itself, shares might not add up, nor the four parts agree.
pub fn in_minutes(exact: Ranking) -> Ranking {
  claim is_consistent(result)

  // The same arrivals, rows, causes and shares are listed, in the same order.
  claim result.arrivals == exact.arrivals
  claim have_same_rows(result.by_train, exact.by_train)
    and have_same_rows(result.by_place, exact.by_place)
  claim result.causes.size == exact.causes.size
    and every at, cause in exact.causes { is_same_cause(result.causes[at], cause) }

  all = figures_in(exact)
  minutes = network.balance(all.map(figure => flow_of(figure, exact)))
  var rounded = copy exact
  for i, figure in all { set(edit rounded, figure, 60 * minutes[i]) }

  rounded.by_train = round_rows(exact.by_train, rounded.causes)
  rounded.by_place = round_rows(exact.by_place, rounded.causes)
  if not is_consistent(rounded) { panic("there's always a rounding that adds up") }
  rounded
}

// A length of time on the first line or under CAUSES. The tables are rounded to agree with these.
type Figure =
  | total
  | lateness(arrival: Size)
  | cause(cause: Size)
  | portion(cause: Size, portion: Size)

// The total comes first, so it always goes to the nearest minute. The order also settles ties.
fn figures_in(ranking: Ranking) -> List<Figure> {
  var all: List<Figure> = [:total]
  for arrival in 0..ranking.arrivals.size { all.push(:lateness(arrival)) }
  for at, cause in ranking.causes {
    all.push(:cause(at))
    for portion in 0..cause.portions.size { all.push(:portion(at, portion)) }
  }

  all
}

// The total flows out to the arrivals, on through their shares to the causes, and back.
fn flow_of(figure: Figure, ranking: Ranking) -> Flow {
  (start, end, first_arrival, first_cause) = (0, 1, 2, 2 + ranking.arrivals.size)
  match figure {
    :total => Flow { from: end, to: start, seconds: ranking.total }
    :lateness(at) => Flow { from: start, to: first_arrival + at, seconds: ranking.lateness[at] }
    :cause(at) => Flow { from: first_cause + at, to: end, seconds: ranking.causes[at].total }
    :portion(cause, at) => {
      portion = ranking.causes[cause].portions[at]
      Flow {
        from: first_arrival + portion.arrival,
        to: first_cause + cause,
        seconds: portion.seconds,
      }
    }
  }
}

fn set(edit ranking: Ranking, figure: Figure, seconds: Int) {
  match figure {
    :total => ranking.total = seconds
    :lateness(at) => ranking.lateness[at] = seconds
    :cause(at) => ranking.causes[at].total = seconds
    :portion(cause, at) => ranking.causes[cause].portions[at].seconds = seconds
  }
}

// Rounds a table to the same total as its causes, which are already rounded.
fn round_rows(rows: [Row], causes: [Ranked]) -> List<Row> {
  claim have_same_rows(result, rows)
  claim every row in result { row.knock_on <= row.total }

  sums = rows.map(row => row.causes.sum(at => causes[at].total))
  var rounded = rows.map(row => Row { ..row, total: row.total - row.total % 60 })
  missing = (sums.sum() - rounded.sum(row => row.total)) / 60

  // Those that are nearer to the next minute go up first, so none goes the other way needlessly.
  order = List.filled_by(rows.size, i => i).filter(i => rows[i].total % 60 > 0).sorted_by(i => {
    rest = rows[i].total % 60
    (rest < 30, sums[i] < rows[i].total, -rest)
  })

  for i in order[..missing] { rounded[i].total += 60 }

  // Knock-on is a part of the total, so it follows one that had to go down.
  rounded.map(row => Row { ..row, knock_on: min(60 * network.nearest(row.knock_on), row.total) })
}

fn is_consistent(ranking: Ranking) -> Bool {
  var listed = List.filled(ranking.arrivals.size, 0)
  for cause in ranking.causes {
    for portion in cause.portions { listed[portion.arrival] += portion.seconds }
  }

  listed == ranking.lateness
    and ranking.causes.all(cause => cause.total == cause.portions.sum(portion => portion.seconds))
    and ranking.causes.sum(cause => cause.total) == ranking.total
    and ranking.by_train.sum(row => row.total) == ranking.total
    and ranking.by_place.sum(row => row.total) == ranking.total
}
