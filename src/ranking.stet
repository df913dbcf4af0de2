// Adds up the late arrivals' shares by cause, by train and by place, and words that for --causes.
import unicode
import ./clock
import ./findings { Findings }
import ./handover
import ./journeys { Traffic }
import ./ledger { Ledger }
import ./roots { Owner, Root, Roots }
import ./rounding { Flow }
import ./shares { RootId, Shares }
import ./traces
import ./wording { part }

// A late arrival, and its shares as it arrived.
data Arrival { journey: Size, shares: read Shares }

// A cause's share in a late arrival, which is given by its position.
data Portion { arrival: Size, seconds: Int }

data Ranked { root: RootId, total: Int = 0, knock_on: Int = 0, portions: List<Portion> = [] }

data Row { label: Text, causes: Int = 0, total: Int = 0, knock_on: Int = 0 }

data Ranking {
  arrivals: List<Size>,  // the late ones' journeys
  lateness: List<Int>,   // for each of those
  total: Int,
  by_train: List<Row>,
  by_place: List<Row>,
  causes: List<Ranked>,
}

pub type Unit = seconds | minutes

fn Unit.length(self, seconds: Int) -> Text {
  require self is :seconds or seconds % 60 == 0

  match self {
    :seconds => clock.length(seconds)
    :minutes => "{seconds / 60}m"
  }
}

pub fn text(findings: Findings, late: Int, unit: Unit) -> Text {
  traffic = findings.traffic
  found = roots.find(findings)
  var ranking = Ranking(findings, found, late)
  if unit is :minutes { ranking = ranking.rounded(found.all) }
  reached = List.filled_by(ranking.arrivals.size, at => {
    journey = ranking.arrivals[at]
    how_late = "{unit.length(ranking.lateness[at])} late"
    wording.reached(journey, traffic.journeys[journey].stays.size - 1, how_late, findings)
  })

  paragraphs = ranking.causes.map(each => paragraph(each, found.all[each.root], reached, unit))
  parts = [
    summary(ranking, traffic, unit),
    part("BY TRAIN", table_of("train", ranking.by_train, unit)),
    part("BY PLACE", table_of("place", ranking.by_place, unit)),
    part("CAUSES", paragraphs.join("\n")),
  ]
  parts.join("\n")
}

spec fn lateness_of(journey: Size, ledgers: [Ledger?]) -> Int {
  if ledgers.get(journey) is some(some(account)) {
    max(account.entries[account.entries.size - 1].lateness, 0)
  } else {
    0
  }
}

// How much of one late arrival is listed under this cause.
spec fn share_in(cause: Ranked, arrival: Int) -> Int {
  cause.portions.sum(portion => if portion.arrival == arrival { portion.seconds } else { 0 })
}

spec fn adds_up(cause: Ranked) -> Bool {
  cause.total == cause.portions.sum(portion => portion.seconds)
    and 0 <= cause.knock_on <= cause.total
}

fn Ranking.new(findings: Findings, found: Roots, late: Int) -> Ranking {
  // Every second of each late arrival is listed under one cause.
  claim every at, journey in result.arrivals {
    result.causes.sum(cause => share_in(cause, at)) == lateness_of(journey, findings.ledgers)
  }

  claim result.lateness.size == result.arrivals.size and every at, journey in result.arrivals {
    result.lateness[at] == lateness_of(journey, findings.ledgers)
  }

  // All four parts give the same total.
  claim result.total == result.arrivals.sum(journey => lateness_of(journey, findings.ledgers))
  claim result.by_train.sum(row => row.total) == result.total
  claim result.by_place.sum(row => row.total) == result.total
  claim result.causes.sum(cause => cause.total) == result.total
  claim every cause in result.causes { adds_up(cause) }

  followed = handover.follow(findings.movements, findings.ledgers, found, late)
  late_journeys = traces.arrived_late(findings.movements.journeys, findings.ledgers, late)
  arrivals =
    late_journeys.map(journey => Arrival { journey, shares: followed.journeys[journey].shares })
  causes = rank(arrivals, found.all)
  Ranking {
    arrivals: late_journeys,
    lateness: arrivals.map(each => each.shares.total),
    total: arrivals.sum(each => each.shares.total),
    by_train: add_up(causes, id => label(found.all[id].owner)),
    by_place: add_up(causes, id => found.all[id].place),
    causes,
  }
}

// Lists the causes that have a share in these arrivals, largest total first.
fn rank(arrivals: [Arrival], all: [Root]) -> List<Ranked> {
  claim result.sum(cause => cause.total) == arrivals.sum(each => each.shares.total)
  claim every at, arrival in arrivals {
    result.sum(cause => share_in(cause, at)) == arrival.shares.total
  }

  claim every cause in result { adds_up(cause) }

  var causes = Map<RootId, Ranked>()
  for at, arrival in arrivals {
    invariant every k, each in arrivals {
      causes.values().sum(cause => share_in(cause, k)) == if k < at { each.shares.total } else { 0 }
    }

    count_in(edit causes, at, arrival, all)
  }

  var ranked = causes.values()
  ranked.sort_by(cause => (-cause.total, cause.root))
  ranked
}

fn count_in(edit causes: Map<RootId, Ranked>, at: Size, arrival: Arrival, all: [Root]) {
  proved require every _, cause in causes { adds_up(cause) }
  claim every _, cause in causes { adds_up(cause) }
  claim causes.values().sum(cause => cause.total)
    == (old causes).values().sum(cause => cause.total) + arrival.shares.total
  claim every k: Int {
    causes.values().sum(cause => share_in(cause, k))
      == (old causes).values().sum(cause => share_in(cause, k))
        + if k == at { arrival.shares.total } else { 0 }
  }

  for root, seconds in arrival.shares.sizes {
    invariant causes.values().sum(cause => cause.total) + _rest.entry_list().sum(each => each.value)
      == (old causes).values().sum(cause => cause.total) + arrival.shares.total
    invariant every k: Int {
      causes.values().sum(cause => share_in(cause, k))
        == (old causes).values().sum(cause => share_in(cause, k))
          + if k == at {
            arrival.shares.total - _rest.entry_list().sum(each => each.value)
          } else {
            0
          }
    }

    edit cause = causes.get_or_insert(root, Ranked { root })
    cause.portions.push(Portion { arrival: at, seconds })
    cause.total += seconds
    if not all[root].delayed.has(arrival.journey) { cause.knock_on += seconds }
  }
}

// Makes a row for each label, largest total first.
fn add_up(causes: [Ranked], label_of: fn(RootId) -> Text) -> List<Row> {
  claim result.sum(row => row.total) == causes.sum(cause => cause.total)

  var rows = Map<Text, Row>()
  for at, cause in causes {
    invariant rows.values().sum(row => row.total) == causes[..at].sum(each => each.total)

    name = label_of(cause.root)
    edit row = rows.get_or_insert(name, Row { label: name })
    row.causes += 1
    row.total += cause.total
    row.knock_on += cause.knock_on
  }

  rows.values().sorted_by(row => (-row.total, row.label[..]))
}

spec fn have_same_rows(rounded: [Row], exact: [Row]) -> Bool {
  rounded.size == exact.size and every at, row in exact {
    rounded[at].label == row.label and rounded[at].causes == row.causes
  }
}

spec fn is_same_cause(rounded: Ranked, exact: Ranked) -> Bool {
  rounded.root == exact.root
    and rounded.portions.size == exact.portions.size
    and every at, portion in exact.portions { rounded.portions[at].arrival == portion.arrival }
}

// Rounds every figure that's printed to whole minutes, which are still given in seconds. If each
// went to the nearest by itself, shares might not add up, nor the four parts agree.
fn Ranking.rounded(self, all: [Root]) -> Ranking {
  claim result.is_consistent()

  // The same arrivals, rows, causes and shares are listed, in the same order.
  claim result.arrivals == @arrivals
  claim have_same_rows(result.by_train, @by_train) and have_same_rows(result.by_place, @by_place)
  claim result.causes.size == @causes.size
    and every at, cause in @causes { is_same_cause(result.causes[at], cause) }

  var rounded = copy self
  minutes = rounding.balance(@flows(), 2 + @arrivals.size + @causes.size)
  var figures = Deque.of(minutes.map(each => 60 * each))
  rounded.total = next_figure(edit figures)
  for edit seconds in rounded.lateness { seconds = next_figure(edit figures) }
  for edit cause in rounded.causes {
    cause.total = next_figure(edit figures)
    for edit portion in cause.portions { portion.seconds = next_figure(edit figures) }
  }

  by_train = add_up(rounded.causes, id => label(all[id].owner))
  by_place = add_up(rounded.causes, id => all[id].place)
  rounded.by_train = round_rows(@by_train, by_train)
  rounded.by_place = round_rows(@by_place, by_place)
  if not rounded.is_consistent() { panic("there's always a rounding that adds up") }
  rounded
}

fn next_figure(edit figures: Deque<Int>) -> Int {
  figures.pop_front() else panic("each figure has a flow")
}

// The total flows out to the arrivals, on through their shares to the causes, and back.
fn Ranking.flows(self) -> List<Flow> {
  (start, end, first_arrival, first_cause) = (0, 1, 2, 2 + @arrivals.size)
  var flows: List<Flow> = [Flow { from: end, to: start, seconds: @total }]
  for at, seconds in @lateness {
    flows.push(Flow { from: start, to: first_arrival + at, seconds })
  }

  for at, cause in @causes {
    node = first_cause + at
    flows.push(Flow { from: node, to: end, seconds: cause.total })
    for portion in cause.portions {
      flows.push(Flow { from: first_arrival + portion.arrival, to: node, seconds: portion.seconds })
    }
  }

  flows
}

// Rounds a table to the same total as `of_causes`, which has its rows as sums of rounded causes.
fn round_rows(rows: [Row], of_causes: [Row]) -> List<Row> {
  claim have_same_rows(result, rows)
  claim every row in result { row.knock_on <= row.total }

  sums = Map.of(of_causes, row => (row.label, row.total))
  var rounded = rows.map(row => Row { ..row, total: row.total - row.total % 60 })
  missing = (of_causes.sum(row => row.total) - rounded.sum(row => row.total)) / 60

  // Those that are nearer to the next minute go up first, so none goes the other way needlessly.
  order = List.filled_by(rows.size, i => i).filter(i => rows[i].total % 60 > 0).sorted_by(i => {
    rest = rows[i].total % 60
    (rest < 30, sums[rows[i].label] < rows[i].total, -rest)
  })

  for i in order[..missing] { rounded[i].total += 60 }

  // Knock-on is a part of the total, so it follows one that had to go down.
  rounded.map(row => Row { ..row, knock_on: min(60 * rounding.nearest(row.knock_on), row.total) })
}

fn Ranking.is_consistent(self) -> Bool {
  var listed = List.filled(@arrivals.size, 0)
  for cause in @causes {
    for portion in cause.portions { listed[portion.arrival] += portion.seconds }
  }

  listed == @lateness
    and @causes.all(cause => cause.total == cause.portions.sum(portion => portion.seconds))
    and @causes.sum(cause => cause.total) == @total
    and @by_train.sum(row => row.total) == @total
    and @by_place.sum(row => row.total) == @total
}

fn label(owner: Owner) -> Text {
  match owner {
    :train(name) => name
    :unexplained => "(unexplained)"
    :unlisted => "(unlisted)"
    :other_waits => "(other waits)"
  }
}

fn summary(ranking: Ranking, traffic: Traffic, unit: Unit) -> Text {
  arrived = traffic.journeys.count(each => each.has_arrived())
  unfinished = traffic.journeys.count(each => each.service is not none) - arrived
  "{ranking.arrivals.size} of {arrived} arrivals late, by {unit.length(ranking.total)} in all. "
    + "Not counted: {unfinished} unfinished, {traffic.unseen.size} not seen.\n"
}

fn table_of(heading: Str, rows: [Row], unit: Unit) -> Text {
  if rows.is_empty() { return "" }
  var cells: List<List<Text>> = [[heading, "causes", "total", "knock-on"]]
  for row in rows {
    cells.push([row.label, "{row.causes}", unit.length(row.total), unit.length(row.knock_on)])
  }

  unicode.format_table(cells, [:left, :right, :right, :right])
}

// `reached` has a line for each late arrival.
fn paragraph(cause: Ranked, root: Root, reached: [Text], unit: Unit) -> Text {
  var lines =
    "{unit.length(cause.total)} from {root.wording}, at {clock.date_and_time(root.time)}\n"
  lengths = cause.portions.map(portion => unit.length(portion.seconds))
  width = lengths.map(length => length.size).max() else panic("a ranked cause has a share")
  for i, portion in cause.portions {
    lines.add("  {lengths[i].pad_start(width)}  {reached[portion.arrival]}")
  }

  lines
}
