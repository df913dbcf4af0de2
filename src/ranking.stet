// Adds up the late arrivals' shares by cause, by train and by place, and words that for --causes.
import unicode
import ./clock
import ./handover
import ./holds
import ./journeys { Traffic }
import ./layout { Layout }
import ./records { Log }
import ./report { Report, part }
import ./roots { Owner, Root }
import ./shares { RootId, Shares }
import ./traces

// A late arrival, and its shares as it arrived.
data Arrival { journey: Size, shares: read Shares }

// A cause's share in a late arrival, which is given by its position.
data Portion { arrival: Size, seconds: Int }

data Ranked { root: RootId, total: Int = 0, knock_on: Int = 0, portions: List<Portion> = [] }

data Row { label: Text, causes: Int = 0, total: Int = 0, knock_on: Int = 0 }

pub fn text(line: Layout, traffic: Traffic, log: Log, late: Int) -> Text {
  proved require holds.are_from(traffic.journeys, log.occupations)

  findings = Report(line, traffic, log)
  found = roots.find(findings)
  followed = handover.follow(findings.movements, findings.ledgers, found, late)
  arrivals = traces.arrived_late(traffic.journeys, findings.ledgers, late)
    .map(journey => Arrival { journey, shares: followed.journeys[journey].shares })
  causes = rank(arrivals, found.all)
  reached =
    arrivals.map(each => findings.reached(each.journey, followed.journeys[each.journey].entries))
  parts = [
    summary(arrivals, traffic),
    part("BY TRAIN", table_of("train", add_up(causes, id => label(found.all[id].owner)))),
    part("BY PLACE", table_of("place", add_up(causes, id => found.all[id].place))),
    part("CAUSES", causes.map(each => paragraph(each, found.all[each.root], reached)).join("\n")),
  ]
  parts.join("\n")
}

// Lists the causes that have a share in these arrivals, largest total first.
fn rank(arrivals: [Arrival], all: [Root]) -> List<Ranked> {
  var causes = Map<RootId, Ranked>()
  for at, arrival in arrivals {
    for root, seconds in arrival.shares.sizes {
      edit cause = causes.get_or_insert(root, Ranked { root })
      cause.portions.push(Portion { arrival: at, seconds })
      cause.total += seconds
      if not all[root].delayed.has(arrival.journey) { cause.knock_on += seconds }
    }
  }

  var ranked = causes.values()
  ranked.sort_by(cause => (-cause.total, cause.root))
  ranked
}

// Makes a row for each label, largest total first.
fn add_up(causes: [Ranked], label_of: fn(RootId) -> Text) -> List<Row> {
  var rows = Map<Text, Row>()
  for cause in causes {
    name = label_of(cause.root)
    edit row = rows.get_or_insert(name, Row { label: name })
    row.causes += 1
    row.total += cause.total
    row.knock_on += cause.knock_on
  }

  rows.values().sorted_by(row => (-row.total, row.label[..]))
}

fn label(owner: Owner) -> Text {
  match owner {
    :train(name) => name
    :unexplained => "(unexplained)"
    :unlisted => "(unlisted)"
    :other_waits => "(other waits)"
  }
}

fn summary(late: [Arrival], traffic: Traffic) -> Text {
  arrived = traffic.journeys.count(each => each.has_arrived())
  unfinished = traffic.journeys.count(each => each.service is not none) - arrived
  total = late.sum(each => each.shares.total)
  "{late.size} of {arrived} arrivals late, by {clock.length(total)} in all. "
    + "Not counted: {unfinished} unfinished, {traffic.unseen.size} not seen.\n"
}

fn table_of(heading: Str, rows: [Row]) -> Text {
  if rows.is_empty() { return "" }
  var cells: List<List<Text>> = [[heading, "causes", "total", "knock-on"]]
  for row in rows {
    cells.push([row.label, "{row.causes}", clock.length(row.total), clock.length(row.knock_on)])
  }

  unicode.format_table(cells, [:left, :right, :right, :right])
}

// `reached` has a line for each late arrival.
fn paragraph(cause: Ranked, root: Root, reached: [Text]) -> Text {
  var lines =
    "{clock.length(cause.total)} from {root.wording}, at {clock.date_and_time(root.time)}\n"
  lengths = cause.portions.map(portion => clock.length(portion.seconds))
  width = lengths.map(length => length.size).max() else panic("a ranked cause has a share")
  for i, portion in cause.portions {
    lines.add("  {lengths[i].pad_start(width)}  {reached[portion.arrival]}")
  }

  lines
}
