// Words the ranking of causes, which --causes prints in place of the main report.
import unicode
import ./clock
import ./findings { Findings }
import ./holds
import ./journeys { Traffic }
import ./ranking { Ranked, Ranking, Row }
import ./roots { Root }
import ./rounding
import ./wording { part }

pub type Unit = seconds | minutes

fn Unit.length(self, seconds: Int) -> Text {
  require self is :seconds or seconds % 60 == 0

  match self {
    :seconds => clock.length(seconds)
    :minutes => "{seconds / 60}m"
  }
}

pub fn text(findings: Findings, late: Int, unit: Unit) -> Text {
  traffic = findings.traffic
  found = roots.find(findings)
  var ranking = Ranking(findings, found, late)
  if unit is :minutes { ranking = rounding.in_minutes(ranking) }
  reached = List.filled_by(ranking.arrivals.size, at => {
    end = holds.end_of(ranking.arrivals[at], traffic.journeys)
    how_late = "{unit.length(ranking.lateness[at])} late"
    wording.reached(end, how_late, findings)
  })

  paragraphs = ranking.causes.map(each => paragraph(each, found.all[each.root], reached, unit))
  parts = [
    summary(ranking, traffic, unit),
    part("BY TRAIN", table_of("train", ranking.by_train, unit)),
    part("BY PLACE", table_of("place", ranking.by_place, unit)),
    part("CAUSES", paragraphs.join("\n")),
  ]
  parts.join("\n")
}

fn summary(ranking: Ranking, traffic: Traffic, unit: Unit) -> Text {
  arrived = traffic.journeys.count(each => each.has_arrived())
  unfinished = traffic.journeys.count(each => each.service is not none) - arrived
  "{ranking.arrivals.size} of {arrived} arrivals late, by {unit.length(ranking.total)} in all. "
    + "Not counted: {unfinished} unfinished, {traffic.unseen.size} not seen.\n"
}

fn table_of(heading: Str, rows: [Row], unit: Unit) -> Text {
  if rows.is_empty() { return "" }
  var cells: List<List<Text>> = [[heading, "causes", "total", "knock-on"]]
  for row in rows {
    cells.push([row.label, "{row.causes.size}", unit.length(row.total), unit.length(row.knock_on)])
  }

  unicode.format_table(cells, [:left, :right, :right, :right])
}

// `reached` has a line for each late arrival.
fn paragraph(cause: Ranked, root: Root, reached: [Text], unit: Unit) -> Text {
  var lines =
    "{unit.length(cause.total)} from {root.wording}, at {clock.date_and_time(root.time)}\n"
  lengths = cause.portions.map(portion => unit.length(portion.seconds))
  width = lengths.map(length => length.size).max() else panic("a ranked cause has a share")
  for i, portion in cause.portions {
    lines.add("  {lengths[i].pad_start(width)}  {reached[portion.arrival]}")
  }

  lines
}
