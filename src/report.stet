// Words the main report: the journeys, the meetings, the traces and what fits in none of them.
import unicode
import ./clock
import ./findings { Findings }
import ./journeys { Journey }
import ./layout { Layout }
import ./ledger { Entry, Ledger }
import ./meetings { Meeting }
import ./records { Occupation, Record }
import ./timetable { Service }
import ./traces { Link, Trace }
import ./wording { part, reason }

pub fn text(take findings: Findings, late: Int) -> Text {
  line = findings.line
  unseen = findings.traffic.unseen.map(each => unseen_row(each, line))
  unexplained = findings.traffic.unexplained.map(each => unexplained_row(each, line))
  missing = findings.log.repeats.map(each => repeat_row(each, line))
  parts = [
    journeys_part(findings),
    meetings_part(findings),
    late_arrivals_part(findings, late),
    part("DEPARTURES NOT SEEN", table_of(unseen)),
    part("UNEXPLAINED OCCUPANCY", table_of(unexplained)),
    part("MISSING RECORDS", table_of(missing)),
  ]

  _ = take findings  // This frees them before the join, which is when memory is at its peak.
  parts.join("\n")
}

fn journeys_part(findings: Findings) -> Text {
  tables = List.filled_by(findings.traffic.journeys.size, i => journey_table(i, findings))
  part("JOURNEYS", tables.join("\n"))
}

fn meetings_part(findings: Findings) -> Text {
  met = meetings.find(findings.movements, findings.line)
  part("MEETINGS", table_of(met.map(each => meeting_row(each, findings))))
}

fn late_arrivals_part(findings: Findings, late: Int) -> Text {
  found = traces.late_arrivals(findings.traffic.journeys, findings.ledgers, late)
  texts = found.map(each => trace_text(each, findings))
  part("LATE ARRIVALS", texts.join("\n"))
}

fn table_of(rows: [List<Text>]) -> Text { unicode.format_table(rows, []) }

fn indented(lines: Str) -> Text { lines.lines().map(each => "  {each}\n").join("") }

fn journey_table(index: Size, findings: Findings) -> Text {
  line = findings.line
  journey = findings.traffic.journeys[index]
  destination = journey.service?.destination else journey.last_stay().section.block
  route = "{line.place_name(journey.origin())} to {line.place_name(destination)}"
  var rows: List<List<Text>> = [["section", "place", "in", "out"]]
  if findings.ledgers[index] is not none { rows[0].append(["late", "change"]) }
  for k, stay in journey.stays {
    var row: List<Text> = [
      line.name(stay.section),
      describe_place(stay, line),
      if k == 0 { "" } else { clock.time_of_day(stay.start) },
      journey.stays.get(k + 1).map(next => clock.time_of_day(next.start)) else "",
    ]
    if findings.ledgers[index] is some(account) and account.entries.get(k) is some(entry) {
      row.append([signed(entry.lateness), changes(entry, findings, is_origin: k == 0)])
    }

    rows.push(row)
  }

  heading = "{findings.names[index]}, {route}, {clock.date(journey.departure())}\n"
  closing = findings.ledgers[index].map(account => ending(journey, account, line)) else ""
  heading + indented(unicode.format_table(rows, [:left, :left, :left, :left, :right]) + closing)
}

fn signed(seconds: Int) -> Text {
  if seconds == 0 {
    "0s"
  } else {
    "{if seconds > 0 { "+" } else { "-" }}{clock.length(seconds.abs())}"
  }
}

fn lateness(seconds: Int) -> Text {
  if seconds == 0 { return "on time" }
  "{clock.length(seconds.abs())} {if seconds > 0 { "late" } else { "early" }}"
}

fn changes(entry: Entry, findings: Findings, is_origin: Bool) -> Text {
  var parts = List<Text>()
  for_each_wait(entry, findings, (seconds, why) => parts.push("{signed(seconds)} {why}"))
  if entry.own != 0 {
    at = if entry.own < 0 { 0 } else { parts.size }
    parts.insert(at, "{signed(entry.own)} {own_reason(entry.own, is_origin)}")
  }

  parts.join(", ")
}

// Gives the seconds that a train stood in a stay for its booked time or for others, and why.
fn for_each_wait(entry: Entry, findings: Findings, handle: fn(Int, Str)) {
  if entry.early_running > 0 { handle(entry.early_running, "using up early running") }
  for delay in entry.delays { handle(delay.seconds, reason(delay.cause, findings)) }
}

table own_reason(seconds: Int, is_origin: Bool) -> Str {
  1.. | true  => "leaving late"
  _   | true  => "leaving early"
  1.. | false => "lost"
  _   | false => "gained"
}

fn describe_place(stay: Occupation, line: Layout) -> Text {
  place = line.blocks[stay.section.block].place else ""
  if stay.section.track is :side { "{place} (side)".trim() } else { place }
}

fn ending(journey: Journey, account: Ledger, line: Layout) -> Text {
  totals = account.totals()
  last = line.name(journey.last_stay().section)
  sums = "Left {lateness(account.entries[0].lateness)}, lost {clock.length(totals.lost)}"
    + ", gained {clock.length(totals.gained)}"
  final = lateness(account.final_lateness())
  if journey.has_arrived() { return "{sums}, arrived {final}.\n" }
  if journey.last_stay().end is :still_occupied {
    return "{sums}, entered {last} {final}. Still there when the records end.\n"
  }

  "{sums}, entered {last} {final}. Not followed any farther.\n"
}

fn meeting_row(meeting: Meeting, findings: Findings) -> List<Text> {
  line = findings.line
  stay = findings.movements.stay(meeting.first)
  first = findings.names[meeting.first.journey]
  second = findings.names[meeting.second.journey]
  track = "on the {stay.section.track.name} track {line.name(stay.section)}"
  (passed, to_pass) = match meeting.kind {
    :crossing => ("crossed", "cross")
    :overtaking => ("was overtaken by", "overtake")
  }

  words = match meeting.waited {
    none => "{first} {track} {passed} {second}, and is still there when the records end"
    some(0) => "{first} {track} {passed} {second} without waiting for it"
    some(wait) => "{first} waited {clock.length(wait)} {track} for {second} to {to_pass}"
  }

  [
    clock.date_and_time(findings.movements.stay(meeting.second).start),
    line.place_name(stay.section.block),
    words,
  ]
}

fn trace_text(chain: Trace, findings: Findings) -> Text {
  link_text(chain.links[0], findings)
    + indented(chain.links[1..].map(link => link_text(link, findings)).join(""))
}

// Says how late a train was by some point, with the gains and losses that add up to that.
fn link_text(link: Link, findings: Findings) -> Text {
  reached = link.reached
  account = findings.ledgers[reached.journey] else panic("a trace has only named trains")
  heading = wording.reached(reached, lateness(account.lateness_at(reached.stay)), findings)
  if not link.is_late { return heading }

  journey = findings.traffic.journeys[reached.journey]
  entries = account.entries[..reached.stay]
  var rows = List<List<Text>>()
  for k, entry in entries {
    place = findings.line.place_name(journey.stays[k].section.block)
    for_each_wait(entry, findings, (seconds, why) => {
      rows.push([signed(seconds), "at {place}, {why}"])
    })

    if k == 0 and entry.own != 0 {
      rows.push([signed(entry.own), "at {place}, {own_reason(entry.own, is_origin: true)}"])
    }
  }

  running = entries[1..].sum(entry => entry.own)
  if running != 0 {
    rows.push([signed(running), "{own_reason(running, is_origin: false)} on the way, on balance"])
  }

  if link.continued_in is some(other) {
    arrived = clock.date_and_time(findings.traffic.journeys[other].last_stay().start)
    rows.push(["", "traced farther above, under {findings.names[other]} at {arrived}"])
  }

  heading + indented(unicode.format_table(rows, [:right]))
}

fn unseen_row(service: Service, line: Layout) -> List<Text> {
  route = "{line.place_name(service.origin)} to {line.place_name(service.destination)}"
  [clock.date_and_time(service.departure()), service.name, route]
}

fn unexplained_row(stay: Occupation, line: Layout) -> List<Text> {
  since = if stay.is_initial { "from before the records " } else { "" }
  until = match stay.end {
    :cleared(time) => "until {clock.date_and_time(time)}"
    :unrecorded => "until a clear that's missing"
    :still_occupied => "until the records end"
  }

  [clock.date_and_time(stay.start), line.name(stay.section), "occupied {since}{until}"]
}

fn repeat_row(record: Record, line: Layout) -> List<Text> {
  missing = match record.state {
    :occupied => "clear"
    :clear => "occupied"
  }

  [
    clock.date_and_time(record.time),
    line.name(record.section),
    "{record.state.name} again on line {record.line}, with no \"{missing}\" between",
  ]
}
