// Words the findings for the analyst.
import unicode
import ./clock
import ./holds { Cause, Movements }
import ./journeys { Journey, Traffic }
import ./layout { Layout }
import ./ledger { Entry, Ledger }
import ./meetings { Meeting }
import ./records { Log, Occupation, Record }
import ./timetable { Service }
import ./traces { Link, Trace }

pub type Report {
  line: read Layout,
  pub readonly movements: Movements,
  pub readonly names: List<Text>,       // for each journey
  pub readonly ledgers: List<Ledger?>,  // the same
}

pub fn Report.new(line: Layout, traffic: Traffic, log: Log) -> Report {
  proved require holds.are_from(traffic.journeys, log.occupations)

  movements = Movements(log.occupations, traffic.journeys)
  ledgers = List.filled_by(traffic.journeys.size, i => ledger.of_journey(movements, line, i))
  Report { line, movements, names: names(traffic.journeys), ledgers }
}

pub fn text(line: Layout, traffic: Traffic, log: Log, late: Int) -> Text {
  proved require holds.are_from(traffic.journeys, log.occupations)

  report = Report(line, traffic, log)
  met = meetings.find(report.movements, line)
  late_arrivals = traces.late_arrivals(traffic.journeys, report.ledgers, late)
  parts = [
    part("JOURNEYS", List.filled_by(traffic.journeys.size, i => report.journey(i)).join("\n")),
    part("MEETINGS", table_of(met.map(each => report.meeting(each)))),
    part("LATE ARRIVALS", late_arrivals.map(each => report.late_arrival(each)).join("\n")),
    part("DEPARTURES NOT SEEN", table_of(traffic.unseen.map(each => report.unseen(each)))),
    part(
      "UNEXPLAINED OCCUPANCY",
      table_of(traffic.unexplained.map(each => report.unexplained(each))),
    ),
    part("MISSING RECORDS", table_of(log.repeats.map(each => report.repeat(each)))),
  ]
  parts.join("\n")
}

fn names(all: [Journey]) -> List<Text> {
  claim result.size == all.size
  claim every i, journey in all {
    if journey.service is some(service) { result[i] == service.name }
  }

  var unlisted = 0
  all.map(journey => {
    if journey.service is some(service) { return service.name }
    unlisted += 1
    "unlisted #{unlisted}"
  })
}

pub fn part(title: Str, body: Str) -> Text {
  "{title}\n{if body.is_empty() { "none\n" } else { body }}"
}

fn table_of(rows: [List<Text>]) -> Text { unicode.format_table(rows, []) }

fn indented(lines: Str) -> Text { lines.lines().map(each => "  {each}\n").join("") }

// The block's place, or else its main section.
pub fn Report.place(self, block: Size) -> Str {
  @line.blocks[block].place else @line.blocks[block].main
}

pub fn Report.section(self, stay: Occupation) -> Text { @line.name(stay.section) }

fn Report.journey(self, index: Size) -> Text {
  journey = @movements.journeys[index]
  destination = journey.service?.destination else journey.last_stay().section.block
  route = "{@place(journey.origin())} to {@place(destination)}"
  var rows: List<List<Text>> = [["section", "place", "in", "out"]]
  if @ledgers[index] is not none { rows[0].append(["late", "change"]) }
  for k, stay in journey.stays {
    var row: List<Text> = [
      @section(stay),
      @describe_place(stay),
      if k == 0 { "" } else { clock.time_of_day(stay.start) },
      journey.stays.get(k + 1).map(next => clock.time_of_day(next.start)) else "",
    ]
    if @ledgers[index] is some(account) and account.entries.get(k) is some(entry) {
      row.append([signed(entry.lateness), @changes(entry, is_origin: k == 0)])
    }

    rows.push(row)
  }

  heading = "{@names[index]}, {route}, {clock.date(journey.departure())}\n"
  ending = @ledgers[index].map(account => @ending(journey, account)) else ""
  heading + indented(unicode.format_table(rows, [:left, :left, :left, :left, :right]) + ending)
}

fn signed(seconds: Int) -> Text {
  if seconds == 0 {
    "0s"
  } else {
    "{if seconds > 0 { "+" } else { "-" }}{clock.length(seconds.abs())}"
  }
}

fn lateness(seconds: Int) -> Text {
  if seconds == 0 { return "on time" }
  "{clock.length(seconds.abs())} {if seconds > 0 { "late" } else { "early" }}"
}

fn Report.changes(self, entry: Entry, is_origin: Bool) -> Text {
  var parts = entry.delays.map(delay => "{signed(delay.seconds)} {@reason(delay.cause)}")
  if entry.own != 0 {
    at = if entry.own < 0 { 0 } else { parts.size }
    parts.insert(at, "{signed(entry.own)} {own_reason(entry.own, is_origin)}")
  }

  parts.join(", ")
}

pub fn Report.reason(self, cause: Cause) -> Text {
  match cause {
    :train(step) => "waiting for {@names[step.journey]}"
    :inbound(step) => "coming in as {@names[step.journey]}"
    :unexplained(id) => "held by unexplained occupancy of {@section(@movements.occupations[id])}"
    :booked_time => "using up early running"
  }
}

table own_reason(seconds: Int, is_origin: Bool) -> Str {
  1.. | true  => "leaving late"
  _   | true  => "leaving early"
  1.. | false => "lost"
  _   | false => "gained"
}

fn Report.describe_place(self, stay: Occupation) -> Text {
  place = @line.blocks[stay.section.block].place else ""
  if stay.section.track is :side { "{place} (side)".trim() } else { place }
}

fn Report.ending(self, journey: Journey, account: Ledger) -> Text {
  totals = account.totals()
  last = @section(journey.last_stay())
  sums = "Left {lateness(account.entries[0].lateness)}, lost {clock.length(totals.lost)}"
    + ", gained {clock.length(totals.gained)}"
  final = lateness(account.final_lateness())
  if journey.has_arrived() { return "{sums}, arrived {final}.\n" }
  if journey.last_stay().end is :still_occupied {
    return "{sums}, entered {last} {final}. Still there when the records end.\n"
  }

  "{sums}, entered {last} {final}. Not followed any farther.\n"
}

fn Report.meeting(self, meeting: Meeting) -> List<Text> {
  stay = @movements.stay(meeting.first)
  first = @names[meeting.first.journey]
  second = @names[meeting.second.journey]
  track = "on the {stay.section.track.name} track {@section(stay)}"
  (passed, to_pass) = match meeting.kind {
    :crossing => ("crossed", "cross")
    :overtaking => ("was overtaken by", "overtake")
  }

  words = match meeting.waited {
    none => "{first} {track} {passed} {second}, and is still there when the records end"
    some(0) => "{first} {track} {passed} {second} without waiting for it"
    some(wait) => "{first} waited {clock.length(wait)} {track} for {second} to {to_pass}"
  }

  [clock.date_and_time(@movements.stay(meeting.second).start), @place(stay.section.block), words]
}

fn Report.late_arrival(self, chain: Trace) -> Text {
  @link(chain.links[0]) + indented(chain.links[1..].map(link => @link(link)).join(""))
}

// Says where a named train got to with this many of its ledger's entries, when, and how late.
pub fn Report.reached(self, journey: Size, entries: Size, how_late: Str) -> Text {
  stay = @movements.journeys[journey].stays[entries]
  "{@names[journey]} reached {@place(stay.section.block)} "
    + "{how_late}, at {clock.date_and_time(stay.start)}\n"
}

// Says how late a train was by some point, with the gains and losses that add up to that.
fn Report.link(self, link: Link) -> Text {
  journey = @movements.journeys[link.journey]
  account = @ledgers[link.journey] else panic("a trace has only trains from the timetable")
  entries = account.entries[..link.entries]
  heading = @reached(link.journey, link.entries, lateness(entries[link.entries - 1].lateness))
  if not link.is_late { return heading }

  var rows = List<List<Text>>()
  for k, entry in entries {
    place = @place(journey.stays[k].section.block)
    for delay in entry.delays {
      rows.push([signed(delay.seconds), "at {place}, {@reason(delay.cause)}"])
    }

    if k == 0 and entry.own != 0 {
      rows.push([signed(entry.own), "at {place}, {own_reason(entry.own, is_origin: true)}"])
    }
  }

  running = entries[1..].sum(entry => entry.own)
  if running != 0 {
    rows.push([signed(running), "{own_reason(running, is_origin: false)} on the way, on balance"])
  }

  if link.continued_in is some(other) {
    arrived = clock.date_and_time(@movements.journeys[other].last_stay().start)
    rows.push(["", "traced farther above, under {@names[other]} at {arrived}"])
  }

  heading + indented(unicode.format_table(rows, [:right]))
}

fn Report.unseen(self, service: Service) -> List<Text> {
  route = "{@place(service.origin)} to {@place(service.destination)}"
  [clock.date_and_time(service.departure()), service.name, route]
}

fn Report.unexplained(self, stay: Occupation) -> List<Text> {
  since = if stay.is_initial { "from before the records " } else { "" }
  until = match stay.end {
    :cleared(time) => "until {clock.date_and_time(time)}"
    :unrecorded => "until a clear that's missing"
    :still_occupied => "until the records end"
  }

  [clock.date_and_time(stay.start), @section(stay), "occupied {since}{until}"]
}

fn Report.repeat(self, record: Record) -> List<Text> {
  missing = match record.state {
    :occupied => "clear"
    :clear => "occupied"
  }

  [
    clock.date_and_time(record.time),
    @line.name(record.section),
    "{record.state.name} again on line {record.line}, with no \"{missing}\" between",
  ]
}
