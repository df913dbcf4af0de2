// These tests read the report of whole simulated days. The fixed cases are in cases/.
import ./fixtures { Damage, simulated_day }
import ./lengths { figures }
import ./railway { Kind }
import ./truth { Point, Reason, Truth, finished_day }

test "the figures that are printed add up" (seed: Int, damage: Damage) {
  day = simulated_day(seed, each(Kind.all), damage)
  printed = text(day.findings(), 1)
  var late = 0
  for line in printed.cut_text("MEETINGS").0.lines() {
    match figures(line) {
      [] => if line.is_empty() { late = 0 }
      [left, lost_time, gained, final] if line.starts_with("  Left") => {
        expect left + lost_time - gained == final and final == late
      }
      else => {
        expect late + figures(line)[1..].sum() == figures(line)[0]
        late = figures(line)[0]
      }
    }
  }

  // In a trace, each line that says how late a train was is followed by the parts of that.
  var blocks = List<List<Int>>()
  for line in (printed.cut_text("LATE ARRIVALS").1 else "").cut_text("DEPARTURES").0.lines() {
    if line.contains(" reached ") { blocks.push([]) }
    if not blocks.is_empty() { blocks[blocks.size - 1].append(figures(line)) }
  }

  for block in blocks {
    expect if block[0] > 0 { block[1..].sum() == block[0] } else { block.size == 1 }
  }
}

// The tests below compare the printed report with what really happened.
fn Truth.printed(self, title: Str) -> List<Text> { @paragraphs(title, 60).flat_map(lines => lines) }

// Returns the lines of one part of the day's report, with single spaces between the words.
fn Truth.paragraphs(self, title: Str, late: Int) -> List<List<Text>> {
  max_delay = 6 * 3600  // the whole day
  day = fixtures.read_day(@day.layout_text(), @day.timetable_text(), @day.records_text(), max_delay)
  lines = text(day.findings(), late).lines().map(each => each.words().list().join(" "))
  rest = lines[(lines.find(title) else panic("every part is printed")) + 1..]
  end = rest.find_where(
    each => not each.is_empty() and each == each.upper_ascii() and not each.has(':')
  )
  rest[..end else rest.size]
    .split_where(each => each == "" or each == "none")
    .map(each => copy each)
    .filter(each => not each.is_empty())
}

test "each simulated train is printed under its own name" (seed: Int) {
  day = finished_day(seed)
  expect day.printed("JOURNEYS").filter(line => line.ends_with("1970-01-01"))
    == day.runs.map(run => "{run.name}, P{run.trip.from} to P{run.trip.to}, 1970-01-01")
  expect day.printed("DEPARTURES NOT SEEN") == [] and day.printed("UNEXPLAINED OCCUPANCY") == []
}

fn Truth.place(self, block: Int) -> Text {
  if @day.blocks[block].is_place { "P{block}" } else { "S{block}-0" }
}

fn Truth.reason(self, reason: Reason) -> Text {
  match reason {
    :waiting(other) => "waiting for {@runs[other.run].name}"
    :coming_in(other) => "coming in as {@runs[other.run].name}"
    :early_running => "using up early running"
  }
}

// The row that the report should have for a visit.
fn Truth.row(self, at: Point) -> Text {
  run = @runs[at.run]
  visit = run.visits[at.visit]
  var cells: List<Text> = ["S{visit.block}-{visit.track}"]
  if @day.blocks[visit.block].is_place { cells.push("P{visit.block}") }
  if visit.track == 1 { cells.push("(side)") }
  if at.visit > 0 { cells.push(clock.time_of_day(visit.entered)) }
  if at.visit + 1 == run.visits.size { return cells.join(" ") }

  cells.push(clock.time_of_day(run.left(at.visit)))
  if not run.is_listed() { return cells.join(" ") }

  var changes = @delays(at).map((reason, seconds) => "{signed(seconds)} {@reason(reason)}")
  own = @own_loss(at)
  words = if at.visit == 0 { ("leaving late", "leaving early") } else { ("lost", "gained") }
  if own > 0 { changes.push("{signed(own)} {words.0}") }
  if own < 0 { changes.insert(0, "{signed(own)} {words.1}") }

  "{cells.join(" ")} {signed(run.lateness(at.visit))} {changes.join(", ")}".trim()
}

test "each second that a simulated train lost is put down to what held it" (seed: Int) {
  day = finished_day(seed)
  expect day.printed("JOURNEYS").filter(line => line.starts_with("S"))
    == day.points().map(point => day.row(point))
}

// These days are fixed, so that they're sure to have late trains that could have made up time.
test "a train that's kept at a booked stop by another has that put down to the other" {
  var kept = 0
  for seed in 0..60 {
    real = finished_day(seed)
    rows = real.printed("JOURNEYS").filter(line => line.starts_with("S"))
    for i, at in real.points() {
      (run, here) = (real.runs[at.run], real.visit(at))
      if not run.is_listed() or here.block != run.trip.stop { continue }

      ahead = run.visits[at.visit + 1]
      could_leave = max(run.trip.due[at.visit], here.entered + real.day.blocks[here.block].seconds)
      was_blocked = real.runs
        .flat_map(other => other.visits)
        .any(
          visit => (visit.block, visit.track) == (ahead.block, ahead.track)
            and could_leave < (visit.cleared else 0) < ahead.entered
        )
      expect rows[i].contains("waiting for") == was_blocked
      if was_blocked and real.own_loss(at) < 0 {
        expect rows[i] == real.row(at)
        kept += 1
      }
    }
  }

  expect kept >= 10
}

test "each simulated meeting is printed, with who waited and for how long" (seed: Int) {
  day = finished_day(seed)
  expect day.printed("MEETINGS") == day.meetings().map(meeting => {
    first = day.runs[meeting.first.run].name
    second = day.runs[meeting.second.run].name
    here = day.visit(meeting.first)
    track = "on the {["main", "side"][here.track]} track S{here.block}-{here.track}"
    words = if meeting.waited > 0 {
      verb = if meeting.is_crossing { "cross" } else { "overtake" }
      "waited {clock.length(meeting.waited)} {track} for {second} to {verb}"
    } else {
      verb = if meeting.is_crossing { "crossed" } else { "was overtaken by" }
      "{track} {verb} {second} without waiting for it"
    }

    "{clock.date_and_time(day.visit(meeting.second).entered)} {day.place(here.block)} {first} {words}"
  })
}

// These days are fixed, so that they're sure to have trains that appear beside one that's waiting.
test "a train that's delayed by one that leaves from beside it has a meeting with it" {
  var appeared = 0
  for seed in 0..120 {
    real = finished_day(seed)
    met = real.printed("MEETINGS")
    for at in real.points() {
      (run, here) = (real.runs[at.run], real.visit(at))
      if not run.is_listed() or at.visit + 1 == run.visits.size { continue }
      for reason, _ in real.delays(at) {
        :waiting(ahead) = reason else continue
        other = real.runs[ahead.run]
        beside = other.visits[..ahead.visit].last() else continue
        if beside.block != here.block or beside.entered < here.entered { continue }

        start = "{clock.date_and_time(beside.entered)} {real.place(here.block)} {run.name} "
        expect met.any(line => line.starts_with(start))
        if ahead.visit == 1 and real.comings().has(Point { ..ahead, visit: 0 }) { appeared += 1 }
      }
    }
  }

  expect appeared >= 5
}

// The lines that a trace should have for a listed run, as it entered a visit.
fn Truth.link(self, reached: Point, late: Int) -> List<Text> {
  run = @runs[reached.run]
  visit = @visit(reached)
  var lines: List<Text> = [
    "{run.name} reached {@place(visit.block)} {lateness(@lateness_at(reached))}, "
      + "at {clock.date_and_time(visit.entered)}",
  ]
  if @lateness_at(reached) < late { return lines }

  var running = 0
  for k in 0..reached.visit {
    at = Point { run: reached.run, visit: k }
    place = @place(run.visits[k].block)
    for reason, seconds in @delays(at) {
      lines.push("{signed(seconds)} at {place}, {@reason(reason)}")
    }

    own = @own_loss(at)
    if k > 0 {
      running += own
    } else if own != 0 {
      lines.push("{signed(own)} at {place}, leaving {if own > 0 { "late" } else { "early" }}")
    }
  }

  if running != 0 {
    lines.push(
      "{signed(running)} {if running > 0 { "lost" } else { "gained" }} on the way, on balance"
    )
  }

  lines
}

// A printed link, and the late arrival that it refers to for the rest.
data Shown { reached: Point, refers_to: Text? }

// Finds the true point that each link is about, and expects the link to say what happened.
fn Truth.read_trace(self, lines: [Text], late: Int) -> List<Shown> {
  points = @points().filter(point => point.visit > 0 and @runs[point.run].is_listed())
  var links = List<Shown>(), at = 0
  while at < lines.size {
    reached = points.first_where(point => @link(point, Int.max_value())[0] == lines[at])
      else panic("no train did this: {lines[at]}")
    expected = @link(reached, late)
    expect lines[at..].first_items(expected.size) == expected
    at += expected.size

    refers_to: Text? = (lines.get(at) else "").strip_prefix("traced farther above, under ")
    if refers_to is not none { at += 1 }
    links.push(Shown { reached, refers_to })
  }

  links
}

// Whether a trace accounts for a run's lateness as far as this point.
fn Truth.is_covered(self, point: Point, links: [Shown], late: Int) -> Bool {
  links.any(link => {
    is_later = link.reached.run == point.run and link.reached.visit > point.visit
    link.reached == point or (is_later and @lateness_at(link.reached) >= late)
  })
}

test "each link of a trace leads to a train that caused a wait, where it did" (seed: Int) {
  day = finished_day(seed)
  late = each(1, 300)
  printed = day.paragraphs("LATE ARRIVALS", late).map(lines => day.read_trace(lines, late))
  expect printed.map(links => links[0].reached) == day.late_arrivals(late)

  for n, links in printed {
    for i, link in links {
      expect i == 0 or links[..i].any(above => day.causes(above.reached, late).has(link.reached))
      expect not links[..i].any(above => above.reached == link.reached)
      expect day.lateness_at(link.reached) < late
        or not day.is_covered(link.reached, links[..i], late)

      // No cause is left out, unless the link says which earlier trace has it.
      if link.refers_to is some(arrival) {
        earlier = printed[..n].first_where(other => {
          end = other[0].reached
          arrival == "{day.runs[end.run].name} at {clock.date_and_time(day.visit(end).entered)}"
        }) else panic("no earlier trace is for {arrival}")

        expect i >= 10
        expect day.is_covered(link.reached, earlier.filter(other => other.refers_to is none), late)
      } else {
        for cause in day.causes(link.reached, late) { expect day.is_covered(cause, links, late) }
      }
    }
  }
}
