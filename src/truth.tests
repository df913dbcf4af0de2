// What really happened on a simulated day, worked out slowly from the trains' own visits by the
// rules in NOTES.md. It uses none of the program.
import ./railway { Railway, Trip, Visit }

// A trip that was made, with the visits from its origin to its destination.
pub data Run { name: Text, trip: Trip, visits: List<Visit> }

pub fn Run.is_listed(self) -> Bool { @trip.name is not none }

// When it left a visit.
pub fn Run.left(self, k: Int) -> Int { @visits[k + 1].entered }

pub fn Run.lateness(self, k: Int) -> Int { @left(k) - @trip.due[k] }

// The runs are in order of departure.
pub data Truth { day: Railway, runs: List<Run> }

// Takes a day on which every train finished.
pub fn Truth.new(day: Railway) -> Truth {
  var runs = List<Run>()
  for train in day.trains {
    var first = 0
    for trip in train.trips {
      runs.push(Run { name: "", trip, visits: train.visits[first..first + trip.due.size + 1] })
      first += trip.due.size
    }
  }

  // Trains that left out of order on one route get each other's names.
  runs.sort_by(run => run.left(0))
  var booked = runs.map(run => run.trip).sorted_by(trip => trip.due[0]), unlisted = 0
  for edit run in runs {
    next = booked.find_where(trip => trip.from == run.trip.from and trip.to == run.trip.to)
    run.trip = booked.remove(next else panic("its own is there"))
    if not run.is_listed() { unlisted += 1 }
    run.name = run.trip.name else "unlisted #{unlisted}"
  }

  Truth { day, runs }
}

// If the signals brought the line to a standstill, nothing says where its trains were going, and so
// the next day is taken.
pub fn finished_day(seed: Int) -> Truth {
  day = railway.simulate_day(seed, :mixed)
  if day.trains.all(train => train.is_done) { Truth(day) } else { finished_day(seed +% 1) }
}

// One visit of one run, by their positions.
pub data Point { run: Size, visit: Size }

pub type Reason =
  | waiting(Point)  // for that run, which was in the section ahead in that visit
  | coming_in(Point)
  | early_running

pub fn Truth.visit(self, point: Point) -> Visit { @runs[point.run].visits[point.visit] }

// Where a train turns back, two runs share a visit. The later one comes last.
pub fn Truth.points(self) -> List<Point> {
  var points = List<Point>()
  for run, each in @runs {
    for visit in 0..each.visits.size { points.push(Point { run, visit }) }
  }

  points
}

// Says what held a run in a visit, for each second from `from` until it left.
fn Truth.reasons(self, at: Point, from: Int) -> List<Reason?> {
  run = @runs[at.run]
  here = @visit(at)
  ahead = run.visits[at.visit + 1]
  points = @points()
  incoming = points.first_where(point => point.run < at.run and @visit(point) == here)
  others = points
    .filter(point => {
      visit = @visit(point)
      (visit.block, visit.track) == (ahead.block, ahead.track)
        and here.entered < cleared(visit) < ahead.entered
        and point.run != incoming?.run
    })
    .sorted_by(point => (@visit(point).entered, -point.run))
  due = if run.is_listed() { run.trip.due[at.visit] } else { 0 }
  was_prompt =
    ahead.entered - max(due, others.map(point => cleared(@visit(point))).max() else 0) <= 180

  List.filled_by(max(ahead.entered - from, 0), i => {
    second = from + i
    if second < here.entered { return incoming.map(point => Reason.coming_in(point)) }
    other = try others.first_where(point => second < cleared(@visit(point)))
    if was_prompt or @visit(other).entered <= second { Reason.waiting(other) } else { none }
  })
}

fn cleared(visit: Visit) -> Int { visit.cleared else panic("every train finished") }

// The seconds that a listed run lost in a visit for each reason, in order of time.
pub fn Truth.delays(self, at: Point) -> Map<Reason, Int> {
  run = @runs[at.run]
  due = run.trip.due[at.visit]
  here = @visit(at)
  on_pace = due + if at.visit == 0 { 0 } else { run.lateness(at.visit - 1) }
  could_leave = max(due, here.entered + @day.blocks[here.block].seconds)
  from = if here.block == run.trip.stop and could_leave < on_pace { could_leave } else { on_pace }
  var delays = Map<Reason, Int>()
  for i, reason in @reasons(at, from) {
    if from + i < due {
      delays.increment(:early_running)
    } else if reason is some(known) {
      delays.increment(known)
    }
  }

  delays
}

// What it lost for no such reason, or gained.
pub fn Truth.own_loss(self, at: Point) -> Int {
  run = @runs[at.run]
  before = if at.visit == 0 { 0 } else { run.lateness(at.visit - 1) }
  run.lateness(at.visit) - before - @delays(at).values().sum()
}

pub data Meeting { first: Point, second: Point, is_crossing: Bool, waited: Int }

// Each visit once, in order of time, under the run that came into it or else that began in it.
pub fn Truth.comings(self) -> List<Point> {
  var points = @points().sorted_by(point => @visit(point).entered)
  points.dedup_by(point => @visit(point))
  points
}

// Each time that a run came in or appeared beside another and got past it, in order of time.
pub fn Truth.meetings(self) -> List<Meeting> {
  var meetings = List<Meeting>()
  points = @points()
  for second in @comings() {
    for first in points.filter(point => point.visit + 1 < @runs[point.run].visits.size) {
      (standing, passing) = (@runs[first.run], @runs[second.run])
      left = standing.left(first.visit)
      if @visit(first).block != @visit(second).block { continue }
      if not @visit(first).entered < @visit(second).entered < left { continue }

      is_crossing = standing.trip.step() != passing.trip.step()
      if is_crossing and second.visit == 0 { continue }

      leaves_first = passing.visits.get(second.visit + 1) is some(next) and next.entered < left
      waited = @wait(first, second)
      if (is_crossing or leaves_first) and (first.visit > 0 or waited > 0) {
        meetings.push(Meeting { first, second, is_crossing, waited })
      }
    }
  }

  meetings
}

// The seconds for which the second's train held the first, from when that could have gone on.
fn Truth.wait(self, first: Point, second: Point) -> Int {
  run = @runs[first.run]
  if first.visit == 0 and not run.is_listed() { return 0 }
  here = @visit(first)
  ready = if first.visit == 0 {
    run.trip.due[0]
  } else {
    here.entered + @day.blocks[here.block].seconds
  }

  @reasons(first, ready).count(
    reason => reason is some(:waiting(other)) and @runs[other.run].visits.has(@visit(second))
  )
}

// How late a listed run was as it entered a visit.
pub fn Truth.lateness_at(self, point: Point) -> Int { @runs[point.run].lateness(point.visit - 1) }

// The ends of the listed runs that arrived at least this late, in order of time.
pub fn Truth.late_arrivals(self, late: Int) -> List<Point> {
  List
    .filled_by(@runs.size, run => Point { run, visit: @runs[run].visits.size - 1 })
    .filter(end => @runs[end.run].is_listed() and @lateness_at(end) >= late)
    .sorted_by(end => @visit(end).entered)
}

// If a run was late by this point, lists the listed runs that had delayed it. Each is given at the
// point where it got out of the way, or else at its end.
pub fn Truth.causes(self, reached: Point, late: Int) -> List<Point> {
  var causes = List<Point>()
  if @lateness_at(reached) < late { return causes }
  for visit in 0..reached.visit {
    for reason, _ in @delays(Point { run: reached.run, visit }) {
      (:waiting(other) | :coming_in(other)) = reason else continue
      last = @runs[other.run].visits.size - 1
      if @runs[other.run].is_listed() {
        causes.push(Point { ..other, visit: min(other.visit + 1, last) })
      }
    }
  }

  causes
}
