import random
import ./clock
import ./fixtures { Day }
import ./railway { Railway, Train }
import ./timetable { Leg, Service }
import ./truth { Truth }

fn met(spells: Str, rows: Str, layout_csv: Str = fixtures.even_line) -> Text {
  day = fixtures.day(spells, rows, layout_csv)
  (line, all, movements) = (day.line, day.traffic.journeys, day.movements())
  find(movements, line)
    .map(each => {
      names = [each.first, each.second].map(step => all[step.journey].service?.name else "?")
      wait = each.waited.map(seconds => "{seconds}") else "still there"
      "{each.kind.name} {line.name(movements.stay(each.first).section)} {names[0]} {names[1]} {wait}"
    })
    .join(", ")
}

test "a train waits on the side track for one that comes the other way" {
  expect met(fixtures.crossing, "1 Aby Carr 60, 2 Carr Aby 660") == "crossing B2 1 2 555"
  expect met(fixtures.crossing, "") == "crossing B2 ? ? 555"
}

test "a fault takes only its own seconds out of a wait" {
  expect met("{fixtures.crossing}, BC 600-605", "") == "crossing B2 ? ? 550"
}

test "a train is overtaken only if the other leaves first" {
  arriving = "AB 0-255, AB 300-555, BC 600-850, BC 900-1150"
  expect met("{arriving}, B2 240-915, B1 540-615", "") == "overtaking B2 ? ? 550"
  expect met("{arriving}, B2 240-615, B1 540-915", "") == ""
}

test "a train that goes on under a new name overtakes, and one that turns back doesn't" {
  arriving = "A1 0-75, AB 60-315, B2 300-1015, BC 1000-, A2 300-415, AB 400-655, B1 640-715"
  rows = "1 Aby Bruck 400, 3 Bruck Carr 700"
  expect met("{arriving}, BC 700-955, C1 940-", rows) == "overtaking B2 ? 1 595"
  expect met("{arriving}, AB 700-955, A1 940-", "") == ""
}

test "a train that appears beside another meets it only by leaving ahead of it the same way" {
  standing = "A1 0-75, AB 60-315, B2 300-1015, BC 1000-"
  expect met("{standing}, B1 640-715, BC 700-955, C1 940-", "") == "overtaking B2 ? ? 595"
  expect met("{standing}, B1 640-715, AB 700-955, A1 940-", "") == ""
  expect met("{standing}, B1 640-", "") == ""
  expect met("AB 60-315, B2 300-715, BC 700-955, C1 940-, B1 640-1015, BC 1000-", "") == ""
}

test "a train that appears has the same exceptions as one that comes in" {
  at_origin = "A2 0-1015, A1 640-715, AB 700-955, B1 940-, AB 1000-"
  expect met(at_origin, "1 Aby Carr 800, 3 Aby Bruck 700") == "overtaking A2 1 3 155"
  expect met(at_origin, "1 Aby Carr 1000, 3 Aby Bruck 700") == ""
  expect met(at_origin, "3 Aby Bruck 700") == ""

  never_leaves = "A1 0-75, AB 60-315, B2 300-, B1 640-715, BC 700-"
  expect met(never_leaves, "1 Aby Carr 60") == "overtaking B2 1 ? still there"
  expect met(never_leaves, "1 Aby Bruck 60") == ""
}

test "of two trains that are there from before the records, neither appears beside the other" {
  rows = "1 Aby Carr 800, 3 Aby Bruck 700"
  onward = "AB 700-955, B1 940-, AB 1000-"
  expect met("{each("A2 -1015, A1 -715", "A1 -715, A2 -1015")}, {onward}", rows) == ""
  expect met("A2 -1015, A1 640-715, {onward}", rows) == "overtaking A2 1 3 155"
}

// The section beyond Bruck is a halt. Train 1 waits in B2 while 3 goes by, and into the halt.
fn overtaken_before_a_halt(spells: Str, rows: Str) -> Text {
  with_halt = fixtures.even_line.replace("BC,,,", "BC,,Halt,")
  arriving = "A1 0-75, AB 60-315, B2 300-1015, A2 300-415, AB 400-655, B1 640-715, BC 700-955"
  met("{arriving}, BC 1000-, {spells}", "3 Aby Halt 400, {rows}", with_halt)
}

test "a train waits for one that overtakes it, even if that takes a new name just ahead" {
  expect overtaken_before_a_halt("C1 940-", "5 Halt Carr 940") == "overtaking B2 ? 3 595"
  expect overtaken_before_a_halt("C1 940-", "") == "overtaking B2 ? 3 595"
}

test "a wait for a train that overtakes and comes straight back is counted once" {
  expect overtaken_before_a_halt("B1 940-", "4 Halt Bruck 940")
    == "overtaking B2 ? 3 0, crossing B2 ? 4 595"
}

test "a train at its origin meets another only if it's kept past its time" {
  spells = "A1 0-615, AB 600-, B1 200-315, AB 300-555, A2 540-"
  expect met(spells, "1 Aby Carr 400") == "crossing A1 1 ? 155"
  expect met(spells, "1 Aby Carr 600") == ""
}

test "an unlisted train's meeting is listed once it has moved on, if it was there first" {
  arriving = "A1 0-75, AB 60-315, C2 500-675, BC 660-915"
  expect met("{arriving}, B2 300-, B1 900-975, AB 960-", "") == ""
  expect met("{arriving}, B2 300-945, B1 900-, BC 930-", "") == "crossing B2 ? ? 555"
}

test "a train that never leaves has meetings only if it's short of its destination and still there" {
  arriving = "A1 0-75, AB 60-315, C2 500-675, BC 660-915"
  passed = "{arriving}, B1 900-975, AB 960-"
  expect met("{passed}, B2 300-", "1 Aby Carr 60") == "crossing B2 1 ? still there"
  expect met("{arriving}, B1 300-, B2 900-", "1 Aby Carr 60, 2 Carr Aby 660")
    == "crossing B1 1 2 still there"
  expect met("{passed}, B2 300-", "1 Aby Bruck 60") == ""
  expect met("{passed}, B2 300-2000", "1 Aby Carr 60") == ""
  expect met("{passed}, B2 300-, B2 2000-", "1 Aby Carr 60") == ""
}

test "a train that's still there is overtaken only by one that has gone on" {
  arriving = "A1 0-75, AB 60-315, B2 300-, A2 300-415, AB 400-655"
  expect met("{arriving}, B1 640-715, BC 700-", "1 Aby Carr 60") == "overtaking B2 1 ? still there"
  expect met("{arriving}, B1 640-", "1 Aby Carr 60") == ""
  expect met("{arriving}, B1 640-715, AB 700-", "1 Aby Carr 60") == ""
}

test "on double track, trains cross without waiting" {
  double_track = "main,side,place,seconds\nA1,A2,Aby,60\nB1,B2,,60\nC1,C2,Carr,60\n"
  expect met("A1 0-75, B1 60-405, C1 390-, C2 0-105, B2 90-165, A2 150-", "", double_track)
    == "crossing B1 ? ? 0"
}

// Where a train's front is at a time, or none if it isn't under way. That lasts from the second
// before it departs to the one in which it arrives, as it may pass another on double track at once.
fn block_at(train: Train, time: Int) -> Int? {
  visits = train.visits
  if time < (try visits.get(1)).entered - 1 { return none }
  if train.is_done and time > visits[visits.size - 1].entered { return none }
  visits.last_where(visit => visit.entered <= time)?.block
}

// If an unlisted train never moves again, those that come in beside it later aren't listed as
// meeting it.
fn last_listed(train: Train, other: Train) -> Int {
  head = train.visits[train.visits.size - 1]
  comes_later =
    other.visits.any(visit => visit.block == head.block and visit.entered > head.entered)
  if comes_later { head.entered } else { Int.max_value() }
}

// Counts the times that two trains under way are in one order, and next in the other.
fn changes_of_order(a: Train, b: Train) -> Int {
  end = min(last_listed(a, b), last_listed(b, a))
  times = (a.visits + b.visits).flat_map(visit => [visit.entered - 1, visit.entered])
  var orders = times.filter(time => time <= end).sorted().filter_map(time => {
    gap = (try block_at(a, time)) - (try block_at(b, time))
    if gap == 0 { none } else { gap > 0 }
  })

  orders.dedup()
  max(orders.size - 1, 0)
}

fn without_timetable(day: Railway) -> Day {
  fixtures.read_day(day.layout_text(), fixtures.timetable_text(""), day.records_text())
}

test "simulated trains change order exactly as often as they're found to meet" (seed: Int) {
  day = railway.simulate_day(seed, each(:plain, :mixed))
  followed = without_timetable(day)
  all = followed.traffic.journeys
  found = find(followed.movements(), followed.line)
  for a, first in all {
    for b, second in all[..a] {
      trains = [first, second].map(
        journey => day.trains.first_where(
          train => train.visits.any(visit => visit.entered == journey.departure())
        ) else panic("each journey is a train's")
      )

      // A train can also meet another where it starts or ends, and then they needn't change order.
      if trains.any(
        train => train.trips.size > 1 or train.trips[0].due.size + 1 < day.blocks.size
      ) {
        continue
      }

      meetings = found.count(each => [each.first.journey, each.second.journey].sorted() == [b, a])
      expect meetings == changes_of_order(trains[0], trains[1])
    }
  }
}

// Books a train's run in pieces, each at the time that it really left. Most cuts are between loops.
fn book_in_pieces(day: Railway, train: Train, edit rng: random.Rng) -> List<Service> {
  var services = List<Service>(), first = 0
  for last in 1..train.visits.size {
    is_cut = rng.chance(if day.blocks[train.visits[last].block].is_place { 0.1 } else { 0.8 })
    if last + 1 < train.visits.size and not is_cut { continue }
    leg = Leg {
      line: services.size,
      name: "piece",
      origin: train.visits[first].block,
      destination: train.visits[last].block,
      due: List.filled(last - first, train.visits[first + 1].entered),
    }

    services.push(Service([leg]))
    first = last
  }

  services
}

// A meeting, by the occupations that the two trains were in.
fn by_occupation(movements: Movements, met: Meeting) -> (Id, Id, Kind, Int?) {
  (movements.stay(met.first).id, movements.stay(met.second).id, met.kind, met.waited)
}

// A train that begins a journey in the loop waits from its booked time, so those are left out.
test "a meeting and its wait are the same wherever trains take new names" (seed: Int) {
  day = railway.simulate_day(seed, :plain)
  var rng = random.new(seed), services = List<Service>()
  for train in day.trains { services.append(book_in_pieces(day, train, edit rng)) }

  whole = without_timetable(day)
  pieces = Day(whole.line, services, whole.log, max_delay: 0)
  (unnamed, renamed) = (whole.movements(), pieces.movements())
  origins = pieces.traffic.journeys.map(journey => journey.stays[0])
  expect find(renamed, pieces.line)
      .filter(met => met.first.stay > 0)
      .map(met => by_occupation(renamed, met))
    == find(unnamed, whole.line)
      .filter(met => not origins.has(unnamed.stay(met.first)))
      .map(met => by_occupation(unnamed, met))
}

// Times at which the records could end with two trains side by side, or just after. While a train
// is in two sections, the records can't yet say which one moved, so those times are left out.
fn Truth.cuts(self) -> List<Int> {
  @meetings()
    .flat_map(met => [0, 50, 120, 240].map(later => @visit(met.second).entered + later))
    .filter(
      cut => @runs.all(
        run => run.visits.count(visit => visit.entered <= cut < (visit.cleared else cut + 1)) <= 1
      )
    )
}

// The trains that had crossed or overtaken one which was still there at the cut. Each is given by
// when the two came in, and whether they crossed. The records can't say if the first will go on.
fn Truth.unfinished(self, cut: Int) -> List<(Int, Int, Bool)> {
  arrivals = @points().filter(point => point.visit > 0 and @visit(point).entered <= cut)
  standing = arrivals.filter(point => (@visit(point).cleared else cut + 1) > cut)
  var found = List<(Int, Int, Bool)>()
  for second in @comings().filter(point => @visit(point).entered <= cut) {
    for first in standing {
      (here, beside) = (@visit(first), @visit(second))
      if here.block != beside.block or here.entered >= beside.entered { continue }

      passing = @runs[second.run]
      is_crossing = @runs[first.run].trip.step() != passing.trip.step()
      if is_crossing and second.visit == 0 { continue }

      has_gone_on = passing.visits.get(second.visit + 1) is some(next) and next.entered <= cut
      if is_crossing or has_gone_on { found.push((here.entered, beside.entered, is_crossing)) }
    }
  }

  found
}

fn expect_unfinished_meetings(real: Truth) {
  rows = real.day.records_text().lines().map(row => "{row}\n")
  for cut in real.cuts() {
    recorded = rows.filter(row => (clock.parse(row.cut(',').0) else 0) <= cut)
    day = fixtures.read_day(real.day.layout_text(), real.day.timetable_text(), recorded.join(""))
    (all, movements) = (day.traffic.journeys, day.movements())
    found: List<(Int, Int, Bool)> = find(movements, day.line)
      .filter(met => met.first.stay + 1 == all[met.first.journey].stays.size)
      .map(
        met => (
          movements.stay(met.first).start,
          movements.stay(met.second).start,
          met.kind is :crossing,
        )
      )
    on_the_way = all
      .filter(each => each.service is some(service) and each.stays.size <= service.due.size)
      .map(each => each.last_stay().start)
    expect found == real.unfinished(cut).filter(met => on_the_way.has(met.0))
  }
}

test "wherever the records end, a named train that's on its way has all its meetings" (seed: Int) {
  expect_unfinished_meetings(truth.finished_day(seed))
}

test "a train that really ended there has them too, if it's named for a place beyond" {
  expect_unfinished_meetings(truth.finished_day(261))
}
