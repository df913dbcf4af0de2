import random
import ./fixtures

fn planned(rows: Str) -> Text {
  services = read(fixtures.timetable_text(rows), fixtures.line()) catch e {
    return "{e.line}: {e.message}"
  }

  services.map(each => "{each.name} {each.origin}>{each.destination} {each.due}").join(", ")
}

test "a train is due by the layout's running times, in either direction" {
  expect planned("2 Dale Bruck 500, 1 Aby Carr 100")
    == "1 0>4 [100, 340, 400, 640], 2 6>2 [500, 740, 800, 1040]"
}

test "an arrival lengthens or shortens the running times" {
  expect planned("1 Aby Carr 0 1080") == "1 0>4 [0, 480, 600, 1080]"
  expect planned("1 Aby Carr 0 270") == "1 0>4 [0, 120, 150, 270]"
}

test "a later departure of the same train is a booked stop" {
  expect planned("1 Aby Bruck 0, 2 Dale Carr 50, 1 Bruck Carr 600")
    == "1 0>4 [0, 240, 600, 840], 2 6>4 [50, 290]"
}

test "a name can be used again, for the way back or another day" {
  expect planned("1 Aby Bruck 0, 1 Bruck Aby 600, 1 Aby Bruck 86400")
    == "1 0>2 [0, 240], 1 2>0 [600, 840], 1 0>2 [86400, 86640]"
}

test "a train that runs one part of the line today and the next part tomorrow isn't stopping" {
  expect planned("1 Aby Bruck 0, 1 Bruck Carr 87000") == "1 0>2 [0, 240], 1 2>4 [87000, 87240]"
}

test "a booked stop lasts up to twelve hours" {
  expect planned("1 Aby Bruck 0, 1 Bruck Carr 43440") == "1 0>4 [0, 240, 43440, 43680]"
  expect planned("1 Aby Bruck 0, 1 Bruck Carr 43441") == "1 0>2 [0, 240], 1 2>4 [43441, 43681]"
}

test "of two trains of one name at a stop, only the last that's due there goes on" {
  expect planned("1 Aby Bruck 0, 1 Aby Bruck 100, 1 Bruck Carr 600, 1 Bruck Carr 700")
    == "1 0>2 [0, 240], 1 0>4 [100, 340, 600, 840], 1 2>4 [700, 940]"
  expect planned("1 Aby Carr 0, 1 Bruck Carr 100, 1 Carr Dale 600")
    == "1 0>6 [0, 240, 300, 540, 600, 840], 1 2>4 [100, 340]"
}

test "a run that begins at the stop breaks it, once the train is due there" {
  expect planned("1 Aby Bruck 0, 1 Bruck Aby 240, 1 Bruck Carr 600")
    == "1 0>2 [0, 240], 1 2>0 [240, 480], 1 2>4 [600, 840]"
  expect planned("1 Aby Bruck 0, 1 Bruck Aby 239, 1 Bruck Carr 600")
    == "1 0>4 [0, 240, 600, 840], 1 2>0 [239, 479]"
}

test "trains of one name can cross at their booked stops" {
  expect planned("1 Aby Bruck 0, 1 Carr Bruck 10, 1 Bruck Aby 500, 1 Bruck Carr 600")
    == "1 0>4 [0, 240, 600, 840], 1 4>0 [10, 250, 500, 740]"
}

test "a row may leave before a train of its name is due, if a later one takes that train on" {
  expect planned("1 Aby Bruck 0, 1 Bruck Carr 239, 1 Bruck Carr 600")
    == "1 0>4 [0, 240, 600, 840], 1 2>4 [239, 479]"
}

test "the departures can be listed a station at a time" {
  expect planned("1 Bruck Carr 600, 1 Bruck Carr 9600, 1 Aby Bruck 0, 1 Aby Bruck 9000")
    == "1 0>4 [0, 240, 600, 840], 1 0>4 [9000, 9240, 9600, 9840]"
}

// Which parts of its way from Aby to Dale a train runs on one day.
data Parts { to_bruck: Bool, to_carr: Bool, to_dale: Bool }

fn Parts.rows(self, day: Int) -> Text {
  var rows = ""
  if @to_bruck { rows.add("1 Aby Bruck {day * 86400},") }
  if @to_carr { rows.add("1 Bruck Carr {day * 86400 + 600},") }
  if @to_dale { rows.add("1 Carr Dale {day * 86400 + 7200},") }
  rows
}

// The rows of each service, without their line numbers.
fn services_in(rows: Str) -> List<List<Leg>> {
  read(fixtures.timetable_text(rows), fixtures.line())
    .map(service => service.legs.map(leg => Leg { ..leg, line: 0 }))
}

test "several days in one timetable are read as each would be alone" (days: List<Parts>) {
  rows = List.filled_by(days.size, day => days[day].rows(day))
  expect services_in(rows.join("")) == rows.flat_map(one_day => services_in(one_day))
}

test "each row is part of one service, and only a first row begins a run" (days: List<Parts>) {
  rows = List.filled_by(days.size, day => days[day].rows(day)).join("")
  services = read(fixtures.timetable_text(rows), fixtures.line())
  expect services.flat_map(service => service.legs).map(leg => leg.line)
    == List.filled_by(rows.count(","), i => i + 2)
  for service in services {
    for i, leg in service.legs { expect leg.is_onward == (i > 0) }
  }
}

// A row that's drawn from so few that it often clashes with another. None continues another.
type Spelling = u8 where it < 3
data Drawn { train: Bool, from: Bool, hour: Bool, spelling: Spelling, to: Bool, arrives: Bool }

fn Drawn.departure(self) -> (Bool, Bool, Bool) { (@train, @from, @hour) }

fn Drawn.text(self) -> Text {
  time = "0{Int(@hour)}:00"
  departs = ["1970-01-01 {time}", "1970-01-01T{time}:00", " 1970-01-01 {time}:00.5"][@spelling]
  route = "{["Aby", "Bruck"][Int(@from)]},{["Carr", "Dale"][Int(@to)]}"
  "{Int(@train)},{route},{departs},{if @arrives { "1970-01-01 02:00" } else { "" }}\n"
}

fn refusal(text: Str) -> Text? {
  _ = read(text, fixtures.line()) catch e { return "{e.line}: {e.message}" }
  none
}

test "a timetable is refused just if two rows have the same train, from and departs" (
  rows: List<Drawn>,
) {
  text = "train,from,to,departs,arrives\n" + rows.map(row => row.text()).join("")
  for i, row in rows {
    if rows[..i].find_where(other => other.departure() == row.departure()) is some(first) {
      expect refusal(text) == "{i + 2}: {Int(row.train)} is given twice, first on line {first + 2}"
      return
    }
  }

  expect read(text, fixtures.line()).sum(service => service.legs.size) == rows.size
}

// One row of a timetable in which trains share their names. Its places are counted from Aby.
data Booked { name: Int, from: Int, to: Int, departs: Int, arrives: Int }

// Returns them in order of departure. The times often tie, or are just 12 hours apart.
fn draw_rows(seed: Int) -> List<Booked> {
  var rng = random.new(seed), rows = List<Booked>()
  for _ in 0..rng.between(2, 12) {
    departs = 60 * rng.below(12) + if rng.chance(0.15) { 12 * 3600 } else { 0 }
    (name, from, to) = (Int(rng.chance(0.15)), rng.below(4), rng.below(4))
    is_twice = rows.any(row => (row.name, row.from, row.departs) == (name, from, departs))
    if from != to and not is_twice {
      rows.push(Booked { name, from, to, departs, arrives: departs + 60 * rng.below(5) })
    }
  }

  rows.sorted_by(row => row.departs)
}

fn text_of(rows: [Booked]) -> Text {
  places = ["Aby", "Bruck", "Carr", "Dale"]
  cells =
    rows.map(row => "{row.name} {places[row.from]} {places[row.to]} {row.departs} {row.arrives}")
  fixtures.timetable_text(cells.join(","))
}

// The rows on either side of each booked stop that's read, or none if the timetable is refused.
fn stops_in(rows: [Booked]) -> Set<(Booked, Booked)>? {
  services = read(text_of(rows), fixtures.line()) catch _ { return none }
  expect services.flat_map(service => service.legs).map(leg => leg.line - 2).sorted()
    == List.filled_by(rows.size, i => i)
  Set.of(services.flat_map(service => List.filled_by(service.legs.size - 1, i => {
    (rows[service.legs[i].line - 2], rows[service.legs[i + 1].line - 2])
  })))
}

fn Booked.leads_to(self, next: Booked) -> Bool {
  @name == next.name and @to == next.from and (@from < @to) == (next.from < next.to)
}

// A slow model of the booked stops.
fn model_stops(rows: [Booked]) -> Set<(Booked, Booked)>? {
  var stops = List<(Booked, Booked)>(), begun = List<Booked>()
  for row in rows {
    due = rows.filter(other => other.leads_to(row) and 0 <= row.departs - other.arrives <= 43200)
    if due.sorted_by(other => other.arrives).last() is some(last)
        and not stops.any(stop => stop.0 == last)
        and not begun.any(
          run => (run.name, run.from) == (row.name, row.from) and run.departs >= last.arrives
        ) {
      stops.push((last, row))
    } else {
      begun.push(row)
    }
  }

  for i, row in rows {
    last = rows[..i].last_where(other => other.name == row.name) else continue
    is_joined = stops.any(stop => stop.0 == last or stop.1 == row)
    if last.leads_to(row) and row.departs < last.arrives and not is_joined { return none }
  }

  Set.of(stops)
}

test "rows are joined, or refused, as in the slow model" (seed: Int) {
  rows = draw_rows(seed)
  expect stops_in(rows) == model_stops(rows)
}

test "a row neither makes nor breaks a booked stop at a place that it doesn't run to or from" (
  seed: Int,
) {
  rows = draw_rows(seed)
  stops = stops_in(rows) else return
  for row in rows {
    without = stops_in(rows.filter(other => other != row)) else continue
    for (_, onward) in stops.union(without).difference(stops.intersection(without)) {
      expect onward.from == row.from or onward.from == row.to
    }
  }
}

test planned {
  ""                                => ""
  "1 Aby Eke 0"                     => "2: the layout has no place called Eke"
  "1 Aby Aby 0"                     => "2: from and to are the same place"
  "1 Aby Bruck 60 59"               => "2: the train arrives before it departs"
  "1 Aby Bruck 253402300799"        => "2: the train would arrive after the year 9999"
  "1 Aby Bruck 0, 1 Aby Eke 0"      => "3: 1 is given twice, first on line 2"
  "1 Bruck Carr 600, 1 Aby Bruck 0, 1 Bruck Dale 600" => "4: 1 is given twice, first on line 2"
  "1 Aby Bruck 0, 1 Bruck Carr 239" => "3: 1 departs before it's due to arrive there, at 1970-01-01 00:04:00"
}

test "a train arrives at the very next block as it departs" {
  line = layout.read("main,side,place,seconds\nA,,Aby,60\nB,,Bruck,60\n")
  expect read(fixtures.timetable_text("1 Aby Bruck 5 5"), line)[0].due == [5]
  expect read(fixtures.timetable_text("1 Aby Bruck 5 65"), line) fails sheet.Mistake { line: 2, .. }
}
