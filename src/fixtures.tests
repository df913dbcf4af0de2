// Some small lines, short ways to write their timetables and records, and the days that those make.
import ./clock { Seconds }
import ./findings { Findings }
import ./holds { Movements }
import ./journeys { Traffic }
import ./layout { Layout }
import ./railway { Kind }
import ./records { Log }
import ./timetable { Service }
import ./tracking

// The line that tests use unless they give another.
pub const even_line = """
  main,side,place,seconds
  A1,A2,Aby,60
  AB,,,240
  B1,B2,Bruck,60
  BC,,,240
  C1,C2,Carr,60
  CD,,,240
  D1,D2,Dale,60
  """

pub const short_line = """
  main,side,place,seconds
  A1,A2,Aby,60
  T1,,,180
  B1,B2,Bruck,60
  T2,,,180
  C1,C2,Carr,60
  """

// The line in example/layout.csv.
pub const long_line = """
  main,side,place,seconds
  A1,A2,Aby,60
  T1,,,180
  T2,,,180
  B1,B2,Bruck,60
  T3,,,300
  C1,C2,Carr,60
  T4,,,240
  D1,D2,Dale,60
  """

pub fn line() -> Layout { layout.read(even_line) }

// Takes a time on the first day of 1970, such as "07:05", or the seconds after its midnight.
fn stamp(time: Str) -> Text {
  time.to_int().map(seconds => clock.date_and_time(seconds)) else "1970-01-01 {time}"
}

// Takes spells such as "A1 0-70, AB 60-310". A start or an end that's left out has no record.
pub fn records_text(spells: Str) -> Text {
  var text = "time,section,state\n"
  for spell in spells.split(',') {
    if spell.is_blank() { continue }
    (section, some(times)) = spell.trim().cut(' ') else panic("a spell has a section and times")
    (start, some(end)) = times.cut('-') else panic("a spell has a dash")
    for (time, state) in [(start, "occupied"), (end, "clear")] {
      if not time.is_empty() { text.add("{stamp(time)},{section},{state}\n") }
    }
  }

  text
}

pub fn log(spells: Str) -> Log { records.read(records_text(spells), line()) }

// Takes rows such as "101 Aby Dale 60", with a departure, and an arrival if need be.
pub fn timetable_text(rows: Str) -> Text {
  var text = "train,from,to,departs,arrives\n"
  for row in rows.split(',') {
    if row.is_blank() { continue }
    cells = row.words().list()
    times = cells[3..].map(cell => stamp(cell))
    text.add("{cells[..3].join(",")},{times[0]},{times.get(1) else ""}\n")
  }

  text
}

// Train 1 goes down and stands in B2 from 300 to 930. Train 2 comes up, and clears BC at 915.
pub const crossing = """
  A1 0-75, AB 60-315, B2 300-945, BC 930-1185, C1 1170-,
  C2 500-675, BC 660-915, B1 900-975, AB 960-1215, A2 1200-
  """

pub fn past_seven(minutes: Int) -> Int { 7 * 3600 + minutes * 60 }

// Books 101, 103 and so on from Aby to Carr, at these minutes past seven.
pub fn due_at(minutes: [Int]) -> Text {
  List.filled_by(minutes.size, i => "{101 + 2 * i} Aby Carr {past_seven(minutes[i])}").join(",")
}

// The spells of a train that leaves Aby on the short line, and keeps to the running times.
pub fn to_carr(minutes: Int) -> Text {
  t = past_seven(minutes)
  "A1 {t - 60}-{t + 10}, T1 {t}-{t + 190}, B1 {t + 180}-{t + 250}, "
    + "T2 {t + 240}-{t + 430}, C1 {t + 420}-{t + 540}"
}

// What was read from the three files, and the journeys that were found in it.
pub data Day { line: Layout, services: List<Service>, log: Log, traffic: Traffic }

pub fn Day.new(line: Layout, services: [Service], log: Log, max_delay: Seconds) -> Day {
  paths = tracking.follow(log.occupations, line)
  Day { line, services, log, traffic: journeys.identify(paths, services, line, max_delay) }
}

pub fn Day.movements(self) -> Movements { Movements(@log.occupations, @traffic.journeys) }

pub fn Day.findings(self) -> Findings { Findings(@line, @traffic, @log) }

// Takes the texts of the three files.
pub fn read_day(
  layout_csv: Str,
  timetable_csv: Str,
  records_csv: Str,
  max_delay: Seconds = 7200,
) -> Day {
  track = layout.read(layout_csv)
  Day(track, timetable.read(timetable_csv, track), records.read(records_csv, track), max_delay)
}

pub fn day(spells: Str, rows: Str, layout_csv: Str = even_line, max_delay: Seconds = 7200) -> Day {
  read_day(layout_csv, timetable_text(rows), records_text(spells), max_delay)
}

// Which rows of the records are lost, and before which visits the section flickers.
pub data Damage { lost: List<u8> = [], flickers: List<u8> = [] }

pub fn simulated_day(seed: Int, kind: Kind, damage: Damage) -> Day {
  simulated = railway.simulate_day(seed, kind)
  var rows = simulated.records_text().lines().map(row => "{row}\n")
  for row in damage.lost {
    if rows.size > 1 { rows.remove(1 + Int(row) % (rows.size - 1)) }
  }

  visits = simulated.trains.flat_map(train => train.visits)
  for index in damage.flickers {
    visit = visits[Int(index) % visits.size]
    for (before, state) in [(25, "occupied"), (10, "clear")] {
      rows.push(
        "{clock.date_and_time(visit.entered - before)},S{visit.block}-{visit.track},{state}\n"
      )
    }
  }

  read_day(simulated.layout_text(), simulated.timetable_text(), rows.join(""))
}
