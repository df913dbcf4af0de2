// Some small lines, and short ways to write their timetables and records.
import ./clock
import ./journeys { Traffic }
import ./layout { Layout }
import ./records { Log }
import ./timetable
import ./tracking

// The line that tests use unless they give another.
pub const even_line = """
  main,side,place,seconds
  A1,A2,Aby,60
  AB,,,240
  B1,B2,Bruck,60
  BC,,,240
  C1,C2,Carr,60
  CD,,,240
  D1,D2,Dale,60
  """

pub const short_line = """
  main,side,place,seconds
  A1,A2,Aby,60
  T1,,,180
  B1,B2,Bruck,60
  T2,,,180
  C1,C2,Carr,60
  """

// The line in example/layout.csv.
pub const long_line = """
  main,side,place,seconds
  A1,A2,Aby,60
  T1,,,180
  T2,,,180
  B1,B2,Bruck,60
  T3,,,300
  C1,C2,Carr,60
  T4,,,240
  D1,D2,Dale,60
  """

pub fn line() -> Layout { layout.read(even_line) }

// Takes a time on the first day of 1970, such as "07:05", or the seconds after its midnight.
fn stamp(time: Str) -> Text {
  time.to_int().map(seconds => clock.date_and_time(seconds)) else "1970-01-01 {time}"
}

// Takes spells such as "A1 0-70, AB 60-310". A start or an end that's left out has no record.
pub fn records_text(spells: Str) -> Text {
  var text = "time,section,state\n"
  for spell in spells.split(',') {
    if spell.is_blank() { continue }
    (section, some(times)) = spell.trim().cut(' ') else panic("a spell has a section and times")
    (start, some(end)) = times.cut('-') else panic("a spell has a dash")
    for (time, state) in [(start, "occupied"), (end, "clear")] {
      if not time.is_empty() { text.add("{stamp(time)},{section},{state}\n") }
    }
  }

  text
}

pub fn log(spells: Str) -> Log { records.read(records_text(spells), line()) }

// Takes rows such as "101 Aby Dale 60", with a departure, and an arrival if need be.
pub fn timetable_text(rows: Str) -> Text {
  var text = "train,from,to,departs,arrives\n"
  for row in rows.split(',') {
    if row.is_blank() { continue }
    cells = row.words().list()
    times = cells[3..].map(cell => stamp(cell))
    text.add("{cells[..3].join(",")},{times[0]},{times.get(1) else ""}\n")
  }

  text
}

pub fn traffic(spells: Str, rows: Str) -> Traffic {
  services = timetable.read(timetable_text(rows), line())
  journeys.identify(tracking.follow(log(spells).occupations, line()), services, line(), 7200)
}

// Train 1 goes down and stands in B2 from 300 to 930. Train 2 comes up, and clears BC at 915.
pub const crossing = """
  A1 0-75, AB 60-315, B2 300-945, BC 930-1185, C1 1170-,
  C2 500-675, BC 660-915, B1 900-975, AB 960-1215, A2 1200-
  """

pub fn past_seven(minutes: Int) -> Int { 7 * 3600 + minutes * 60 }

// Books 101, 103 and so on from Aby to Carr, at these minutes past seven.
pub fn due_at(minutes: [Int]) -> Text {
  List.filled_by(minutes.size, i => "{101 + 2 * i} Aby Carr {past_seven(minutes[i])}").join(",")
}

// The spells of a train that leaves Aby on the short line, and keeps to the running times.
pub fn to_carr(minutes: Int) -> Text {
  t = past_seven(minutes)
  "A1 {t - 60}-{t + 10}, T1 {t}-{t + 190}, B1 {t + 180}-{t + 250}, "
    + "T2 {t + 240}-{t + 430}, C1 {t + 420}-{t + 540}"
}
