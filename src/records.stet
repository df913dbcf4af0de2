// Pairs the "occupied" and "clear" records into occupations of a section.
import ./clock { Time }
import ./layout { Layout, Section }
import ./sheet { Row }

// A position in `Log.occupations`. A lower one began first.
pub type Id = Size

pub type End =
  | cleared(Time)
  | unrecorded      // the section became occupied again, and so a "clear" was lost
  | still_occupied  // the records stop first

// One spell of a section being occupied.
pub data Occupation {
  id: Id = 0,
  section: Section,
  start: Time,
  is_initial: Bool = false,  // it began before the records did, and `start` is when they begin
  end: End = :still_occupied,
  previous: Id? = none,  // the same section's occupations before and after this one
  next: Id? = none,
}

pub type State = occupied | clear

pub data Record { line: Int, time: Time, section: Section, state: State }

pub type Log {
  pub readonly occupations: List<Occupation>,
  // These gave a state that their section already had, so one was lost.
  pub readonly repeats: List<Record>,
}
  claim are_linked(@occupations)

// Each is at its own id. Its `previous` is an earlier one of its section, and its `next` comes no
// later than any that follows it there.
pub spec fn are_linked(all: [Occupation]) -> Bool {
  every j, later in all {
    later.id == j
      and (if later.previous is some(i) { i < j and all[i].section == later.section })
      and every i in 0..j {
        if all[i].section == later.section { all[i].next is some(next) and next <= j }
      }
  }
}

pub fn Occupation.cleared(self) -> Time? {
  if @end is :cleared(time) { time } else { none }
}

// The rows may be in any order. Within one second, their order says which section came first.
pub fn read(text: Str, line: Layout) -> Log {
  var records = List<Record>()
  sheet.each_row(text, ["time", "section", "state"], [], row => records.push(read_row(row, line)))
  pair_up(records)
}

fn read_row(row: Row, line: Layout) -> Record {
  name = row.text("section")
  Record {
    line: row.line(),
    time: row.time("time"),
    section: line.section_called(name) else fail row.mistake("the layout has no section {name}"),
    state: State.from_name(row.text("state").lower_ascii())
      else fail row.mistake("state has to be occupied or clear"),
  }
}

// An occupation, with the line of the record that told of it.
data Opened { occupation: Occupation, line: Int }

pub fn pair_up(take records: List<Record>) -> Log {
  records.sort_by_int(record => record.time)
  var opened = List<Opened>(), repeats = List<Record>()
  for _, history in records.group_by(record => record.section) {
    opened.append(pair_section(history, records[0].time, edit repeats))
  }

  repeats.sort_by(record => (record.time, record.line))
  Log { occupations: numbered(opened), repeats }
}

// Takes one section's records in order of time. `begin` is the time of the first in the whole file.
fn pair_section(history: [Record], begin: Time, edit repeats: List<Record>) -> List<Opened> {
  seconds = history.chunks_by(record => record.time)
  var opened = List<Opened>()
  if net_changes(seconds[0], history[0].state)[0].state is :clear {
    occupation = Occupation { section: history[0].section, start: begin, is_initial: true }
    opened.push(Opened { occupation, line: history[0].line })
  }

  for second in seconds {
    for record in net_changes(second, if is_occupied(opened) { :clear } else { :occupied }) {
      was_occupied = is_occupied(opened)
      if was_occupied == (record.state is :occupied) { repeats.push(record) }
      if was_occupied {
        opened[opened.size - 1].occupation.end = match record.state {
          :clear => :cleared(record.time)
          :occupied => :unrecorded
        }
      }

      if record.state is :occupied {
        occupation = Occupation { section: record.section, start: record.time }
        opened.push(Opened { occupation, line: record.line })
      }
    }
  }

  opened
}

fn is_occupied(opened: [Opened]) -> Bool {
  opened.last() is some(last) and last.occupation.end is :still_occupied
}

// Reduces a section's records of one second to what they come to, so that a row that was exported
// twice or a relay that bounced as it changed does no harm. If it changed and changed back,
// `expected` came first.
fn net_changes(second: [Record], expected: State) -> List<Record> {
  wanted = second.filter(record => record.state == expected)
  others = second.filter(record => record.state != expected)
  if wanted.size > others.size { return [wanted[0]] }
  if wanted.size < others.size { return [others[0]] }
  [wanted[0], others[0]]
}

// Puts the occupations in the order in which they began, and links those of each section.
fn numbered(take opened: List<Opened>) -> List<Occupation> {
  claim are_linked(result) and result.size == (old opened).size

  opened.sort_by(each => (not each.occupation.is_initial, each.occupation.start, each.line))
  var occupations = List<Occupation>(), latest = Map<Section, Id>()
  for id, each in opened {
    invariant occupations.size == id and are_linked(occupations)
    invariant every section, last in latest { last < id and occupations[last].section == section }
    invariant every i in 0..id {
      latest.get(occupations[i].section) is some(last) and i <= last
    }

    previous: Id? = latest.get(each.occupation.section)
    if previous is some(earlier) { occupations[earlier].next = id }
    occupations.push(Occupation { ..each.occupation, id, previous })
    latest[each.occupation.section] = id
  }

  occupations
}
