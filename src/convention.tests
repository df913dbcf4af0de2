// What --causes should print, worked out slowly from the journeys' changes by the rules in
// NOTES.md. It uses none of the code that shares out or ranks.
import ./clock
import ./holds { Cause, Movements }
import ./journeys { Traffic }
import ./layout { Layout }
import ./ledger { Delay, Ledger }
import ./records { Log }

data Original { time: Int, wording: Text, place: Text, row: Text }

// A train that has come some way. It has an item in `seconds` for each second that it's late.
data Carried { lateness: Int = 0, seconds: List<Original> = [], direct: Set<Original> = Set() }

type Model {
  line: read Layout,
  log: read Log,
  traffic: read Traffic,
  ledgers: List<Ledger?>,
  late: Int,
  known: Map<(Int, Int), Carried> = Map(),
}

// Puts the seconds of the largest share first.
fn largest_first(seconds: [Original]) -> List<Original> {
  seconds
    .group_by(each => (each.time, each.wording))
    .values()
    .sorted_by(share => (-share.size, share[0].time, share[0].wording[..]))
    .flat_map(share => share)
}

fn Model.name(self, journey: Int) -> Text {
  @traffic.journeys[journey].service?.name
    else "unlisted #{@traffic.journeys[..journey + 1].count(each => each.service is none)}"
}

fn Model.place(self, block: Int) -> Text { @line.blocks[block].place else @line.blocks[block].main }

fn Model.original(self, journey: Int, stay: Int, what: Str, row: Str) -> Original {
  stays = @traffic.journeys[journey].stays
  place = @place(stays[stay].section.block)
  wording = "{@name(journey)} at {place}, {what}"
  Original { time: stays[stay + 1].start, wording, place, row }
}

fn Carried.lose(edit self, seconds: Int, cause: Original) {
  for _ in 0..seconds {
    @lateness += 1
    if @lateness > 0 {
      @seconds.push(cause)
      @direct.add(cause)
    }
  }
}

fn Model.copies(self, train: Carried) -> List<Original> {
  if train.lateness < @late { [] } else { largest_first(train.seconds) }
}

// A wait that has only faults between it and a wait for the same train is a part of that one.
fn rejoined(delays: [Delay]) -> List<Delay> {
  var changes = List<Delay>()
  for delay in delays {
    if delay.cause is :train(other)
        and changes.find_last_where(each => each.cause is not :unexplained(_)) is some(at)
        and changes[at].cause is :train(earlier)
        and earlier.journey == other.journey {
      changes[at].seconds += delay.seconds
    } else {
      changes.push(delay)
    }
  }

  changes
}

// A named train as it entered one of its stays.
fn Model.entering(edit self, journey: Int, next: Int) -> Carried {
  if next == 0 { return Carried {} }
  if @known.get((journey, next)) is some(train) { return train }

  stay = next - 1
  entry = copy (@ledgers[journey] else panic("it's named")).entries[stay]
  var train = @entering(journey, stay)
  if entry.own < 0 {
    train.lateness += entry.own
    train.seconds = largest_first(train.seconds).first_items(max(train.lateness, 0))
  }

  train.lateness += entry.early_running
  for delay in rejoined(entry.delays) {
    @hold(edit train, journey, stay, delay.cause, delay.seconds)
  }

  if entry.own > 0 {
    what = if stay == 0 { "leaving late" } else { "losing time" }
    train.lose(entry.own, @original(journey, stay, what, @name(journey)))
  }

  expect train.lateness == entry.lateness and train.seconds.size == max(entry.lateness, 0)
  @known[(journey, next)] = train
  train
}

fn Model.hold(edit self, edit train: Carried, journey: Int, stay: Int, cause: Cause, seconds: Int) {
  match cause {
    :unexplained(id) => {
      fault = @log.occupations[id]
      wording = "unexplained occupancy of {@line.name(fault.section)}"
      place = @place(fault.section.block)
      train.lose(seconds, Original { time: fault.start, wording, place, row: "(unexplained)" })
    }
    :train(other) | :inbound(other) => {
      is_inbound = cause is :inbound(_)
      what = "{if is_inbound { "coming in as" } else { "waiting for" }} {@name(other.journey)}"
      if @ledgers[other.journey] is none {
        train.lose(seconds, @original(journey, stay, what, "(unlisted)"))
        return
      }

      needed = @traffic.journeys[journey].stays[if is_inbound { stay } else { stay + 1 }].section
      way = @traffic.journeys[other.journey].stays.map(each => each.section)
      there = way.find(needed) else panic("it was in the way")
      theirs = @entering(other.journey, min(there + 1, way.size - 1))
      copied = copy (@copies(theirs) + @copies(train)).first_items(seconds)
      train.seconds.extend(copied)
      train.lateness += copied.size
      train.lose(seconds - copied.size, @original(journey, stay, what, "(other waits)"))
    }
  }
}

// One second of a late arrival.
data Second { cause: Original, journey: Int, is_knock_on: Bool }

fn table_of(heading: Str, all: [Second], label: fn(Original) -> Text) -> List<Text> {
  if all.is_empty() { return ["none"] }
  rows = all
    .group_by(each => label(each.cause))
    .entry_list()
    .sorted_by(row => (-row.value.size, row.key[..]))
    .map(row => {
      causes = Set.of(row.value.map(each => each.cause)).size
      knock_on = row.value.count(each => each.is_knock_on)
      "{row.key} {causes} {clock.length(row.value.size)} {clock.length(knock_on)}"
    })

  ["{heading} causes total knock-on"] + rows
}

fn Model.paragraphs(self, all: [Second]) -> List<Text> {
  if all.is_empty() { return ["none"] }
  var lines = List<Text>()
  for total in largest_first(all.map(each => each.cause)).chunks_by(each => each) {
    cause = total[0]
    if not lines.is_empty() { lines.push("") }
    lines.push(
      "{clock.length(total.size)} from {cause.wording}, at {clock.date_and_time(cause.time)}"
    )
    for journey, share in all.filter(each => each.cause == cause).group_by(each => each.journey) {
      end = @traffic.journeys[journey].last_stay()
      late = clock.length(all.count(each => each.journey == journey))
      lines.push(
        "{clock.length(share.size)} {@name(journey)} reached {@place(end.section.block)} {late} late"
          + ", at {clock.date_and_time(end.start)}"
      )
    }
  }

  lines
}

// Returns the lines, with single spaces between the words.
pub fn ranking(line: Layout, traffic: Traffic, log: Log, late: Int) -> List<Text> {
  movements = Movements(log.occupations, traffic.journeys)
  ledgers = List.filled_by(traffic.journeys.size, i => ledger.of_journey(movements, line, i))
  var model = Model { line, log, traffic, ledgers, late }
  var all = List<Second>(), arrived = 0, were_late = 0, unfinished = 0
  all_journeys = List.filled_by(traffic.journeys.size, i => i)
  for journey in all_journeys.sorted_by(i => traffic.journeys[i].last_stay().id) {
    run = traffic.journeys[journey]
    service = run.service else continue
    if service.destination != run.last_stay().section.block {
      unfinished += 1
      continue
    }

    arrived += 1
    train = model.entering(journey, run.stays.size - 1)
    if train.lateness < late { continue }
    were_late += 1
    all.append(train.seconds.map(cause => Second {
      cause,
      journey,
      is_knock_on: not train.direct.has(cause),
    }))
  }

  summary = "{were_late} of {arrived} arrivals late, by {clock.length(all.size)} in all. "
    + "Not counted: {unfinished} unfinished, {traffic.unseen.size} not seen."
  [summary, "", "BY TRAIN"]
    + table_of("train", all, cause => cause.row)
    + ["", "BY PLACE"]
    + table_of("place", all, cause => cause.place)
    + ["", "CAUSES"]
    + model.paragraphs(all)
}
