// Finds what kept each train from moving on, by looking at the section that it entered next.
import ./clock { Time }
import ./journeys { Journey }
import ./records { Id, Occupation }

// A train that leaves within this many seconds of its way being clear was waiting for that.
const prompt_start = 180

// One stay of one journey, by their positions. It also says how far that train had got.
pub data Step { journey: Size, stay: Size }

pub fn end_of(journey: Size, all: [Journey]) -> Step {
  Step { journey, stay: all[journey].stays.size - 1 }
}

pub type Cause =
  | train(Step)      // another train was in the way, in this stay of its own
  | inbound(Step)    // the train was still on its previous journey, which ended with this stay
  | unexplained(Id)  // the section ahead was occupied by no train

pub data Hold { cause: Cause, from: Time, until: Time }

// Says which journey each occupation belongs to.
pub type Movements {
  pub readonly occupations: [Occupation],
  pub readonly journeys: [Journey],
  arrivals: List<Step?>,    // by Id, the journey that moved into it
  departures: List<Step?>,  // and the one that moved out of it
}
  claim are_from(@journeys, @occupations)
  claim are_indexed(@arrivals, @departures, @occupations.size, @journeys)
  claim every journey in @journeys {
    every stay in journey.stays {
      @arrivals[stay.id] is not none or @departures[stay.id] is not none
    }
  }

// The journeys are made of these occupations.
pub spec fn are_from(all: [Journey], occupations: [Occupation]) -> Bool {
  records.are_linked(occupations) and every journey in all {
    every stay in journey.stays { occupations.get(stay.id) == stay }
  }
}

pub spec fn stay_at(all: [Journey], journey: Int, stay: Int) -> Occupation? {
  try (try all.get(journey)).stays.get(stay)
}

spec fn are_indexed(arrivals: [Step?], departures: [Step?], size: Int, all: [Journey]) -> Bool {
  arrivals.size == size and departures.size == size and every id in 0..size {
    (if arrivals[id] is some(step) {
      step.stay > 0 and stay_at(all, step.journey, step.stay)?.id == id
    })
      and if departures[id] is some(step) {
        stay_at(all, step.journey, step.stay)?.id == id
          and stay_at(all, step.journey, step.stay + 1) is not none
      }
  }
}

pub fn Movements.new(occupations: [Occupation], all: [Journey]) -> Movements {
  proved require are_from(all, occupations)

  var arrivals: List<Step?> = List.filled(occupations.size, none)
  var departures: List<Step?> = List.filled(occupations.size, none)
  for journey, each in all {
    for stay in 1..each.stays.size {
      invariant stay == 1 or every k in 0..stay {
        arrivals[each.stays[k].id] is not none or departures[each.stays[k].id] is not none
      }

      departures[each.stays[stay - 1].id] = Step { journey, stay: stay - 1 }
      arrivals[each.stays[stay].id] = Step { journey, stay }
    }
  }

  Movements { occupations, journeys: all, arrivals, departures }
}

pub fn Movements.arrival(self, id: Id) -> Step? { @arrivals[id] }

pub fn Movements.departure(self, id: Id) -> Step? { @departures[id] }

pub fn Movements.stay(self, step: Step) -> Occupation { @journeys[step.journey].stays[step.stay] }

// The stay that follows a step, which mustn't be its journey's last.
pub fn Movements.next_stay(self, step: Step) -> Occupation {
  @journeys[step.journey].stays[step.stay + 1]
}

// Where the train in an occupation went next, under any name.
pub fn Movements.following(self, occupation: Occupation) -> Occupation? {
  @next_stay(try @departure(occupation.id))
}

// When the timetable has the train leave this stay.
pub fn Movements.due(self, step: Step) -> Time? {
  (try @journeys[step.journey].service).due[step.stay]
}

// When a cause got out of the way of the train in a stay, or none if it was never in the way. This
// goes by the journeys and the records alone.
pub spec fn Movements.release(self, step: Step, cause: Cause) -> Time? {
  here = try stay_at(@journeys, step.journey, step.stay)
  wanted = try stay_at(@journeys, step.journey, step.stay + 1)
  match cause {
    :train(other) => {
      ahead = try stay_at(@journeys, other.journey, other.stay)
      if ahead.section != wanted.section or ahead.id >= wanted.id { return none }
      if ahead.end is :cleared(time) {
        time
      } else {
        stay_at(@journeys, other.journey, other.stay + 1)?.start
      }
    }
    :inbound(other) => {
      came_in = other.stay > 0 and stay_at(@journeys, other.journey, other.stay) == here
      if step.stay == 0 and came_in { here.start } else { none }
    }
    :unexplained(id) => {
      ahead = try @occupations.get(id)
      if ahead.section != wanted.section
          or ahead.id >= wanted.id
          or journeys.is_in(ahead, @journeys) {
        return none
      }

      if ahead.end is :cleared(time) { time } else { none }
    }
  }
}

// Lists what held a train in a stay, in order of time. None of the holds overlap.
pub fn Movements.holds(self, step: Step) -> List<Hold> {
  require step.stay + 1 < @journeys[step.journey].stays.size  // Nothing holds it in its last.
  claim every hold in result {
    @release(step, hold.cause) is some(time) and hold.until <= time
  }

  // A fault may divide a wait, but each cause's last hold ends exactly when it got out of the way.
  claim every i, hold in result {
    if is_last_for_its_cause(result, i) { @release(step, hold.cause) == hold.until }
  }

  claim every hold in result { hold.cause is :inbound(_) or @stay(step).start <= hold.from }

  stay = @stay(step)
  due = @due(step)
  inbound = if step.stay == 0 { @arrival(stay.id) } else { none }
  var holds = List<Hold>()
  if inbound is some(previous) and due is some(time) and time < stay.start {
    holds.push(Hold { cause: :inbound(previous), from: time, until: stay.start })
  }

  obstacles = @obstacles(step)
    .filter(each => not (each.cause is :train(other) and other.journey == inbound?.journey))
  last = obstacles.last() else return holds

  // A train that stood on long after its way was clear had reasons of its own, and the others
  // answer only for the time that they were in front of it. Otherwise it was waiting for them to
  // come, too.
  was_waiting = @next_stay(step).start <= max(last.until, due else last.until) + prompt_start
  holds + spread(obstacles, stay.start, was_waiting)
}

spec fn is_last_for_its_cause(holds: [Hold], at: Int) -> Bool {
  require 0 <= at < holds.size

  every later in at + 1..holds.size { holds[later].cause != holds[at].cause }
}

spec fn is_part_of(hold: Hold, obstacles: [Hold]) -> Bool {
  any obstacle in obstacles {
    hold.cause == obstacle.cause and hold.until <= obstacle.until
  }
}

// Turns obstacles into holds. If the train was waiting, the gap before each obstacle goes to the
// next train to come. A fault never answers for more than its own time.
fn spread(obstacles: [Hold], arrived: Time, was_waiting: Bool) -> List<Hold> {
  proved require every obstacle in obstacles { obstacle.until > arrived }
  claim every hold in result { arrived <= hold.from and is_part_of(hold, obstacles) }
  claim every i, hold in result {
    if is_last_for_its_cause(result, i) {
      any obstacle in obstacles {
        hold.cause == obstacle.cause and hold.until == obstacle.until
      }
    }
  }

  var holds = List<Hold>(), awaited: Hold? = none
  for i, obstacle in reverse obstacles {
    invariant if awaited is some(train) {
      obstacles.has(train) and any hold in holds { hold.cause == train.cause }
    }

    invariant every j, hold in holds {
      (any k in 0..j { holds[k].cause == hold.cause })
        or any each in obstacles { hold.cause == each.cause and hold.until == each.until }
    }

    since = if i == 0 { arrived } else { obstacles[i - 1].until }
    if was_waiting and obstacle.cause is :train(_) {
      awaited = obstacle
      holds.push(Hold { ..obstacle, from: since })
    } else {
      holds.push(Hold { ..obstacle, from: max(since, obstacle.from) })
      if awaited is some(train) and since < obstacle.from {
        holds.push(Hold { cause: train.cause, from: since, until: min(obstacle.from, train.until) })
      }
    }
  }

  holds.reversed()
}

// Lists the spells for which the section ahead was occupied during a stay.
fn Movements.obstacles(self, step: Step) -> List<Hold> {
  claim every hold in result {
    @release(step, hold.cause) == hold.until and hold.until > @stay(step).start
  }

  arrived = @stay(step).start
  var found = List<Hold>(), at = @next_stay(step).previous
  while at is some(id) {
    invariant if at is some(i) {
      i < @next_stay(step).id and @occupations[i].section == @next_stay(step).section
    }

    invariant every hold in found {
      @release(step, hold.cause) == hold.until and hold.until > arrived
    }

    ahead = @occupations[id]
    if @vacated(ahead) is some(until) and until > arrived {
      cause: Cause =
        (@departure(id) else @arrival(id)).map(other => Cause.train(other)) else :unexplained(id)
      found.push(Hold { cause, from: ahead.start, until })
    }

    at = if ahead.start > arrived { ahead.previous } else { none }
  }

  found.reversed()
}

// If the clear was lost, the nearest thing known is when its train entered the next section.
fn Movements.vacated(self, occupation: Occupation) -> Time? {
  occupation.cleared() else @following(occupation)?.start
}
