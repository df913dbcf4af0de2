// Finds what kept each train from moving on, by looking at the section that it entered next.
import ./clock { Time }
import ./journeys { Journey }
import ./records { Id, Occupation }

// A train that leaves within this many seconds of its way being clear was waiting for that.
const prompt_start = 180

// One stay of one journey, by their positions.
pub data Step { journey: Size, stay: Size }

pub type Cause =
  | train(Step)      // another train was in the way, in this stay of its own
  | inbound(Step)    // the train was still on its previous journey, which ended with this stay
  | unexplained(Id)  // the section ahead was occupied by no train
  | booked_time      // the train was early, and waited for its time

pub data Hold { cause: Cause, from: Time, until: Time }

// Says which journey each occupation belongs to.
pub type Movements {
  pub readonly occupations: [Occupation],
  pub readonly journeys: [Journey],
  arrivals: List<Step?>,    // by Id, the journey that moved into it
  departures: List<Step?>,  // and the one that moved out of it
}

pub fn Movements.new(occupations: [Occupation], all: [Journey]) -> Movements {
  var arrivals: List<Step?> = List.filled(occupations.size, none)
  var departures: List<Step?> = List.filled(occupations.size, none)
  for journey, each in all {
    for stay in 1..each.stays.size {
      departures[each.stays[stay - 1].id] = Step { journey, stay: stay - 1 }
      arrivals[each.stays[stay].id] = Step { journey, stay }
    }
  }

  Movements { occupations, journeys: all, arrivals, departures }
}

pub fn Movements.arrival(self, id: Id) -> Step? { @arrivals[id] }

pub fn Movements.departure(self, id: Id) -> Step? { @departures[id] }

pub fn Movements.stay(self, step: Step) -> Occupation { @journeys[step.journey].stays[step.stay] }

// The stay that follows a step, which mustn't be its journey's last.
pub fn Movements.next_stay(self, step: Step) -> Occupation {
  @journeys[step.journey].stays[step.stay + 1]
}

// When the timetable has the train leave this stay.
pub fn Movements.due(self, step: Step) -> Time? {
  (try @journeys[step.journey].service).due[step.stay]
}

// Lists what held a train in a stay, in order of time. None of the holds overlap.
pub fn Movements.holds(self, step: Step) -> List<Hold> {
  require step.stay + 1 < @journeys[step.journey].stays.size  // Nothing holds it in its last.

  stay = @stay(step)
  due = @due(step)
  inbound = if step.stay == 0 { @arrival(stay.id) } else { none }
  var holds = List<Hold>()
  if inbound is some(previous) and due is some(time) and time < stay.start {
    holds.push(Hold { cause: :inbound(previous), from: time, until: stay.start })
  }

  obstacles = @obstacles(step)
    .filter(each => not (each.cause is :train(other) and other.journey == inbound?.journey))
  last = obstacles.last() else return holds

  // A train that stood on long after its way was clear had reasons of its own, and the others
  // answer only for the time that they were in front of it. Otherwise it was waiting for them to
  // come, too.
  was_waiting = @next_stay(step).start <= max(last.until, due else last.until) + prompt_start
  var since = stay.start
  for obstacle in obstacles {
    from = if was_waiting and obstacle.cause is :train(_) {
      since
    } else {
      max(since, obstacle.from)
    }

    holds.push(Hold { ..obstacle, from })
    since = obstacle.until
  }

  holds
}

// Lists the spells for which the section ahead was occupied during a stay.
fn Movements.obstacles(self, step: Step) -> List<Hold> {
  arrived = @stay(step).start
  var found = List<Hold>(), at = @next_stay(step).previous
  while at is some(id) {
    ahead = @occupations[id]
    if @vacated(ahead) is some(until) and until > arrived {
      cause: Cause =
        (@departure(id) else @arrival(id)).map(other => Cause.train(other)) else :unexplained(id)
      found.push(Hold { cause, from: ahead.start, until })
    }

    at = if ahead.start > arrived { ahead.previous } else { none }
  }

  found.reversed()
}

// If the clear was lost, the nearest thing known is when its train entered the next section.
fn Movements.vacated(self, occupation: Occupation) -> Time? {
  occupation.cleared() else @departure(occupation.id).map(step => @next_stay(step).start)
}
