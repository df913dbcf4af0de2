// Finds where two trains stood side by side and got past each other.
import ./holds { Movements, Step }
import ./layout { Layout, Track }
import ./records { Id }

pub type Kind = crossing | overtaking

pub data Meeting {
  kind: Kind,
  first: Step,   // the train that was there first
  second: Step,  // the one that came in beside it
  waited: Int,   // the seconds for which the second kept the first standing
}

// Returns the meetings in order of time.
pub fn find(movements: Movements, line: Layout) -> List<Meeting> {
  var found = List<Meeting>(), latest = Map<(Size, Track), Id>()
  for occupation in movements.occupations {
    section = occupation.section
    other_track: Track = if section.track is :main { :side } else { :main }
    if latest.get((section.block, other_track)) is some(beside)
        and movements.departure(beside) is some(first)
        and movements.arrival(occupation.id) is some(second)
        and meeting(movements, line, first, second) is some(each) {
      found.push(each)
    }

    latest[(section.block, section.track)] = occupation.id
  }

  found
}

fn meeting(movements: Movements, line: Layout, first: Step, second: Step) -> Meeting? {
  kind = try kind_of(movements, first, second)
  waited = waited_for(movements, line, first, second)

  // A train may stand at its origin for hours while others come and go.
  if first.stay == 0 and waited == 0 { return none }
  Meeting { kind, first, second, waited }
}

fn kind_of(movements: Movements, first: Step, second: Step) -> Kind? {
  first_left = movements.next_stay(first).id
  if first_left < movements.stay(second).id { return none }

  passing = movements.journeys[second.journey]
  if passing.direction() != movements.journeys[first.journey].direction() { return :crossing }

  // The train may go on under another name, but not back.
  onward = try movements.departure(movements.stay(second).id)
  goes_on = movements.journeys[onward.journey].direction() == passing.direction()
  if goes_on and movements.next_stay(onward).id < first_left { :overtaking } else { none }
}

// Counts from when the first train could have gone on, had it not stopped. At its origin, that's
// when it was due to leave.
fn waited_for(movements: Movements, line: Layout, first: Step, second: Step) -> Int {
  stay = movements.stay(first)
  ready = if first.stay == 0 {
    movements.due(first) else return 0
  } else {
    stay.start + line.blocks[stay.section.block].running_time
  }

  in_the_way = way_through(movements, second)
  movements.holds(first).sum(hold => {
    if hold.cause is :train(other) and in_the_way.has(movements.stay(other).id) {
      max(hold.until - max(hold.from, ready), 0)
    } else {
      0
    }
  })
}

// The occupation from which a train came into this stay, and the one to which it went on, whatever
// its names were. If it came straight back from there, that one belongs to its next meeting.
fn way_through(movements: Movements, step: Step) -> List<Id> {
  here = movements.stay(step)
  came_from = movements.stay(Step { ..step, stay: step.stay - 1 })
  went_to = movements.following(here) else return [came_from.id]
  comes_back = movements.following(went_to)?.section.block == here.section.block
  if comes_back { [came_from.id] } else { [came_from.id, went_to.id] }
}
