// Finds where two trains stood side by side and got past each other.
import ./holds { Movements, Step }
import ./journeys { Journey }
import ./layout { Layout, Track }
import ./moves
import ./records { Id }

pub type Kind = crossing | overtaking

pub data Meeting {
  kind: Kind,
  first: Step,   // the train that was there first
  second: Step,  // the one that came in or appeared beside it
  // The seconds for which the second kept the first standing, or none if the first is still there
  // when the records end.
  waited: Int?,
}

// The seconds that a train stood for each occupation of the section ahead.
type Waits = Map<Id, Int>

// The two trains were on the two tracks of one block.
spec fn is_side_by_side(met: Meeting, all: [Journey]) -> Bool {
  holds.stay_at(all, met.first.journey, met.first.stay) is some(first)
    and holds.stay_at(all, met.second.journey, met.second.stay) is some(second)
    and first.section.block == second.section.block
    and first.section.track != second.section.track
}

// Returns the meetings in order of time.
pub fn find(movements: Movements, line: Layout) -> List<Meeting> {
  claim every met in result { is_side_by_side(met, movements.journeys) }

  var found = List<Meeting>(), latest = Map<(Size, Track), Id>()
  var waits = Map<Step, Waits>()  // kept, since a stabled train may meet thousands in one stay
  for occupation in movements.occupations {
    invariant every met in found { is_side_by_side(met, movements.journeys) }
    invariant every key, id in latest {
      movements.occupations.get(id) is some(each)
        and (each.section.block, each.section.track) == key
    }

    section = occupation.section
    other_track: Track = if section.track is :main { :side } else { :main }
    if latest.get((section.block, other_track)) is some(beside)
        and (movements.departure(beside) else still_on_its_way(movements, beside)) is some(first)
        and coming(movements, occupation.id) is some(second)
        and kind_of(movements, first, second) is some(kind) {
      waited = movements.departure(beside).map(_ => {
        stood = waits.get_or_insert_by(first, () => waits_in(movements, line, first))
        way_through(movements, second).sum(id => stood.get(id) else 0)
      })

      // A train may stand at its origin for hours while others come and go.
      if first.stay > 0 or waited != 0 { found.push(Meeting { kind, first, second, waited }) }
    }

    latest[(section.block, section.track)] = occupation.id
  }

  found
}

// The step of the train that came into an occupation, or first appeared in it. One that's there
// from before the records may have been there first, so it isn't taken to appear.
fn coming(movements: Movements, id: Id) -> Step? {
  if movements.occupations[id].is_initial { return none }
  movements.arrival(id) else movements.departure(id)
}

// The step of a named train that's short of its destination, and is in this occupation when the
// records end. Any other train that never leaves may have ended its run there.
fn still_on_its_way(movements: Movements, id: Id) -> Step? {
  step = try movements.arrival(id)
  journey = movements.journeys[step.journey]
  is_short = journey.service is not none and not journey.has_arrived()
  if is_short and movements.stay(step).end is :still_occupied { step } else { none }
}

fn kind_of(movements: Movements, first: Step, second: Step) -> Kind? {
  if has_left(movements, first, movements.stay(second).id) { return none }

  passing = movements.journeys[second.journey]
  if passing.direction() != movements.journeys[first.journey].direction() {
    // One that only appears there was never in front of the other.
    return if second.stay > 0 { :crossing } else { none }
  }

  // The train may go on under another name, but not back.
  onward = try movements.departure(movements.stay(second).id)
  goes_on = movements.journeys[onward.journey].direction() == passing.direction()
  if goes_on and not has_left(movements, first, movements.next_stay(onward).id) {
    :overtaking
  } else {
    none
  }
}

// Whether a train had moved on from this stay once an occupation had begun.
fn has_left(movements: Movements, step: Step, moment: Id) -> Bool {
  movements.following(movements.stay(step)) is some(next) and next.id <= moment
}

// Counts from when the train could have gone on, had it not stopped. At its origin, that's when it
// was due to leave.
fn waits_in(movements: Movements, line: Layout, step: Step) -> Waits {
  var waits: Waits = Map()
  ready = if step.stay == 0 {
    movements.due(step) else return waits
  } else {
    moves.run_through_time(movements.stay(step), line)
  }

  for hold in movements.holds(step) {
    :train(other) = hold.cause else continue
    waits.get_or_insert(movements.stay(other).id, 0) += max(hold.until - max(hold.from, ready), 0)
  }

  waits
}

// The occupation from which a train came into this stay, if any, and the one to which it went on,
// whatever its names were. If it came straight back from there, that one belongs to its next
// meeting.
fn way_through(movements: Movements, step: Step) -> List<Id> {
  here = movements.stay(step)
  came_from: List<Id> = if step.stay == 0 {
    []
  } else {
    [movements.stay(Step { ..step, stay: step.stay - 1 }).id]
  }

  went_to = movements.following(here) else return came_from
  comes_back = movements.following(went_to)?.section.block == here.section.block
  if comes_back { came_from } else { came_from + [went_to.id] }
}
