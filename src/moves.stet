// What a train can physically do, and the paths that keep to it.
import ./layout { Track }
import ./records { Id, Occupation }

// A signal may report a section clear this many seconds before it reports the next one occupied.
const max_gap = 30

// Returns true if the train in `from` could be the one that then occupied `to`.
pub fn is_possible(from: Occupation, to: Occupation) -> Bool {
  layout.are_connected(from.section, to.section)
    and is_approaching(from, to)
    and fits_ends(from, to)
}

// The train was there first, and nothing else has entered its section since.
fn is_approaching(from: Occupation, to: Occupation) -> Bool {
  is_replaced = from.next is some(next) and next <= to.id
  from.id < to.id and not to.is_initial and not is_replaced
}

// The train doesn't vanish between the two, and its tail leaves them in order. So a section that
// flickers in front of a standing train isn't taken for that train.
fn fits_ends(from: Occupation, to: Occupation) -> Bool {
  match from.end {
    :cleared(left) => to.start <= left + max_gap and left <= (to.cleared() else left)
    :unrecorded => true
    :still_occupied => to.cleared() is none
  }
}

pub data Move { from: Id, to: Id }

// Lists every move that's possible. Only a section's latest occupation can be approaching, so there
// are at most four into each.
pub fn possible_moves(occupations: [Occupation]) -> List<Move> {
  var found = List<Move>(), latest = Map<(Int, Track), Id>()
  for to, occupation in occupations {
    section = occupation.section
    for block in [section.block - 1, section.block + 1] {
      for track in Track.all {
        if latest.get((block, track)) is some(from) and is_possible(occupations[from], occupation) {
          found.push(Move { from, to })
        }
      }
    }

    latest[(section.block, section.track)] = to
  }

  found
}

// The sections that one train occupied, in order.
pub type Path { pub readonly stays: List<Occupation> }
  claim @stays.size > 0
  claim every i in 1..@stays.size { is_possible(@stays[i - 1], @stays[i]) }

pub fn Path.new(first: Occupation) -> Path { Path { stays: [first] } }

pub fn Path.advance(edit self, next: Occupation) {
  require is_possible(@stays[@stays.size - 1], next)

  @stays.push(next)
}

// A train never jumps a block, changes tracks where there are no points or goes back in time.
pub proof fn a_path_is_connected(path: Path, i: Int) {
  require 1 <= i < path.stays.size

  spec a = path.stays[i - 1].section
  spec b = path.stays[i].section
  claim b.block == a.block + 1 or b.block == a.block - 1
  claim if a.track != b.track {
    if a.block < b.block { b.has_points } else { a.has_points }
  }

  claim path.stays[i - 1].id < path.stays[i].id
}

// To get past each other on one track, two trains would have to exchange sections.
pub proof fn trains_never_exchange_sections(
  a: Occupation,
  a_then: Occupation,
  b: Occupation,
  b_then: Occupation,
) {
  require a.next is some(next) and next <= b_then.id  // b's train later takes a's section
  require b.next is some(next) and next <= a_then.id  // and a's train takes b's
  claim not (is_possible(a, a_then) and is_possible(b, b_then))
}
