// What a train can physically do, and the paths that keep to it.
import ./layout { Layout, Track }
import ./records { Id, Log, Occupation }

// A signal may report a section clear this many seconds before it reports the next one occupied.
const max_gap = 30

// Returns true if the train in `from` could be the one that then occupied `to`.
pub fn is_possible(from: Occupation, to: Occupation) -> Bool {
  layout.are_connected(from.section, to.section)
    and is_approaching(from, to)
    and fits_ends(from, to)
}

// The train was there first, and nothing else has entered its section since.
fn is_approaching(from: Occupation, to: Occupation) -> Bool {
  is_replaced = from.next is some(next) and next <= to.id
  from.id < to.id and not to.is_initial and not is_replaced
}

// The train doesn't vanish between the two, and its tail leaves them in order. So a section that
// flickers in front of a standing train isn't taken for that train.
fn fits_ends(from: Occupation, to: Occupation) -> Bool {
  match from.end {
    :cleared(left) => to.start <= left + max_gap and left <= (to.cleared() else left)
    :unrecorded => true
    :still_occupied => to.cleared() is none
  }
}

// When the train in a stay would have entered the next block, had it not stopped.
pub fn run_through_time(stay: Occupation, line: Layout) -> Int {
  stay.start + line.blocks[stay.section.block].running_time
}

pub data Move { from: Id, to: Id }

// Lists every move that's possible. Only a section's latest occupation can be approaching, so there
// are at most four into each.
pub fn possible_moves(occupations: [Occupation]) -> List<Move> {
  var found = List<Move>(), latest = Map<(Int, Track), Id>()
  for to, occupation in occupations {
    section = occupation.section
    for block in [section.block - 1, section.block + 1] {
      for track in Track.all {
        if latest.get((block, track)) is some(from) and is_possible(occupations[from], occupation) {
          found.push(Move { from, to })
        }
      }
    }

    latest[(section.block, section.track)] = to
  }

  found
}

// The sections that one train occupied, in order.
pub type Path { pub readonly stays: List<Occupation> }
  claim @stays.size > 0
  claim every i in 1..@stays.size { is_possible(@stays[i - 1], @stays[i]) }

pub fn Path.new(first: Occupation) -> Path { Path { stays: [first] } }

pub fn Path.advance(edit self, next: Occupation) {
  require is_possible(@stays[@stays.size - 1], next)

  @stays.push(next)
}

// Each occupation is in exactly one of the paths, and nothing else is.
pub spec fn is_partition(paths: [Path], all: [Occupation]) -> Bool {
  (every occupation in all {
    any path in paths { path.stays.has(occupation) }
  })
    and (every path in paths {
      every stay in path.stays { all.get(stay.id) == stay }
    })
    and every p in 0..paths.size {
      every q in 0..paths.size {
        p == q or every stay in paths[p].stays { not paths[q].stays.has(stay) }
      }
    }
}

// A train never jumps a block, changes tracks where there are no points or goes back in time.
pub proof fn a_path_is_connected(path: Path, i: Int) {
  require 1 <= i < path.stays.size

  spec a = path.stays[i - 1].section
  spec b = path.stays[i].section
  claim b.block == a.block + 1 or b.block == a.block - 1
  claim if a.track != b.track {
    if a.block < b.block { b.has_points } else { a.has_points }
  }

  claim path.stays[i - 1].id < path.stays[i].id
}

// Where a train's front is, once the occupations up to this id have begun.
spec fn Path.front(self, moment: Int) -> Occupation {
  @stays[@stays.find_last_where(stay => stay.id <= moment) else 0]
}

spec fn gap(a: Path, b: Path, moment: Int) -> Int {
  a.front(moment).section.block - b.front(moment).section.block
}

// The train had appeared by `from`, and by `until` nothing else had entered its last section.
spec fn Path.is_followed(self, from: Int, until: Int) -> Bool {
  @stays[0].id <= from and if @stays[@stays.size - 1].next is some(next) { until < next }
}

spec fn are_side_by_side(a: Path, b: Path, moment: Int) -> Bool {
  gap(a, b, moment) == 0 and a.front(moment).section != b.front(moment).section
}

// If one train is behind another and later ahead of it, whether they crossed or it overtook, then
// in between they were in different sections of the same block.
pub proof fn trains_pass_only_side_by_side(
  log: Log,
  paths: [Path],
  a: Size,
  b: Size,
  from: Int,
  until: Int,
) {
  require is_partition(paths, log.occupations) and a < paths.size and b < paths.size
  require from <= until and paths[a].is_followed(from, until) and paths[b].is_followed(from, until)
  require gap(paths[a], paths[b], from) < 0 and gap(paths[a], paths[b], until) > 0
  claim any moment in from..until { are_side_by_side(paths[a], paths[b], moment) }
  decreases until - from

  moves_one_block_at_most(paths[a], from)
  moves_one_block_at_most(paths[b], from)

  // Only one of them moves at a time, by one block, so neither can jump the other.
  prove gap(paths[a], paths[b], from + 1) <= 0
  if gap(paths[a], paths[b], from + 1) < 0 {
    trains_pass_only_side_by_side(log, paths, a, b, from + 1, until)
  } else {
    has_its_section_to_itself(log, paths[a], from + 1, paths[b].front(from + 1))
    has_its_section_to_itself(log, paths[b], from + 1, paths[a].front(from + 1))
  }
}

proof fn moves_one_block_at_most(path: Path, moment: Int) {
  require path.stays[0].id <= moment

  spec then = path.front(moment + 1)
  claim then == path.front(moment)
    or (then.id == moment + 1
      and (then.section.block - path.front(moment).section.block).abs() == 1)
}

// Nothing enters a section while a train's front is in it.
proof fn has_its_section_to_itself(log: Log, path: Path, moment: Int, other: Occupation) {
  require path.is_followed(moment, moment) and other.id <= moment
  require log.occupations.get(other.id) == other
  require every stay in path.stays { log.occupations.get(stay.id) == stay }
  claim if other.section == path.front(moment).section { other.id <= path.front(moment).id }
}
