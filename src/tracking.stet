// Chooses, among the possible moves, the ones that the trains made.
//
// Most occupations have one approaching train. Where there are more, as when two trains enter a
// loop together, the closest fit in time is tried first, and moves are then exchanged for as long
// as that explains the records better.
import ./moves { Move, Path }
import ./records { Id, Occupation }

// How badly some moves explain the records. An earlier field outweighs any amount of a later one.
data Doubt {
  loose_ends: Int = 0,  // a train appears or vanishes
  turns: Int = 0,       // a train reverses
  misfit: i128 = 0,
}

fn Doubt.is_less_than(self, other: Doubt) -> Bool {
  (@loose_ends, @turns, @misfit) < (other.loose_ends, other.turns, other.misfit)
}

// A section clears soon after its train enters the next. The time between is squared so that, of
// two trains that move together, the first to enter is taken to be the first to clear.
fn misfit(from: Occupation, to: Occupation) -> i128 {
  seconds = i128((from.cleared() else from.start) - to.start)
  seconds * seconds
}

// The moves into and out of one occupation.
data Node {
  sources: List<Id> = [],  // the possible ones
  targets: List<Id> = [],
  before: Id? = none,  // the chosen ones
  after: Id? = none,
}

type Tracker { occupations: [Occupation], nodes: List<Node> }

// Puts each occupation in exactly one path. One that no move explains has a path to itself.
pub fn follow(occupations: [Occupation]) -> List<Path> {
  var possible = moves.possible_moves(occupations)
  possible.sort_by(move => misfit(occupations[move.from], occupations[move.to]))

  var tracker = Tracker { occupations, nodes: List.filled(occupations.size, Node {}) }
  for move in possible {
    tracker.nodes[move.from].targets.push(move.to)
    tracker.nodes[move.to].sources.push(move.from)
  }

  // Every change lessens the doubt, so this ends.
  loop {
    var has_changed = false
    for move in possible {
      if tracker.try_move(move) { has_changed = true }
    }

    if not has_changed { return tracker.paths() }
  }
}

// Adopts the move if that lessens the doubt. It displaces up to two others, whose far ends may each
// take another free partner, or one another.
fn Tracker.try_move(edit self, move: Move) -> Bool {
  old_target = @nodes[move.from].after
  old_source = @nodes[move.to].before
  if old_target == move.to { return false }

  var displaced = List<Move>(), onward: List<Move?> = [none], inward: List<Move?> = [none]
  if old_source is some(from) {
    displaced.push(Move { from, to: move.to })
    for to in @nodes[from].targets {
      if @nodes[to].before is none or old_target == to { onward.push(Move { from, to }) }
    }
  }

  if old_target is some(to) {
    displaced.push(Move { from: move.from, to })
    for from in @nodes[to].sources {
      if @nodes[from].after is none { inward.push(Move { from, to }) }
    }
  }

  for first in onward {
    for second in inward {
      if first is some(a) and second is some(b) and a.to == b.to { continue }
      if @exchange_if_better(displaced, [move] + [first, second].filter_map(each => each)) {
        return true
      }
    }
  }

  false
}

fn Tracker.exchange_if_better(edit self, removed: [Move], added: [Move]) -> Bool {
  var touched = List<Id>()
  for move in removed + added {
    touched.push_unique(move.from)
    touched.push_unique(move.to)
  }

  before = @doubt_about(touched)
  @exchange(removed, added)
  if @doubt_about(touched).is_less_than(before) { return true }
  @exchange(added, removed)
  false
}

fn Tracker.exchange(edit self, removed: [Move], added: [Move]) {
  for move in removed {
    @nodes[move.from].after = none
    @nodes[move.to].before = none
  }

  for move in added {
    if @nodes[move.from].after is not none or @nodes[move.to].before is not none {
      panic("a train can't split or merge")
    }

    @nodes[move.from].after = move.to
    @nodes[move.to].before = move.from
  }
}

fn Tracker.doubt_about(self, ids: [Id]) -> Doubt {
  var doubt = Doubt {}
  for id in ids {
    node = @nodes[id]
    if node.after is none { doubt.loose_ends += 1 }
    if node.before is some(before) {
      doubt.misfit += misfit(@occupations[before], @occupations[id])
      if node.after is some(after) and @block(before) == @block(after) { doubt.turns += 1 }
    } else {
      doubt.loose_ends += 1
    }
  }

  doubt
}

fn Tracker.block(self, id: Id) -> Size { @occupations[id].section.block }

fn Tracker.paths(self) -> List<Path> {
  var paths = List<Path>()
  for first, node in @nodes {
    if node.before is not none { continue }
    var path = Path(@occupations[first]), at = first
    while @nodes[at].after is some(next) {
      path.advance(@occupations[next])
      at = next
    }

    paths.push(path)
  }

  paths
}
