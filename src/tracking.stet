// Chooses, among the possible moves, the ones that the trains made.
//
// Most occupations have one approaching train. Where there are more, as when two trains enter a
// loop together, the closest fit in time is tried first, and moves are then exchanged for as long
// as that explains the records better.
import ./layout { Layout }
import ./moves { Move, Path }
import ./records { Id, Occupation }

// How badly some moves explain the records.
data Doubt {
  loose_ends: Int = 0,  // a train appears or vanishes
  turns: Int = 0,       // a train reverses
  misfit: i128 = 0,
}

fn Doubt.plus(self, other: Doubt, times: Int = 1) -> Doubt {
  Doubt {
    loose_ends: @loose_ends + times * other.loose_ends,
    turns: @turns + times * other.turns,
    misfit: @misfit + times * other.misfit,
  }
}

// A move joins two loose ends and makes at most two turns, so by these weights it's always worth
// making. But trains that follow each other closely aren't all turned around to join two more.
// The misfit only settles ties.
fn Doubt.is_negative(self) -> Bool { (3 * @loose_ends + 2 * @turns, @misfit) < (0, 0) }

// A train that's in neither section is stranger than one that takes this long to cross between
// them.
const long_overlap = 120

// A section clears soon after its train enters the next. The time between is squared so that, of
// two trains that move together, the first to enter is taken to be the first to clear.
fn misfit(from: Occupation, to: Occupation) -> i128 {
  overlap = (from.cleared() else from.start) - to.start
  seconds = i128(if overlap >= 0 { overlap } else { long_overlap - overlap })
  seconds * seconds
}

const max_flicker = 10

// It's over in a few seconds, and far sooner than a train could get through its section.
pub fn is_flicker(occupation: Occupation, line: Layout) -> Bool {
  cleared = occupation.cleared() else return false
  longest = min(max_flicker, line.blocks[occupation.section.block].running_time / 4)
  not occupation.is_initial and cleared - occupation.start <= longest
}

// The moves into and out of one occupation.
data Node {
  sources: List<Id> = [],  // the likely ones
  targets: List<Id> = [],
  before: Id? = none,  // the chosen ones
  after: Id? = none,
}

type Tracker { occupations: [Occupation], nodes: List<Node> }

// Puts each occupation in exactly one path. One that no move explains has a path to itself.
pub fn follow(occupations: [Occupation], line: Layout) -> List<Path> {
  proved require records.are_linked(occupations)
  claim moves.is_partition(result, occupations)

  var possible = moves.possible_moves(occupations)
  possible.sort_by(move => misfit(occupations[move.from], occupations[move.to]))

  likely =
    possible.filter(move => not [move.from, move.to].any(id => is_flicker(occupations[id], line)))
  var tracker = Tracker { occupations, nodes: List.filled(occupations.size, Node {}) }
  for move in likely {
    tracker.nodes[move.from].targets.push(move.to)
    tracker.nodes[move.to].sources.push(move.from)
  }

  // Every change lessens the doubt, so this ends.
  loop {
    var has_changed = false
    for move in likely {
      if tracker.try_move(move, Doubt {}, may_go_on: true) { has_changed = true }
    }

    if not has_changed { break }
  }

  // A flicker gets only the moves that are left over. It does get those, since it may be a train
  // after all, where the layout's running time is only a rough one.
  for move in possible {
    if tracker.nodes[move.from].after is none and tracker.nodes[move.to].before is none {
      tracker.rewire([], [move])
    }
  }

  paths(occupations, tracker.nodes)
}

// Adopts the move if that lessens the doubt, which some changes on trial have added `so_far` to.
//
// Half of a good change can look like a bad one, so with `may_go_on`, the other half is tried
// before giving up. A train that's put on the other track of a loop seems to turn until it leaves
// by that track too. And where three trains have each other's moves, one is left with none.
fn Tracker.try_move(edit self, move: Move, so_far: Doubt, may_go_on: Bool) -> Bool {
  for exchange in @exchanges_for(move) {
    change = so_far.plus(@apply(exchange))
    if change.is_negative() { return true }
    if may_go_on {
      onward = if change.loose_ends == 0 {
        @moves_that_undo_turns(move)
      } else {
        exchange.removed.flat_map(displaced => @rivals(displaced))
      }

      for next in onward {
        if @try_move(next, change, may_go_on: false) { return true }
      }
    }

    @rewire(exchange.added, exchange.removed)
  }

  false
}

data Exchange { removed: List<Move>, added: List<Move> }

// Lists the ways to adopt a move. It displaces up to two others, whose far ends may each take
// another free partner, or one another.
fn Tracker.exchanges_for(self, move: Move) -> List<Exchange> {
  old_target = @nodes[move.from].after
  old_source = @nodes[move.to].before
  if old_target == move.to { return [] }

  var removed = List<Move>(), onward: List<Move?> = [none], inward: List<Move?> = [none]
  if old_source is some(from) {
    removed.push(Move { from, to: move.to })
    for to in @nodes[from].targets {
      if @nodes[to].before is none or old_target == to { onward.push(Move { from, to }) }
    }
  }

  if old_target is some(to) {
    removed.push(Move { from: move.from, to })
    for from in @nodes[to].sources {
      if @nodes[from].after is none { inward.push(Move { from, to }) }
    }
  }

  var exchanges = List<Exchange>()
  for first in onward {
    for second in inward {
      if first is some(a) and second is some(b) and a.to == b.to { continue }
      exchanges.push(Exchange { removed, added: [move] + [first, second].filter_map(each => each) })
    }
  }

  exchanges
}

// If a train turns at either end of this chosen move, lists the rivals of its move on the far side.
fn Tracker.moves_that_undo_turns(self, move: Move) -> List<Move> {
  var rivals = List<Move>()
  if @is_turn(move.from) and @nodes[move.from].before is some(from) {
    rivals.append(@rivals(Move { from, to: move.from }))
  }

  if @is_turn(move.to) and @nodes[move.to].after is some(to) {
    rivals.append(@rivals(Move { from: move.to, to }))
  }

  rivals
}

// Lists the moves that share an end with this one.
fn Tracker.rivals(self, move: Move) -> List<Move> {
  @nodes[move.from].targets.map(to => Move { from: move.from, to })
    + @nodes[move.to].sources.map(from => Move { from, to: move.to })
}

// Makes the exchange, and returns the doubt that it adds.
fn Tracker.apply(edit self, exchange: Exchange) -> Doubt {
  var touched = List<Id>()
  for move in exchange.removed + exchange.added {
    touched.push_unique(move.from)
    touched.push_unique(move.to)
  }

  before = @doubt_about(touched)
  @rewire(exchange.removed, exchange.added)
  @doubt_about(touched).plus(before, times: -1)
}

fn Tracker.rewire(edit self, removed: [Move], added: [Move]) {
  for move in removed {
    @nodes[move.from].after = none
    @nodes[move.to].before = none
  }

  for move in added {
    if @nodes[move.from].after is not none or @nodes[move.to].before is not none {
      panic("a train can't split or merge")
    }

    @nodes[move.from].after = move.to
    @nodes[move.to].before = move.from
  }
}

fn Tracker.doubt_about(self, ids: [Id]) -> Doubt {
  var doubt = Doubt {}
  for id in ids {
    node = @nodes[id]
    if node.after is none { doubt.loose_ends += 1 }
    if node.before is some(before) {
      doubt.misfit += misfit(@occupations[before], @occupations[id])
      if @is_turn(id) { doubt.turns += 1 }
    } else {
      doubt.loose_ends += 1
    }
  }

  doubt
}

fn Tracker.is_turn(self, id: Id) -> Bool {
  (some(before), some(after)) = (@nodes[id].before, @nodes[id].after) else return false
  @occupations[before].section.block == @occupations[after].section.block
}

// Each occupation joins the path of the one that its train came from, or begins a new one.
fn paths(occupations: [Occupation], nodes: [Node]) -> List<Path> {
  proved require records.are_linked(occupations)
  claim moves.is_partition(result, occupations)

  var found = List<Path>(), path_of = List<Size>()
  for id, occupation in occupations {
    // An occupation is only ever in the path that path_of gives, and so never in two.
    invariant every p, path in found {
      every stay in path.stays {
        stay.id < id and occupations[stay.id] == stay and path_of[stay.id] == p
      }
    }

    if nodes[id].before is some(before) {
      found[path_of[before]].advance(occupation)
      path_of.push(path_of[before])
    } else {
      path_of.push(found.size)
      found.push(Path(occupation))
    }
  }

  found
}
