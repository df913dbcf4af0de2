// A simulated railway, which knows where its trains really went. It uses none of the program.
import random

// One block. The simulation calls its sections S3-0 and S3-1, and the place at a loop P3.
pub data Stretch { tracks: Int, seconds: Int, is_place: Bool = false, has_crossover: Bool = false }

pub data Visit { block: Int, track: Int, entered: Int, cleared: Int? = none }

// A block and a track.
type Spot = (Int, Int)

pub data Train {
  step: Int,  // 1 going down the line, and -1 going up
  due: Int,
  tail_seconds: Int,
  may_overtake: Bool,
  ready: Int,
  visits: List<Visit> = [],
  route: List<Spot> = [],  // what's left of the way that it has been given to the next place
  is_done: Bool = false,
}

pub type Railway {
  pub readonly blocks: List<Stretch>,
  pub readonly trains: List<Train>,
  kind: Kind,
  rng: random.Rng,
}

pub type Kind =
  | plain    // a single line with loops
  | mixed    // double track and crossovers too, and trains far enough apart to be told apart
  | crowded  // the same, but two may cross points together, and then be taken for each other

// Within this many seconds, the longest tail and the longest gap, two moves are made together.
pub const together = 75

const end_of_day = 6 * 3600

// Runs a day's trains, which leave late and dawdle at random.
pub fn simulate_day(seed: Int, kind: Kind) -> Railway {
  var rng = random.new(seed)
  blocks = draw_line(kind, edit rng)
  trains = List.filled_by(10, i => {
    due = 1000 + i * 600
    Train {
      step: if rng.chance(0.5) { 1 } else { -1 },
      due,
      tail_seconds: rng.between(0, 45),
      may_overtake: rng.chance(0.2),
      ready: due - 120 + rng.below(500),
    }
  })

  var railway = Railway { blocks, trains, kind, rng }
  for now in 0..end_of_day {
    for i in 0..railway.trains.size {
      // Only one train moves in a second, or the records couldn't say which was which.
      train = railway.trains[i]
      if not train.is_done and train.ready <= now and railway.advance(i, now) { break }
    }
  }

  railway
}

fn draw_line(kind: Kind, edit rng: random.Rng) -> List<Stretch> {
  loop_block = Stretch { tracks: 2, seconds: 60, is_place: true }
  var blocks: List<Stretch> = [loop_block]
  for _ in 0..rng.between(1, 4) {
    double_share = if kind is not :plain and rng.chance(0.4) { 0.8 } else { 0.0 }
    for _ in 0..rng.between(1, 3) {
      tracks = if rng.chance(double_share) { 2 } else { 1 }
      blocks.push(Stretch { tracks, seconds: rng.between(60, 240) })
    }

    blocks.push(loop_block)
  }

  for i in 1..blocks.size {
    blocks[i].has_crossover =
      blocks[i - 1].tracks == 2 and blocks[i].tracks == 2 and rng.chance(0.4)
  }

  blocks
}

// Moves the train on by one block if the signals allow it.
fn Railway.advance(edit self, i: Int, now: Int) -> Bool {
  train = copy @trains[i]
  origin = if train.step > 0 { 0 } else { @blocks.size - 1 }
  block = train.visits.last().map(head => head.block + train.step) else origin
  if not 0 <= block < @blocks.size {
    @trains[i].visits[train.visits.size - 1].cleared = now
    @trains[i].is_done = true
    return true
  }

  route = if train.route.is_empty() {
    @book(train, block, now) else return false
  } else {
    train.route
  }

  track = route[0].1
  if @is_occupied(block, track, now) { return false }
  if @kind is :mixed and @is_too_close(i, block, now) { return false }

  dawdle = if @rng.chance(0.15) { @rng.below(600) } else { @rng.between(-10, 10) }
  edit moving = @trains[i]
  if not moving.visits.is_empty() {
    moving.visits[moving.visits.size - 1].cleared = now + train.tail_seconds
  }

  moving.visits.push(Visit { block, track, entered: now })
  moving.route = route[1..]
  moving.ready = now + @blocks[block].seconds + dawdle
  true
}

// Finds a way to a free track at the next place, on which no train is coming the other way.
fn Railway.book(edit self, train: Train, from: Int, now: Int) -> List<Spot>? {
  var routes = @routes(train.visits.last()?.track, from, train.step)
  for other in @trains {
    head = other.visits.last() else continue
    if other.is_done { continue }
    held = [(head.block, head.track)] + other.route
    end = held[held.size - 1]
    routes.retain(route => {
      goal = route[route.size - 1]
      if other.step != train.step { return not route.any(spot => held.has(spot)) }
      end != goal and (end.0 != goal.0 or train.may_overtake)
    })
  }

  routes.retain(route => not @is_occupied(route[route.size - 1].0, route[route.size - 1].1, now))
  @rng.choice(routes)
}

// Lists every way from a block to the next place, for a train that comes from this track.
fn Railway.routes(self, track: Int?, block: Int, step: Int) -> List<List<Spot>> {
  var found = List<List<Spot>>()
  for next in 0..@blocks[block].tracks {
    if track is some(last) and last != next and not @has_points(block - step, block) { continue }
    onward: List<List<Spot>> = if @blocks[block].is_place {
      [[]]
    } else {
      @routes(next, block + step, step)
    }

    found.append(onward.map(rest => [(block, next)] + rest))
  }

  found
}

fn Railway.has_points(self, a: Int, b: Int) -> Bool {
  @blocks[a].tracks == 1 or @blocks[b].tracks == 1 or @blocks[max(a, b)].has_crossover
}

// Whether another train has just entered the block that this one would, or left the one it's in.
fn Railway.is_too_close(self, i: Int, block: Int, now: Int) -> Bool {
  from = @trains[i].visits.last()?.block
  if from is some(last) and not @has_points(last, block) { return false }
  for j, other in @trains {
    recent = other.visits.last_items(3)
    for k, visit in recent {
      if j == i or visit.entered < now - together { continue }
      if visit.block == block or (k > 0 and recent[k - 1].block == from) { return true }
    }
  }

  false
}

fn Railway.is_occupied(self, block: Int, track: Int, now: Int) -> Bool {
  @trains.any(
    train => train.visits.last_items(2).any(
      visit => visit.block == block and visit.track == track and (visit.cleared else now) >= now
    )
  )
}

pub fn Railway.layout_text(self) -> Text {
  var text = "main,side,place,seconds,crossover\n"
  for i, block in @blocks {
    side = if block.tracks == 2 { "S{i}-1" } else { "" }
    place = if block.is_place { "P{i}" } else { "" }
    text.add(
      "S{i}-0,{side},{place},{block.seconds},{if block.has_crossover { "yes" } else { "" }}\n"
    )
  }

  text
}

fn stamp(seconds: Int) -> Text { "{Moment.from_seconds(seconds)}".trim_suffix("Z") }

pub fn Railway.records_text(self) -> Text {
  var text = "time,section,state\n"
  for visit in @trains.flat_map(train => train.visits) {
    text.add("{stamp(visit.entered)},S{visit.block}-{visit.track},occupied\n")
    if visit.cleared is some(time) {
      text.add("{stamp(time)},S{visit.block}-{visit.track},clear\n")
    }
  }

  text
}

// Lists two trains in three, under their positions in `trains`.
pub fn Railway.timetable_text(self) -> Text {
  var text = "train,from,to,departs\n"
  for i, train in @trains {
    route = if train.step > 0 { "P0,P{@blocks.size - 1}" } else { "P{@blocks.size - 1},P0" }
    if i % 3 != 2 { text.add("{i},{route},{stamp(train.due)}\n") }
  }

  text
}
