// A simulated railway, which knows where its trains really went. It uses none of the program.
import random

// One block. The simulation calls its sections S3-0 and S3-1, and the place at a loop P3.
data Stretch { tracks: Int, seconds: Int }

pub data Visit { block: Int, track: Int, entered: Int, cleared: Int? = none }

pub data Train {
  step: Int,  // 1 going down the line, and -1 going up
  due: Int,
  tail_seconds: Int,
  may_overtake: Bool,
  ready: Int,
  visits: List<Visit> = [],
  booked: (Int, Int)? = none,  // the block and track that it has been given at the next loop
  is_done: Bool = false,
}

pub type Railway { blocks: List<Stretch>, pub readonly trains: List<Train>, rng: random.Rng }

const end_of_day = 6 * 3600

// Runs a day's trains, which leave late and dawdle at random.
pub fn simulate_day(seed: Int) -> Railway {
  var rng = random.new(seed), blocks: List<Stretch> = [Stretch { tracks: 2, seconds: 60 }]
  for _ in 0..rng.between(1, 4) {
    for _ in 0..rng.between(1, 3) {
      blocks.push(Stretch { tracks: 1, seconds: rng.between(60, 240) })
    }

    blocks.push(Stretch { tracks: 2, seconds: 60 })
  }

  trains = List.filled_by(10, i => {
    due = 1000 + i * 600
    Train {
      step: if rng.chance(0.5) { 1 } else { -1 },
      due,
      tail_seconds: rng.between(0, 45),
      may_overtake: rng.chance(0.2),
      ready: due - 120 + rng.below(500),
    }
  })

  var railway = Railway { blocks, trains, rng }
  for now in 0..end_of_day {
    for i in 0..railway.trains.size {
      // Only one train moves in a second, or the records couldn't say which was which.
      train = railway.trains[i]
      if not train.is_done and train.ready <= now and railway.advance(i, now) { break }
    }
  }

  railway
}

// Moves the train on by one block if the signals allow it.
fn Railway.advance(edit self, i: Int, now: Int) -> Bool {
  train = copy @trains[i]
  origin = if train.step > 0 { 0 } else { @blocks.size - 1 }
  block = train.visits.last().map(head => head.block + train.step) else origin
  if not 0 <= block < @blocks.size {
    @trains[i].visits[train.visits.size - 1].cleared = now
    @trains[i].is_done = true
    return true
  }

  booked = train.booked else @book(train, block, now) else return false
  track = if booked.0 == block { booked.1 } else { 0 }
  if @is_occupied(block, track, now) { return false }

  dawdle = if @rng.chance(0.15) { @rng.below(600) } else { @rng.between(-10, 10) }
  edit moving = @trains[i]
  if not moving.visits.is_empty() {
    moving.visits[moving.visits.size - 1].cleared = now + train.tail_seconds
  }

  moving.visits.push(Visit { block, track, entered: now })
  moving.booked = if booked.0 == block { none } else { booked }
  moving.ready = now + @blocks[block].seconds + dawdle
  true
}

// Finds a track at the next loop, if no train is coming the other way.
fn Railway.book(edit self, train: Train, from: Int, now: Int) -> (Int, Int)? {
  var block = from
  while @blocks[block].tracks == 1 { block += train.step }
  var free: List<Int> = [0, 1]
  for other in @trains {
    if other.booked is some((to, _)) and other.step != train.step and block != from {
      if to == from - train.step { return none }
    }

    held = other.booked else other.visits.last().map(head => (head.block, head.track))
    if not other.is_done and held is some((at, track)) and at == block {
      if other.step == train.step and not train.may_overtake { return none }
      free.retain(each => each != track)
    }
  }

  free.retain(track => not @is_occupied(block, track, now))
  (block, try @rng.choice(free))
}

fn Railway.is_occupied(self, block: Int, track: Int, now: Int) -> Bool {
  @trains.any(
    train => train.visits.last_items(2).any(
      visit => visit.block == block and visit.track == track and (visit.cleared else now) >= now
    )
  )
}

pub fn Railway.layout_text(self) -> Text {
  var text = "main,side,place,seconds\n"
  for i, block in @blocks {
    side_and_place = if block.tracks == 2 { "S{i}-1,P{i}" } else { "," }
    text.add("S{i}-0,{side_and_place},{block.seconds}\n")
  }

  text
}

fn stamp(seconds: Int) -> Text { "{Moment.from_seconds(seconds)}".trim_suffix("Z") }

pub fn Railway.records_text(self) -> Text {
  var text = "time,section,state\n"
  for visit in @trains.flat_map(train => train.visits) {
    text.add("{stamp(visit.entered)},S{visit.block}-{visit.track},occupied\n")
    if visit.cleared is some(time) {
      text.add("{stamp(time)},S{visit.block}-{visit.track},clear\n")
    }
  }

  text
}

// Lists two trains in three, under their positions in `trains`.
pub fn Railway.timetable_text(self) -> Text {
  var text = "train,from,to,departs\n"
  for i, train in @trains {
    route = if train.step > 0 { "P0,P{@blocks.size - 1}" } else { "P{@blocks.size - 1},P0" }
    if i % 3 != 2 { text.add("{i},{route},{stamp(train.due)}\n") }
  }

  text
}
