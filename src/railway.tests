// A simulated railway, which knows where its trains really went. It uses none of the program.
import random

// One block. The simulation calls its sections S3-0 and S3-1, and the place at a loop P3.
pub data Block { tracks: Int, seconds: Int, is_place: Bool = false, has_crossover: Bool = false }

pub data Visit { block: Int, track: Int, entered: Int, cleared: Int? = none }

// A block and a track.
type Spot = (Int, Int)

// A run in one direction, under one name.
pub data Trip {
  name: Text?,  // none if the timetable doesn't list it
  from: Int,
  to: Int,
  due: List<Int>,     // when it should leave each block
  stop: Int? = none,  // the block of its booked stop
}

// 1 going down the line, and -1 going up.
pub fn Trip.step(self) -> Int { (@to - @from).sign() }

pub data Train {
  trips: List<Trip>,  // each begins where the last one ended
  tail_seconds: Int,
  may_overtake: Bool,
  ready: Int,
  trip: Size = 0,  // the one that it's on
  visits: List<Visit> = [],
  route: List<Spot> = [],  // what's left of the way that it has been given to the next place
  is_done: Bool = false,
}

fn Train.step(self) -> Int { @trips[@trip].step() }

pub type Railway {
  pub readonly blocks: List<Block>,
  pub readonly trains: List<Train>,
  kind: Kind,
  rng: random.Rng,
}

// A plain day's trains run from end to end of a single line with loops. A mixed day adds double
// track, crossovers, booked stops, and trains that start, end and turn back anywhere. On a crowded
// one, two trains may also move so close together that the records can't tell them apart.
pub type Kind = plain | mixed | crowded

// Within this many seconds, the longest tail and the longest gap, two moves are made together.
pub const together = 75

const end_of_day = 6 * 3600

// Runs a day's trains, which leave late and dawdle at random.
pub fn simulate_day(seed: Int, kind: Kind) -> Railway {
  var rng = random.new(seed)
  blocks = draw_line(kind, edit rng)
  trains = List.filled_by(10, i => {
    due = 1000 + i * 600
    Train {
      trips: draw_trips(kind, blocks, i, due, edit rng),
      tail_seconds: rng.between(0, 45),
      may_overtake: rng.chance(0.2),
      ready: due - 120 + rng.below(500),
    }
  })

  var railway = Railway { blocks, trains, kind, rng }
  for now in 0..end_of_day {
    if railway.trains.all(train => train.is_done) { break }
    for i in 0..railway.trains.size {
      // Only one train moves in a second, or the records couldn't say which was which.
      train = railway.trains[i]
      if not train.is_done and train.ready <= now and railway.advance(i, now) { break }
    }
  }

  railway
}

fn draw_line(kind: Kind, edit rng: random.Rng) -> List<Block> {
  loop_block = Block { tracks: 2, seconds: 60, is_place: true }
  var blocks: List<Block> = [loop_block]
  for _ in 0..rng.between(1, 4) {
    double_share = if kind is not :plain and rng.chance(0.4) { 0.8 } else { 0.0 }
    for _ in 0..rng.between(1, 3) {
      tracks = if rng.chance(double_share) { 2 } else { 1 }
      blocks.push(Block { tracks, seconds: rng.between(60, 240) })
    }

    blocks.push(loop_block)
  }

  for i in 1..blocks.size {
    blocks[i].has_crossover =
      blocks[i - 1].tracks == 2 and blocks[i].tracks == 2 and rng.chance(0.4)
  }

  blocks
}

fn draw_trips(
  kind: Kind,
  blocks: [Block],
  train: Int,
  due: Int,
  edit rng: random.Rng,
) -> List<Trip> {
  if kind is :plain {
    (from, to) = if rng.chance(0.5) { (0, blocks.size - 1) } else { (blocks.size - 1, 0) }
    return [plan(blocks, if train % 3 == 2 { none } else { "{train}" }, from, to, due, none)]
  }

  places = List.filled_by(blocks.size, i => i).filter(i => blocks[i].is_place)
  var trips = List<Trip>(), from = places[rng.below(places.size)], departure = due
  for letter in ["a", "b", "c"] {
    to = rng.choice(places.filter(place => place != from)) else panic("a line has two ends")
    on_the_way = places.filter(place => min(from, to) < place < max(from, to))
    stop = if rng.chance(0.4) { rng.choice(on_the_way) } else { none }

    // A whole route is left out of the timetable, so that its trains can't be taken for others.
    is_listed = from != 0 or to != places[1]
    trip = plan(blocks, if is_listed { "{train}{letter}" } else { none }, from, to, departure, stop)
    if trips.last()?.step() == trip.step() { break }
    trips.push(trip)
    if rng.chance(0.5) { break }
    from = to
    departure = trip.due[trip.due.size - 1] + rng.between(60, 600)
  }

  trips
}

fn plan(blocks: [Block], take name: Text?, from: Int, to: Int, departure: Int, stop: Int?) -> Trip {
  var trip = Trip { name, from, to, due: [departure], stop }
  for k in 1..(to - from).abs() {
    block = from + k * trip.step()
    trip.due.push(trip.due[k - 1] + blocks[block].seconds + if block == stop { 240 } else { 0 })
  }

  trip
}

// Moves the train on by one block if the signals allow it.
fn Railway.advance(edit self, i: Int, now: Int) -> Bool {
  train = copy @trains[i]
  trip = train.trips[train.trip]
  if train.visits.last()?.block == trip.to {
    if @is_too_close(i, none, now) { return false }
    @trains[i].visits[train.visits.size - 1].cleared = now
    @trains[i].is_done = true
    return true
  }

  block = train.visits.last().map(head => head.block + trip.step()) else trip.from
  route = if train.route.is_empty() {
    @book(train, block, now) else return false
  } else {
    train.route
  }

  track = route[0].1
  if @is_occupied(block, track, now) or @is_too_close(i, block, now) { return false }

  dawdle = if @rng.chance(0.15) { @rng.below(600) } else { @rng.between(-10, 10) }
  edit moving = @trains[i]
  if not moving.visits.is_empty() {
    moving.visits[moving.visits.size - 1].cleared = now + train.tail_seconds
  }

  moving.visits.push(Visit { block, track, entered: now })
  moving.route = route[1..]
  moving.ready = now + @blocks[block].seconds + dawdle
  if block == trip.stop {
    moving.ready = max(moving.ready, trip.due[(block - trip.from).abs()])
  }

  if block == trip.to and train.trips.get(train.trip + 1) is some(next) {
    moving.trip += 1
    moving.ready = max(moving.ready, next.due[0])
  }

  true
}

// Finds a way to a free track at the next place, on which no train is coming the other way.
fn Railway.book(edit self, train: Train, from: Int, now: Int) -> List<Spot>? {
  var routes = @routes(train.visits.last()?.track, from, train.step())
  for other in @trains {
    head = other.visits.last() else continue
    if other.is_done { continue }
    held = [(head.block, head.track)] + other.route
    end = held[held.size - 1]
    routes.retain(route => {
      goal = route[route.size - 1]
      if other.step() != train.step() { return not route.any(spot => held.has(spot)) }
      end != goal and (end.0 != goal.0 or train.may_overtake)
    })
  }

  routes.retain(route => not @is_occupied(route[route.size - 1].0, route[route.size - 1].1, now))
  @rng.choice(routes)
}

// Lists every way from a block to the next place, for a train that comes from this track.
fn Railway.routes(self, track: Int?, block: Int, step: Int) -> List<List<Spot>> {
  var found = List<List<Spot>>()
  for next in 0..@blocks[block].tracks {
    if track is some(last) and last != next and not @has_points(block - step, block) { continue }
    onward: List<List<Spot>> = if @blocks[block].is_place {
      [[]]
    } else {
      @routes(next, block + step, step)
    }

    found.append(onward.map(rest => [(block, next)] + rest))
  }

  found
}

fn Railway.has_points(self, a: Int, b: Int) -> Bool {
  @blocks[a].tracks == 1 or @blocks[b].tracks == 1 or @blocks[max(a, b)].has_crossover
}

// Whether another train has just entered the block that this one would, or left the one it's in. A
// train that joins or leaves the line also needs the blocks on both sides to be quiet.
fn Railway.is_too_close(self, i: Int, to: Int?, now: Int) -> Bool {
  if @kind is not :mixed { return false }
  from = @trains[i].visits.last()?.block
  if from is some(a) and to is some(b) and not @has_points(a, b) { return false }

  shunted = if from is none { to } else if to is none { from } else { none }
  for j, other in @trains {
    if j == i { continue }
    recent = other.visits.last_items(3)
    for k, visit in recent {
      left = recent.get(k + 1)?.entered else visit.cleared
      if visit.block == to and visit.entered >= now - together { return true }
      if visit.block == from and (left else 0) >= now - together { return true }
      if shunted is some(block)
          and (visit.block - block).abs() == 1
          and (left else now) >= now - together {
        return true
      }
    }
  }

  false
}

fn Railway.is_occupied(self, block: Int, track: Int, now: Int) -> Bool {
  @trains.any(
    train => train.visits.last_items(2).any(
      visit => visit.block == block and visit.track == track and (visit.cleared else now) >= now
    )
  )
}

pub fn Railway.layout_text(self) -> Text {
  var text = "main,side,place,seconds,crossover\n"
  for i, block in @blocks {
    side = if block.tracks == 2 { "S{i}-1" } else { "" }
    place = if block.is_place { "P{i}" } else { "" }
    text.add(
      "S{i}-0,{side},{place},{block.seconds},{if block.has_crossover { "yes" } else { "" }}\n"
    )
  }

  text
}

fn stamp(seconds: Int) -> Text { "{Moment.from_seconds(seconds)}".trim_suffix("Z") }

pub fn Visit.records_text(self) -> Text {
  "{stamp(@entered)},S{@block}-{@track},occupied\n"
    + (@cleared.map(time => "{stamp(time)},S{@block}-{@track},clear\n") else "")
}

pub fn Railway.records_text(self) -> Text {
  visits = @trains.flat_map(train => train.visits)
  "time,section,state\n" + visits.map(visit => visit.records_text()).join("")
}

pub fn Railway.timetable_text(self) -> Text {
  var text = "train,from,to,departs\n"
  for trip in @trains.flat_map(train => train.trips) {
    name = trip.name else continue
    text.add("{name},P{trip.from},P{trip.stop else trip.to},{stamp(trip.due[0])}\n")
    if trip.stop is some(stop) {
      text.add("{name},P{stop},P{trip.to},{stamp(trip.due[(stop - trip.from).abs()])}\n")
    }
  }

  text
}
