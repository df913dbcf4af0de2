import random
import ./fixtures
import ./layout
import ./railway { Kind, Railway, Visit, together }

fn followed(spells: Str) -> Text {
  line = fixtures.line()
  paths = follow(fixtures.log(spells).occupations, line)
  paths.map(path => path.stays.map(stay => line.name(stay.section)).join(" ")).join(", ")
}

test "two trains cross at a loop" {
  expect followed("AB 0-255, B2 240-615, BC 300-555, B1 540-615, AB 600-850, BC 600-850")
    == "AB B2 BC, BC B1 AB"
}

test "one train overtakes another" {
  expect followed("AB 0-255, B2 240-915, AB 300-555, B1 540-615, BC 600-850, BC 900-1150")
    == "AB B2 BC, AB B1 BC"
}

test "when two trains enter a loop together, the way that they leave says which took which track" {
  entering = "AB 0-280, BC 10-265, B2 240-415, B1 250-615"
  expect followed("{entering}, BC 400-650, AB 600-850") == "AB B2 BC, BC B1 AB"
  expect followed("{entering}, AB 400-650, BC 600-850") == "AB B1 BC, BC B2 AB"
}

test "a long train keeps its track when a short one enters the other before its tail is in" {
  expect followed("AB 0-280, B2 240-615, BC 260-285, B1 270-415, AB 400-650, BC 600-850")
    == "AB B2 BC, BC B1 AB"
}

test "a train turns back at a platform" {
  expect followed("AB 0-255, A1 240-915, AB 900-1150") == "AB A1 AB"
}

test "a stuck section beside a train's way doesn't capture it" {
  expect followed("AB 0-255, B1 100-900, B2 240-315, BC 300-550") == "AB B2 BC, B1"
}

test "a flicker beside a train isn't taken for it as it enters or leaves a loop" {
  passing = "AB 0-255, B2 240-315, BC 300-550"
  expect followed("{passing}, B1 250-260") == "AB B2 BC, B1"
  expect followed("{passing}, B1 295-305") == "AB B2 BC, B1"
}

test "a flicker isn't taken for a train that turns back" {
  expect followed("AB 0-255, A1 240-915, AB 900-1150, A2 898-903") == "AB A1 AB, A2"
  expect followed("AB 0-255, B2 240-915, AB 900-1150, BC 235-245") == "AB B2 AB, BC"
}

test "a flicker in front of a standing train isn't that train, even if its clear is lost" {
  expect followed("A1 0-, AB 20-25, AB 60-315, B2 300-375, A1 5000-") == "A1 AB B2, AB, A1"
}

test "a train may be quick through a section, if nothing else could be that train" {
  expect followed("A1 0-8, AB 5-255, B2 250-258, BC 255-500, C1 495-503") == "A1 AB B2 BC C1"
}

test "a few seconds in a short section isn't a flicker" {
  line = layout.read("main,side,place,seconds\nAB,,Aby,240\nB1,B2,,5\nBC,,Carr,240\n")
  log = records.read(fixtures.records_text("AB 0-243, B1 220-900, B2 240-248, BC 245-500"), line)
  expect follow(log.occupations, line)[0].stays.map(stay => line.name(stay.section)).join(" ")
    == "AB B2 BC"
}

test "a train that was already in the platform is told from one that arrives" {
  expect followed("A2 -415, AB 0-255, A1 240-420, AB 400-650") == "A2 AB, AB A1"
}

// The simulation found the next three.
test "a train that leaves as soon as another has arrived isn't taken for it" {
  expect followed("AB 0-284, A2 148-316, A1 239-294, AB 285-498") == "AB A1, A2 AB"
}

test "trains that follow each other closely aren't turned around" {
  first = "AB 93-309, B1 299-1012, BC 1002-1575"
  second = "A1 766-862, AB 828-1588, B1 1554-1810, BC 1776-1826"
  third = "A1 1206-1843, AB 1827-2057, B1 2041-2239"
  expect followed("{first}, {second}, {third}") == "AB B1 BC, A1 AB B1 BC, A1 AB B1"
}

test "three trains in a row keep going the same way" {
  first = "A1 705-1017, AB 986-1491, B2 1460-1512"
  second = "A2 1166-1520, AB 1492-1657, B1 1629-1683"
  expect followed("{first}, {second}, A1 1640-1724, AB 1706-1856, B1 1838-1888")
    == "A1 AB B2, A2 AB B1, A1 AB B1"
}

// Two cross in B1 and B2, and the third comes up behind the first.
test "three trains in a long loop aren't all turned around" {
  line = layout.read("main,side,place,seconds\nA,,Aby,60\nB1,B2,,60\nC1,C2,,60\nD,,Dale,60\n")
  first = "C1 72-452, B1 434-600, A 582-741"
  second = "A 301-456, B2 433-608, C2 585-677, D 654-894"
  log = records.read(fixtures.records_text("{first}, {second}, D 453-584, C1 550-1634"), line)
  expect follow(log.occupations, line).map(path => path.stays.map(stay => stay.section.block))
    == [[2, 1, 0], [0, 1, 2, 3], [3, 2]]
}

type Spell { section: Int, gap: u8, length: u8 } where 0 <= section < 6

// The records that these make are mostly nonsense, with trains wherever they happen to fit.
fn noise(spells: [Spell]) -> List<Occupation> {
  var start = 0
  text = spells.map(spell => {
    start += spell.gap / 4
    "{["A1", "A2", "AB", "B1", "B2", "BC"][spell.section]} {start}-{start + spell.length}"
  })

  fixtures.log((["D1 0-1"] + text).join(",")).occupations
}

test "whatever the records, each occupation is in one path" (spells: List<Spell>) {
  occupations = noise(spells)
  expect follow(occupations, fixtures.line())
      .flat_map(path => path.stays)
      .sorted_by(stay => stay.id)
    == occupations
}

test "no path begins where another's train could have come" (spells: List<Spell>) {
  paths = follow(noise(spells), fixtures.line())
  for ended in paths {
    for begun in paths {
      expect not moves.is_possible(ended.stays[ended.stays.size - 1], begun.stays[0])
    }
  }
}

test "whatever the records, no train gets past another on one track" (spells: List<Spell>) {
  paths = follow(noise(spells), fixtures.line())
  steps =
    paths.map(path => List.filled_by(path.stays.size - 1, i => (path.stays[i], path.stays[i + 1])))
  for a, first in steps {
    for second in steps[..a] {
      for (a_from, a_to) in first {
        for (b_from, b_to) in second {
          // Between the same two sections, they go one at a time, and keep their order.
          if a_from.section == b_to.section and a_to.section == b_from.section {
            expect a_to.id < b_from.id or b_to.id < a_from.id
          }

          if a_from.section == b_from.section { expect a_to.id < b_from.id or b_to.id < a_from.id }
        }
      }
    }
  }
}

fn count_turns(occupations: [Occupation], made: [Move]) -> Int {
  made.count(
    into => made.any(
      out => out.from == into.to
        and occupations[out.to].section.block == occupations[into.from].section.block
    )
  )
}

// Every track leads to every other here, and the sections are never clear for long.
test "no three trains could have one another's moves and turn back less" (seed: Int) {
  line = layout.read(
    "main,side,place,seconds,crossover\n"
      + "A1,A2,Aby,60,\nB1,B2,,60,yes\nC1,C2,,60,yes\nD1,D2,Dale,60,yes\n"
  )
  var rng = random.new(seed), spells = List<Text>()
  for section in "A1 A2 B1 B2 C1 C2 D1 D2".words() {
    var end = 0
    for _ in 0..4 {
      start = end + rng.between(1, 60)
      end = start + rng.between(20, 120)
      spells.push("{section} {start}-{end}")
    }
  }

  all = records.read(fixtures.records_text(spells.join(",")), line).occupations
  made = follow(all, line).flat_map(path => List.filled_by(path.stays.size - 1, i => Move {
    from: path.stays[i].id,
    to: path.stays[i + 1].id,
  }))

  for a, first in made {
    for b, second in made {
      if a == b or not moves.is_possible(all[first.from], all[second.to]) { continue }
      for c, third in made {
        if c == a or c == b { continue }
        var other = copy made
        other[a].to = second.to
        other[b].to = third.to
        other[c].to = first.to
        if other.all(move => moves.is_possible(all[move.from], all[move.to])) {
          expect count_turns(all, made) <= count_turns(all, other)
        }
      }
    }
  }
}

fn Railway.followed(self, extra_rows: Str = "") -> List<List<Visit>> {
  line = layout.read(@layout_text())
  log = records.read(@records_text() + extra_rows, line)
  follow(log.occupations, line).map(path => path.stays.map(stay => Visit {
    block: stay.section.block,
    track: Int(stay.section.track),
    entered: stay.start,
    cleared: stay.cleared(),
  }))
}

fn Railway.truth(self) -> List<List<Visit>> {
  @trains.map(train => train.visits).filter(visits => not visits.is_empty())
}

test "simulated trains are followed to where they really went" (seed: Int) {
  day = railway.simulate_day(seed, each(:plain, :mixed))
  expect knowable(day, day.followed()) == knowable(day, day.truth())
}

// Draws a flicker of up to ten seconds, close to where and when a train moved. Returns none if the
// section that's drawn doesn't exist, or has a train in it.
fn Railway.draw_flicker(self, edit rng: random.Rng) -> Visit? {
  visits = @trains.flat_map(train => train.visits)
  near = try rng.choice(visits)
  block = near.block + rng.between(-1, 1)
  track = rng.below((try @blocks.get(block)).tracks)
  entered = near.entered + rng.between(-15, 45)
  cleared = entered + rng.between(0, 10)
  is_taken = visits.any(
    visit => (visit.block, visit.track) == (block, track)
      and visit.entered <= cleared
      and entered <= (visit.cleared else entered)
  )
  if is_taken { none } else { Visit { block, track, entered, cleared } }
}

// One that comes just before a train appears, or as it vanishes, may be joined to that end of it.
test "a flicker costs no train any of its moves, wherever it comes" (seed: Int) {
  day = railway.simulate_day(seed, each(Kind.all))
  expected = day.followed()
  var rng = random.new(seed)
  for _ in 0..40 {
    flicker = day.draw_flicker(edit rng) else continue
    paths = day.followed(flicker.records_text())
      .flat_map(visits => visits.split_where(visit => visit == flicker).map(part => copy part))
      .filter(visits => not visits.is_empty())
    expect paths.sorted_by(visits => visits[0].entered) == expected
  }
}

// A train that appears and vanishes counts for as much as three turns.
fn oddness(paths: [List<Visit>]) -> Int {
  paths.sum(visits => {
    3 + List
      .filled_by(visits.size, k => k)
      .count(k => k >= 2 and visits[k].block == visits[k - 2].block)
  })
}

// The search isn't sure to find the best reading, so these days are fixed. The ones after the first
// hundred are among the hardest.
test "where the records allow two readings, the one chosen is no odder than the truth" {
  seeds = List.filled_by(100, i => i) + [468, 1408, 1895, 2502, 3822, 5500]
  day = railway.simulate_day(each(seeds), :crowded)
  expect oddness(day.followed()) <= oddness(day.truth())
}

// In the simulation that this came from, the first train ended at Bruck, and the second turned
// back.
test "a train is taken to go on, if the other reading needs one more to turn back" {
  expect followed("AB 0-255, B1 240-1000, BC 600-855, B2 840-945, BC 930-1185") == "AB B1 BC, BC B2"
}

// If two trains enter a loop together and leave it together, nothing says which took which track.
// So this leaves out such visits, and no others.
fn knowable(day: Railway, paths: [List<Visit>]) -> List<List<Visit>> {
  all = day.trains.flat_map(train => train.visits)
  kept = paths.map(visits => visits.filter(visit => not all.any(other => are_twins(visit, other))))
  kept.sorted_by(visits => visits.first()?.entered else 0)
}

fn are_twins(a: Visit, b: Visit) -> Bool {
  a.block == b.block
    and a.track != b.track
    and (a.entered - b.entered).abs() <= together
    and ((a.cleared else 0) - (b.cleared else 0)).abs() <= together
}
