import ./fixtures

fn followed(spells: Str) -> Text {
  line = fixtures.line()
  paths = follow(fixtures.log(spells).occupations)
  paths.map(path => path.stays.map(stay => line.name(stay.section)).join(" ")).join(", ")
}

test "two trains cross at a loop" {
  expect followed("AB 0-255, B2 240-615, BC 300-555, B1 540-615, AB 600-850, BC 600-850")
    == "AB B2 BC, BC B1 AB"
}

test "one train overtakes another" {
  expect followed("AB 0-255, B2 240-915, AB 300-555, B1 540-615, BC 600-850, BC 900-1150")
    == "AB B2 BC, AB B1 BC"
}

test "when two trains enter a loop together, the way that they leave says which took which track" {
  entering = "AB 0-280, BC 10-265, B2 240-415, B1 250-615"
  expect followed("{entering}, BC 400-650, AB 600-850") == "AB B2 BC, BC B1 AB"
  expect followed("{entering}, AB 400-650, BC 600-850") == "AB B1 BC, BC B2 AB"
}

test "a long train keeps its track when a short one enters the other before its tail is in" {
  expect followed("AB 0-280, B2 240-615, BC 260-285, B1 270-415, AB 400-650, BC 600-850")
    == "AB B2 BC, BC B1 AB"
}

test "a train turns back at a platform" {
  expect followed("AB 0-255, A1 240-915, AB 900-1150") == "AB A1 AB"
}

test "a stuck section beside a train's way doesn't capture it" {
  expect followed("AB 0-255, B1 100-900, B2 240-315, BC 300-550") == "AB B2 BC, B1"
}

test "a train that was already in the platform is told from one that arrives" {
  expect followed("A2 -415, AB 0-255, A1 240-420, AB 400-650") == "A2 AB, AB A1"
}

type Spell { section: Int, gap: u8, length: u8 } where 0 <= section < 6

// The records that these make are mostly nonsense, with trains wherever they happen to fit.
fn noise(spells: [Spell]) -> List<Occupation> {
  var start = 0
  text = spells.map(spell => {
    start += spell.gap / 4
    "{["A1", "A2", "AB", "B1", "B2", "BC"][spell.section]} {start}-{start + spell.length}"
  })

  fixtures.log((["D1 0-1"] + text).join(",")).occupations
}

test "whatever the records, each occupation is in one path" (spells: List<Spell>) {
  occupations = noise(spells)
  expect follow(occupations).flat_map(path => path.stays).sorted_by(stay => stay.id) == occupations
}

test "no path begins where another's train could have come" (spells: List<Spell>) {
  paths = follow(noise(spells))
  for ended in paths {
    for begun in paths {
      expect not moves.is_possible(ended.stays[ended.stays.size - 1], begun.stays[0])
    }
  }
}

test "whatever the records, no train gets past another on one track" (spells: List<Spell>) {
  paths = follow(noise(spells))
  steps =
    paths.map(path => List.filled_by(path.stays.size - 1, i => (path.stays[i], path.stays[i + 1])))
  for a, first in steps {
    for second in steps[..a] {
      for (a_from, a_to) in first {
        for (b_from, b_to) in second {
          // Between the same two sections, they go one at a time, and keep their order.
          if a_from.section == b_to.section and a_to.section == b_from.section {
            expect a_to.id < b_from.id or b_to.id < a_from.id
          }

          if a_from.section == b_from.section { expect a_to.id < b_from.id or b_to.id < a_from.id }
        }
      }
    }
  }
}
