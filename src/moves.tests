import ./fixtures

fn moves_in(spells: Str) -> Text {
  line = fixtures.line()
  occupations = fixtures.log(spells).occupations
  names = occupations.map(each => "{line.name(each.section)}")
  possible_moves(occupations).map(move => "{names[move.from]}>{names[move.to]}").join(" ")
}

test "a train moves to a connected section, and no other" {
  expect moves_in("A1 0-70, AB 60-310") == "A1>AB"
  expect moves_in("AB 0-70, B1 60-310, B2 65-310") == "AB>B1 AB>B2"
  expect moves_in("A1 0-70, B1 60-310") == ""
  expect moves_in("B1 0-70, B2 60-310") == ""
}

test "a train can be out of sight for half a minute" {
  expect moves_in("A1 0-70, AB 100-310") == "A1>AB"
  expect moves_in("A1 0-70, AB 101-310") == ""
}

test "a flicker in front of a standing train isn't that train" {
  expect moves_in("A1 0-70, AB 20-25") == ""
  expect moves_in("A1 0-, AB 20-25") == ""
}

test "a lost clear, or the start or end of the records, doesn't stop a train" {
  expect moves_in("A1 0-, AB 60-310, A1 900-990") == "A1>AB"
  expect moves_in("A1 -70, AB 60-") == "A1>AB"
  expect moves_in("A1 0-, AB 60-") == "A1>AB"
}

test "two trains that face each other can't both go on" {
  expect moves_in("A1 -100, AB -100, AB 105-300, A1 106-200") == "A1>AB"
}
