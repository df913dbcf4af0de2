const other: Cause = :train(Step { journey: 1, stay: 0 })

// A train that's due to leave at 1000, and is held by another from 0.
fn settled(lateness_before: Int, held_until: Time, left: Time, ready: Int? = none) -> Text {
  holds: List<Hold> = [Hold { cause: other, from: 0, until: held_until }]
  stop = ready.map(time => BookedStop { run_through_time: time })
  entry = settle(Passage { left, due: 1000, holds, stop }, lateness_before)
  expect entry.delays.all(each => each.cause == other)
  var parts = entry.delays.map(each => "other {each.seconds}")
  if entry.early_running != 0 { parts.insert(0, "booked {entry.early_running}") }
  (parts + ["own {entry.own}"]).join(", ")
}

test "a wait is a delay only for as long as it makes the train later" {
  expect settled(0, 1300, 1320) == "other 300, own 20"
  expect settled(200, 1300, 1320) == "other 100, own 20"
  expect settled(0, 900, 1000) == "own 0"
  expect settled(400, 1300, 1320) == "own -80"
}

test "an early train waits for its time before it waits for anyone" {
  expect settled(-120, 1300, 1320) == "booked 120, other 300, own 20"
  expect settled(-120, 950, 960) == "booked 80, own 0"
}

test "at a booked stop, a wait counts from when the train could have left, if that's sooner" {
  expect settled(400, 1300, 1320, ready: 900) == "other 300, own -380"
  expect settled(400, 1300, 1320, ready: 1100) == "other 200, own -280"
  expect settled(10, 1300, 1320, ready: 900) == "other 300, own 10"
  expect settled(200, 1300, 1320, ready: 1250) == "other 100, own 20"
  expect settled(400, 1000, 1000, ready: 900) == "own -400"
  expect settled(-120, 1300, 1320, ready: 700) == "booked 120, other 300, own 20"
}

type Second = u8 where it < 30
type Spell { from: Second, until: Second }

test "each second goes to the first thing that held the train then" (
  due: Second,
  on_pace: Second,
  left: Second,
  ready: Second?,
  spells: List<Spell>,
) {
  holds = spells
    .sorted_by(spell => spell.from)
    .map(spell => Hold { cause: :unexplained(spell.until), from: spell.from, until: spell.until })
  stop = ready.map(time => BookedStop { run_through_time: time })
  entry = settle(Passage { left, due, holds, stop }, Int(on_pace) - due)
  var expected = Map<Cause, Int>(), found = Map<Cause, Int>(), early_running = 0
  for second in 0..Int(left) {
    could_have_left = ready is some(time) and second >= time and second >= due
    if second < on_pace and not could_have_left { continue }
    if second < due {
      early_running += 1
    } else if holds.first_where(hold => hold.from <= second < hold.until) is some(hold) {
      expected.increment(hold.cause)
    }
  }

  for delay in entry.delays { found.get_or_insert(delay.cause, 0) += delay.seconds }
  expect found == expected and entry.early_running == early_running
}
