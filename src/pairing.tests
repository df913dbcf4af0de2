// Takes minutes, and gives each pair as (seen, due).
fn paired(seen: List<Int>, due: List<Int>) -> List<(Int, Int)> {
  pairs = pair_up(seen.map(each => Time(each * 60)), due.map(each => Time(each * 60)), 7200)
  pairs.map(pair => (seen[pair.run], due[pair.service]))
}

test "late trains keep their own names, though they leave nearer to the next one's time" {
  expect paired([28, 45], [0, 30]) == [(28, 0), (45, 30)]
  expect paired([65, 125, 130], [0, 60, 120]) == [(65, 0), (125, 60), (130, 120)]
}

// Naming goes on to pair the two that are left over, and to put the names in order. So the command
// does rename the punctual train, as cases/names.tests shows for the same times.
test "one pairing prefers a punctual match to two late ones" {
  expect paired([60, 90], [0, 60]) == [(60, 60)]
}

test "a train can be five minutes early, or as late as the limit" {
  expect paired([5], [10]) == [(5, 10)] and paired([4], [10]) == []
  expect paired([120], [0]) == [(120, 0)] and paired([121], [0]) == []
  expect paired([], [0]) == [] and paired([0], []) == []
}

// Tries every pairing that keeps the order.
fn best_worth(seen: [Time], due: [Time], max_delay: Seconds) -> Int {
  if seen.is_empty() or due.is_empty() { return 0 }
  without = max(best_worth(seen[1..], due, max_delay), best_worth(seen, due[1..], max_delay))
  worth = fit(seen[0] - due[0], max_delay) else return without
  max(without, worth + best_worth(seen[1..], due[1..], max_delay))
}

type Minutes = List<u8> where it.size <= 7

test "each time is used once, and no other pairing fits better" (
  a: Minutes,
  b: Minutes,
  limit: u8,
) {
  seen = a.sorted().map(each => Time(Int(each) * 60))
  due = b.sorted().map(each => Time(Int(each) * 60))
  max_delay = Int(limit) * 60
  pairs = pair_up(seen, due, max_delay)
  for i in 1..pairs.size {
    expect pairs[i - 1].run < pairs[i].run and pairs[i - 1].service < pairs[i].service
  }

  worths =
    pairs.map(pair => fit(seen[pair.run] - due[pair.service], max_delay) else panic("too far"))
  expect worths.sum() == best_worth(seen, due, max_delay)
}
