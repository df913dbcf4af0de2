// Takes each row's exact total and knock-on, and its rounded causes' sum, and returns minutes.
fn in_minutes(figures: [(Int, Int, Int)]) -> List<(Int, Int)> {
  var rows = List<Row>(), of_causes = List<Row>()
  for i, (total, knock_on, minutes) in figures {
    rows.push(Row { label: "{i}", total, knock_on })
    of_causes.push(Row { label: "{i}", total: 60 * minutes })
  }

  round_rows(rows, of_causes).map(row => (row.total / 60, row.knock_on / 60))
}

test "rows keep their nearest minutes if those add up, whatever their causes come to" {
  expect in_minutes([(180, 90, 4), (160, 29, 2)]) == [(3, 2), (3, 0)]
}

test "a row that has to give way does so toward its causes, and then if it's nearest to a half" {
  expect in_minutes([(100, 0, 1), (91, 0, 2)]) == [(1, 0), (2, 0)]
  expect in_minutes([(100, 0, 1), (91, 0, 1), (60, 0, 2)]) == [(2, 0), (1, 0), (1, 0)]
  expect in_minutes([(25, 0, 0), (20, 0, 1)]) == [(0, 0), (1, 0)]
}

test "knock-on is never more than a total that went down" {
  expect in_minutes([(90, 90, 2), (90, 90, 1)]) == [(2, 2), (1, 1)]
}

test "the check refuses a ranking with any one figure out" {
  rows: List<Row> = [Row { label: "1", total: 60 }]
  cause = Ranked { root: 0, total: 60, portions: [Portion { arrival: 0, seconds: 60 }] }
  var ranking = Ranking {
    arrivals: [0],
    lateness: [60],
    total: 60,
    by_train: rows,
    by_place: rows,
    causes: [cause],
  }

  expect ranking.is_consistent()
  match each(0..6) {
    0 => ranking.total = 0
    1 => ranking.lateness[0] = 0
    2 => ranking.by_train[0].total = 0
    3 => ranking.by_place[0].total = 0
    4 => ranking.causes[0].total = 0
    else => (ranking.lateness[0], ranking.causes[0].portions[0].seconds) = (0, 0)
  }

  expect not ranking.is_consistent()
}
