import ./causes_report { Unit }
import ./fixtures { Damage, Day, simulated_day }
import ./lengths { figures, seconds_in }
import ./railway { Kind }
import ./ranking { Portion }

// Takes each row's exact total and knock-on, and its rounded causes' sum, and returns minutes.
fn rounded_rows(figures: [(Int, Int, Int)]) -> List<(Int, Int)> {
  var rows = List<Row>(), causes = List<Ranked>()
  for i, (total, knock_on, minutes) in figures {
    rows.push(Row { label: "{i}", causes: [i], total, knock_on })
    causes.push(Ranked { root: i, total: 60 * minutes })
  }

  round_rows(rows, causes).map(row => (row.total / 60, row.knock_on / 60))
}

test "rows keep their nearest minutes if those add up, whatever their causes come to" {
  expect rounded_rows([(180, 90, 4), (160, 29, 2)]) == [(3, 2), (3, 0)]
}

test "a row that has to give way does so toward its causes, and then if it's nearest to a half" {
  expect rounded_rows([(100, 0, 1), (91, 0, 2)]) == [(1, 0), (2, 0)]
  expect rounded_rows([(100, 0, 1), (91, 0, 1), (60, 0, 2)]) == [(2, 0), (1, 0), (1, 0)]
  expect rounded_rows([(25, 0, 0), (20, 0, 1)]) == [(0, 0), (1, 0)]
}

test "knock-on is never more than a total that went down" {
  expect rounded_rows([(90, 90, 2), (90, 90, 1)]) == [(2, 2), (1, 1)]
}

test "the check refuses a ranking with any one figure out" {
  rows: List<Row> = [Row { label: "1", total: 60 }]
  cause = Ranked { root: 0, total: 60, portions: [Portion { arrival: 0, seconds: 60 }] }
  var ranking = Ranking {
    arrivals: [0],
    lateness: [60],
    total: 60,
    by_train: rows,
    by_place: rows,
    causes: [cause],
  }

  expect is_consistent(ranking)
  match each(0..6) {
    0 => ranking.total = 0
    1 => ranking.lateness[0] = 0
    2 => ranking.by_train[0].total = 0
    3 => ranking.by_place[0].total = 0
    4 => ranking.causes[0].total = 0
    else => (ranking.lateness[0], ranking.causes[0].portions[0].seconds) = (0, 0)
  }

  expect not is_consistent(ranking)
}

// A ranking's words, with a "_" for each length of time, and those lengths by line.
data Worded { words: List<Text>, figures: List<List<Int>> }

fn Day.worded(self, late: Int, unit: Unit) -> Worded {
  lines = causes_report.text(@findings(), late, unit).lines().map(line => "{line}")
  words = lines.map(
    line => line.words()
      .map(word => {
        seconds = seconds_in(word) else return "{word}"
        if unit is :minutes { expect word == "{seconds / 60}m" }
        "_"
      })
      .join(" ")
  )

  Worded { words, figures: lines.map(line => figures(line)) }
}

// Each arrival and each cause is the sum of its shares, and the four parts have the same total.
fn Worded.adds_up(self) -> Bool {
  var part = "", totals = Map<Text, Int>(), left_over = Map<Text, Int>(), cause = ""
  for i, line in @words {
    if line is "BY TRAIN" | "BY PLACE" | "CAUSES" { part = line }
    match @figures[i] {
      [] => {}
      [share, lateness] if part == "CAUSES" => {
        left_over[cause] -= share
        left_over.get_or_insert(line, lateness) -= share
      }
      [total, ..] => {
        totals.get_or_insert(part, 0) += total
        if part == "CAUSES" {
          cause = line
          left_over[cause] = total
        }
      }
    }
  }

  left_over.all((_, seconds) => seconds == 0) and totals.all((_, total) => total == totals[""])
}

test "in minutes, the ranking lists the same, adds up, and has the nearest figures if they do" (
  seed: Int,
  damage: Damage,
) {
  day = simulated_day(seed, each(Kind.all), damage)
  late = each(1, 300)
  (exact, rounded) = (day.worded(late, :seconds), day.worded(late, :minutes))
  expect rounded.words == exact.words and exact.adds_up() and rounded.adds_up()
  for i, line in exact.figures {
    for k, seconds in line { expect (rounded.figures[i][k] - seconds).abs() < 60 }
  }

  // Neither a knock-on nor a share is more than what it's a part of.
  for i, line in rounded.figures {
    if line is [first, second] {
      expect if rounded.words[i].contains(" reached ") { first <= second } else { second <= first }
    }
  }

  nearest = exact.figures.map(line => line.map(seconds => (seconds + 30) / 60 * 60))
  expect rounded.figures[0] == nearest[0]
  if Worded { ..exact, figures: nearest }.adds_up() { expect rounded.figures == nearest }
}
