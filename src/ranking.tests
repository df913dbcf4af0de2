import ./causes_report
import ./convention
import ./fixtures { Damage, simulated_day }
import ./railway { Kind }

test "the ranking of causes is that of a slow model, which follows each second" (
  seed: Int,
  damage: Damage,
) {
  day = simulated_day(seed, each(Kind.all), damage)
  late = each(1, 300)
  printed = causes_report.text(day.findings(), late, :seconds)
  expect printed.lines().map(line => line.words().list().join(" "))
    == convention.ranking(day.line, day.traffic, day.log, late)
}

// A few flickers seldom fall in mid-wait, so these days have one before every third visit.
test "waits that faults divide are ranked as in the slow model" {
  var divided = 0
  for seed in 0..40 {
    day = simulated_day(seed, :plain, Damage { flickers: List.filled_by(40, i => u8(3 * i)) })
    printed = causes_report.text(day.findings(), 1, :seconds)
    expect printed.lines().map(line => line.words().list().join(" "))
      == convention.ranking(day.line, day.traffic, day.log, 1)
    for account in day.findings().ledgers.filter_map(each => each) {
      divided += account.entries.count(entry => entry.whole_delays().size < entry.delays.size)
    }
  }

  expect divided >= 10
}
