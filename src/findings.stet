// Gathers what was found about the trains, for the report and the ranking to draw on.
import ./holds { Movements }
import ./journeys { Journey, Traffic }
import ./layout { Layout }
import ./ledger { Ledger }
import ./records { Log }

pub type Findings {
  pub readonly line: read Layout,
  pub readonly log: read Log,
  pub readonly traffic: read Traffic,
  pub readonly movements: Movements,
  pub readonly names: List<Text>,       // for each journey
  pub readonly ledgers: List<Ledger?>,  // the same
}

pub fn Findings.new(line: Layout, traffic: Traffic, log: Log) -> Findings {
  proved require holds.are_from(traffic.journeys, log.occupations)

  movements = Movements(log.occupations, traffic.journeys)
  ledgers = List.filled_by(traffic.journeys.size, i => ledger.of_journey(movements, line, i))
  Findings { line, log, traffic, movements, names: names(traffic.journeys), ledgers }
}

fn names(all: [Journey]) -> List<Text> {
  claim result.size == all.size
  claim every i, journey in all {
    if journey.service is some(service) { result[i] == service.name }
  }

  var unlisted = 0
  all.map(journey => {
    if journey.service is some(service) { return service.name }
    unlisted += 1
    "unlisted #{unlisted}"
  })
}
