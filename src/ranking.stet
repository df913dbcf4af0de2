// Adds up the late arrivals' shares by cause, by train and by place.
import ./findings { Findings }
import ./handover
import ./ledger { Ledger }
import ./roots { Owner, Root, Roots }
import ./shares { RootId, Shares }
import ./traces

// A late arrival, and its shares as it arrived.
data Arrival { journey: Size, shares: read Shares }

// A cause's share in a late arrival, which is given by its position.
pub data Portion { arrival: Size, seconds: Int }

pub data Ranked { root: RootId, total: Int = 0, knock_on: Int = 0, portions: List<Portion> = [] }

pub data Row {
  label: Text,
  causes: List<Size> = [],  // by their positions in the ranking
  total: Int = 0,
  knock_on: Int = 0,
}

pub data Ranking {
  arrivals: List<Size>,  // the late ones' journeys
  lateness: List<Int>,   // for each of those
  total: Int,
  by_train: List<Row>,
  by_place: List<Row>,
  causes: List<Ranked>,
}

spec fn lateness_of(journey: Size, ledgers: [Ledger?]) -> Int {
  if ledgers.get(journey) is some(some(account)) {
    max(account.entries[account.entries.size - 1].lateness, 0)
  } else {
    0
  }
}

// How much of one late arrival is listed under this cause.
spec fn share_in(cause: Ranked, arrival: Int) -> Int {
  cause.portions.sum(portion => if portion.arrival == arrival { portion.seconds } else { 0 })
}

spec fn adds_up(cause: Ranked) -> Bool {
  cause.total == cause.portions.sum(portion => portion.seconds)
    and 0 <= cause.knock_on <= cause.total
}

pub fn Ranking.new(findings: Findings, found: Roots, late: Int) -> Ranking {
  // Every second of each late arrival is listed under one cause.
  claim every at, journey in result.arrivals {
    result.causes.sum(cause => share_in(cause, at)) == lateness_of(journey, findings.ledgers)
  }

  claim result.lateness.size == result.arrivals.size and every at, journey in result.arrivals {
    result.lateness[at] == lateness_of(journey, findings.ledgers)
  }

  // All four parts give the same total.
  claim result.total == result.arrivals.sum(journey => lateness_of(journey, findings.ledgers))
  claim result.by_train.sum(row => row.total) == result.total
  claim result.by_place.sum(row => row.total) == result.total
  claim result.causes.sum(cause => cause.total) == result.total
  claim every cause in result.causes { adds_up(cause) }

  followed = handover.follow(findings.movements, findings.ledgers, found, late)
  late_journeys = traces.arrived_late(findings.movements.journeys, findings.ledgers, late)
  arrivals =
    late_journeys.map(journey => Arrival { journey, shares: followed.journeys[journey].shares })
  causes = rank(arrivals, found.all)
  Ranking {
    arrivals: late_journeys,
    lateness: arrivals.map(each => each.shares.total),
    total: arrivals.sum(each => each.shares.total),
    by_train: add_up(causes, id => label(found.all[id].owner)),
    by_place: add_up(causes, id => found.all[id].place),
    causes,
  }
}

// Lists the causes that have a share in these arrivals, largest total first.
fn rank(arrivals: [Arrival], all: [Root]) -> List<Ranked> {
  claim result.sum(cause => cause.total) == arrivals.sum(each => each.shares.total)
  claim every at, arrival in arrivals {
    result.sum(cause => share_in(cause, at)) == arrival.shares.total
  }

  claim every cause in result { adds_up(cause) }

  var causes = Map<RootId, Ranked>()
  for at, arrival in arrivals {
    invariant every k, each in arrivals {
      causes.values().sum(cause => share_in(cause, k)) == if k < at { each.shares.total } else { 0 }
    }

    count_in(edit causes, at, arrival, all)
  }

  var ranked = causes.values()
  ranked.sort_by(cause => (-cause.total, cause.root))
  ranked
}

fn count_in(edit causes: Map<RootId, Ranked>, at: Size, arrival: Arrival, all: [Root]) {
  proved require every _, cause in causes { adds_up(cause) }
  claim every _, cause in causes { adds_up(cause) }
  claim causes.values().sum(cause => cause.total)
    == (old causes).values().sum(cause => cause.total) + arrival.shares.total
  claim every k: Int {
    causes.values().sum(cause => share_in(cause, k))
      == (old causes).values().sum(cause => share_in(cause, k))
        + if k == at { arrival.shares.total } else { 0 }
  }

  for root, seconds in arrival.shares.sizes {
    invariant causes.values().sum(cause => cause.total) + _rest.entry_list().sum(each => each.value)
      == (old causes).values().sum(cause => cause.total) + arrival.shares.total
    invariant every k: Int {
      causes.values().sum(cause => share_in(cause, k))
        == (old causes).values().sum(cause => share_in(cause, k))
          + if k == at {
            arrival.shares.total - _rest.entry_list().sum(each => each.value)
          } else {
            0
          }
    }

    edit cause = causes.get_or_insert(root, Ranked { root })
    cause.portions.push(Portion { arrival: at, seconds })
    cause.total += seconds
    if not all[root].delayed.has(arrival.journey) { cause.knock_on += seconds }
  }
}

// Makes a row for each label, largest total first.
fn add_up(causes: [Ranked], label_of: fn(RootId) -> Text) -> List<Row> {
  claim result.sum(row => row.total) == causes.sum(cause => cause.total)

  var rows = Map<Text, Row>()
  for at, cause in causes {
    invariant rows.values().sum(row => row.total) == causes[..at].sum(each => each.total)

    name = label_of(cause.root)
    edit row = rows.get_or_insert(name, Row { label: name })
    row.causes.push(at)
    row.total += cause.total
    row.knock_on += cause.knock_on
  }

  rows.values().sorted_by(row => (-row.total, row.label[..]))
}

fn label(owner: Owner) -> Text {
  match owner {
    :train(name) => name
    :unexplained => "(unexplained)"
    :unlisted => "(unlisted)"
    :other_waits => "(other waits)"
  }
}
