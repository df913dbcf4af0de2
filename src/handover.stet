// Follows every named train's shares of lateness, as its waits hand them from one to another.
import ./holds { Movements, Step }
import ./ledger { Entry, Ledger }
import ./roots { Roots }
import ./shares { Share, Shares }

// A journey's shares after this many of its ledger's entries.
pub data Progress { entries: Size, shares: Shares }

pub type Handover {
  pub readonly journeys: List<Progress>,
  // What a train offered as it left a stay. Only as much is kept as its longest wait can copy.
  offers: Map<Step, List<Share>>,
}

// Takes each named journey to its end.
pub fn follow(movements: Movements, ledgers: [Ledger?], roots: Roots, late: Int) -> Handover {
  start = Progress { entries: 0, shares: Shares() }
  var handover = Handover { journeys: List.filled(ledgers.size, start), offers: Map() }

  // Two trains may each wait for the other in turn, so they can't be taken one by one. But a train
  // is always out of the way before the one that waited goes on, so the order of time will do.
  waits = longest_waits(ledgers)
  for step in waits.keys().sorted_by(step => movements.next_stay(step).id) {
    handover.advance(step.journey, step.stay + 1, ledgers, roots, late)
    handover.offers[step] = handover.journeys[step.journey].shares.offer(waits[step], late)
  }

  for journey, listed in ledgers {
    if listed is some(account) {
      handover.advance(journey, account.entries.size, ledgers, roots, late)
    }
  }

  handover
}

// The stay that a train had just left when it was out of the way, or else when it ended its journey
// there. It's none for an unlisted train, which has no shares.
fn last_left(awaited: Step, ledgers: [Ledger?]) -> Step? {
  account = try ledgers[awaited.journey]
  Step { ..awaited, stay: min(awaited.stay, account.entries.size - 1) }
}

fn longest_waits(ledgers: [Ledger?]) -> Map<Step, Int> {
  var waits = Map<Step, Int>()
  for listed in ledgers {
    account = listed else continue
    for delay in account.entries.flat_map(entry => entry.delays) {
      if delay.cause is :train(other) | :inbound(other)
          and last_left(other, ledgers) is some(step) {
        waits[step] = max(waits.get(step) else 0, delay.seconds)
      }
    }
  }

  waits
}

fn Handover.advance(
  edit self,
  journey: Size,
  entries: Size,
  ledgers: [Ledger?],
  roots: Roots,
  late: Int,
) {
  require @journeys[journey].entries <= entries

  account = ledgers[journey] else panic("only a named train has shares")
  edit progress = @journeys[journey]
  for stay in progress.entries..entries {
    step = Step { journey, stay }
    share_out(edit progress.shares, step, account.entries[stay], @offers, ledgers, roots, late)
  }

  progress.entries = entries
}

// Takes one stay's changes in the order that they're printed.
fn share_out(
  edit shares: Shares,
  step: Step,
  entry: Entry,
  offers: Map<Step, List<Share>>,
  ledgers: [Ledger?],
  roots: Roots,
  late: Int,
) {
  for delay in entry.delays {
    if delay.cause is :booked_time { continue }

    root = roots.id(step, delay.cause)
    if delay.cause is :train(other) | :inbound(other) and last_left(other, ledgers) is some(left) {
      theirs = offers.get(left) else panic("the other train was out of the way first")
      shares.wait(delay.seconds, theirs, root, late)
    } else {
      shares.lose(root, delay.seconds)
    }
  }

  if entry.own > 0 { shares.lose(roots.id(step, none), entry.own) } else { shares.gain(-entry.own) }
}
