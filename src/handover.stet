// Follows every named train's shares of lateness, as its waits hand them from one to another.
import ./holds { Movements, Step }
import ./ledger { Entry, Ledger }
import ./roots { Loss, Roots }
import ./shares { RootId, Share, Shares }

// How far a train has been followed, and its shares as it got there.
pub data Progress { reached: Step, shares: Shares }

pub type Handover {
  pub readonly journeys: List<Progress>,
  // What a train offered as it reached a stay. Only as much is kept as the longest wait can copy.
  pub readonly offers: Map<Step, List<Share>>,
}

// How late a train was as it reached a stay, or 0 if it was early.
spec fn late_by(account: Ledger, stay: Int) -> Int {
  max(account.entries.get(stay - 1)?.lateness else 0, 0)
}

// In this stay, the cause delayed the train directly, or was offered by one that it waited for.
spec fn came_in_stay(
  root: RootId,
  step: Step,
  entry: Entry,
  offers: Map<Step, List<Share>>,
  ledgers: [Ledger?],
  roots: Roots,
) -> Bool {
  (entry.own > 0 and roots.ids.get(Loss { step, held_by: none }) == root)
    or any delay in entry.delays {
      roots.ids.get(Loss { step, held_by: delay.cause }) == root
        or (delay.cause is :train(other) | :inbound(other)
          and ledgers.get(other.journey) is some(some(theirs))
          and offers.get(Step { ..other, stay: min(other.stay + 1, theirs.entries.size) })
            is some(offered)
          and shares.has_share(offered, root))
    }
}

// The cause had come to the train by when it reached this stay.
spec fn came_by(
  root: RootId,
  journey: Size,
  reached: Int,
  offers: Map<Step, List<Share>>,
  ledgers: [Ledger?],
  roots: Roots,
) -> Bool {
  ledgers.get(journey) is some(some(account)) and any stay, entry in account.entries {
    stay < reached and came_in_stay(root, Step { journey, stay }, entry, offers, ledgers, roots)
  }
}

// Every share that a train has, or offered on its way, had come to it by then.
spec fn Handover.is_earned(self, ledgers: [Ledger?], roots: Roots) -> Bool {
  (every journey, progress in @journeys {
    every root, _ in progress.shares.sizes {
      came_by(root, journey, progress.reached.stay, @offers, ledgers, roots)
    }
  })
    and every step, offered in @offers {
      every share in offered {
        came_by(share.root, step.journey, step.stay, @offers, ledgers, roots)
      }
    }
}

spec fn Handover.adds_up(self, ledgers: [Ledger?]) -> Bool {
  @journeys.size == ledgers.size and every journey, progress in @journeys {
    if ledgers[journey] is some(account) {
      progress.reached.stay <= account.entries.size
        and progress.shares.total == late_by(account, progress.reached.stay)
    }
  }
}

// Takes each named journey to its end.
pub fn follow(movements: Movements, ledgers: [Ledger?], roots: Roots, late: Int) -> Handover {
  claim result.journeys.size == ledgers.size and every journey, progress in result.journeys {
    if ledgers[journey] is some(account) {
      progress.reached.stay == account.entries.size
        and progress.shares.total == max(account.final_lateness(), 0)
    }
  }

  claim result.is_earned(ledgers, roots)

  at_origins = List.filled_by(ledgers.size, journey => Progress {
    reached: Step { journey, stay: 0 },
    shares: Shares(),
  })

  var handover = Handover { journeys: at_origins, offers: Map() }

  // Two trains may each wait for the other in turn, so they can't be taken one by one. But a train
  // is always out of the way before the one that waited goes on, so the order of time will do.
  waits = longest_waits(ledgers)
  steps = waits.keys().sorted_by(step => movements.stay(step).id)
  for at, step in steps {
    invariant handover.adds_up(ledgers) and handover.is_earned(ledgers, roots)
    invariant every k in at..steps.size { not handover.offers.has(steps[k]) }

    handover.advance(step, ledgers, roots, late)
    handover.offers[step] = handover.journeys[step.journey].shares.offer(waits[step], late)
  }

  for journey, listed in ledgers {
    invariant handover.adds_up(ledgers) and handover.is_earned(ledgers, roots)
    invariant every done in 0..journey {
      if ledgers[done] is some(account) {
        handover.journeys[done].reached.stay == account.entries.size
      }
    }

    if listed is some(account) {
      handover.advance(Step { journey, stay: account.entries.size }, ledgers, roots, late)
    }
  }

  handover
}

// The longest wait for each train, by how far it had got once it was out of the way.
fn longest_waits(ledgers: [Ledger?]) -> Map<Step, Int> {
  var waits = Map<Step, Int>()
  for listed in ledgers {
    account = listed else continue
    for delay in account.entries.flat_map(entry => entry.whole_delays()) {
      if delay.cause is :train(other) | :inbound(other)
          and ledger.out_of_the_way(other, ledgers) is some(step) {
        waits[step] = max(waits.get(step) else 0, delay.seconds)
      }
    }
  }

  waits
}

// Follows a train on to a later stay.
fn Handover.advance(edit self, to: Step, ledgers: [Ledger?], roots: Roots, late: Int) {
  require @journeys[to.journey].reached.stay <= to.stay
  proved require @adds_up(ledgers) and @is_earned(ledgers, roots)
  claim @adds_up(ledgers) and @is_earned(ledgers, roots) and identical(@offers, old @offers)
  claim every each, progress in @journeys {
    progress.reached == if each == to.journey { to } else { (old @journeys)[each].reached }
  }

  journey = to.journey
  account = ledgers[journey] else panic("only a named train has shares")
  edit progress = @journeys[journey]
  for stay in progress.reached.stay..to.stay {
    invariant stay <= account.entries.size and progress.shares.total == late_by(account, stay)
    invariant every root, _ in progress.shares.sizes {
      came_by(root, journey, stay, @offers, ledgers, roots)
    }

    step = Step { journey, stay }
    apply_entry(edit progress.shares, step, account.entries[stay], @offers, ledgers, roots, late)
  }

  progress.reached = to
}

// Takes one stay's changes in the order that they're printed, with a divided wait as one.
fn apply_entry(
  edit shares: Shares,
  step: Step,
  entry: Entry,
  offers: Map<Step, List<Share>>,
  ledgers: [Ledger?],
  roots: Roots,
  late: Int,
) {
  claim shares.total == ledger.late_after(entry, old shares.total)
  claim every root, _ in shares.sizes {
    (old shares.sizes).has(root) or came_in_stay(root, step, entry, offers, ledgers, roots)
  }

  if entry.own < 0 { shares.gain(-entry.own) }

  spec after_gain = shares.total
  delays = entry.whole_delays()
  for at, delay in delays {
    invariant shares.total == after_gain + ledger.time_held(delays[..at])
    invariant every root, _ in shares.sizes {
      (old shares.sizes).has(root) or came_in_stay(root, step, entry, offers, ledgers, roots)
    }

    root = roots.id(step, delay.cause)
    if delay.cause is :train(other) | :inbound(other)
        and ledger.out_of_the_way(other, ledgers) is some(reached) {
      theirs = offers.get(reached) else panic("the other train was out of the way first")
      shares.wait(delay.seconds, theirs, root, late)
    } else {
      shares.lose(root, delay.seconds)
    }
  }

  if entry.own > 0 { shares.lose(roots.id(step, none), entry.own) }
}
