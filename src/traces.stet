// Traces each late arrival back through the trains that held it, and those that held them.
import ./holds { Step }
import ./journeys { Journey }
import ./ledger { Ledger }

// On a line that never recovers, every trace would repeat all of those before it. So once one has
// this many links, it refers to an earlier trace wherever it can.
const max_repeated_links = 10

// A journey as far as it matters to a trace.
pub data Link {
  journey: Size,
  entries: Size,               // how many of its ledger's entries came by then
  is_late: Bool,               // if not, the trace goes no farther this way
  continued_in: Size? = none,  // the late arrival whose trace goes on from here
}

// The first link is the late arrival itself.
pub data Trace { links: List<Link> }

// How much of a journey has been followed back, and for which late arrival.
data Traced { entries: Size, arrival: Size }

// The link's train was late, and by then had been delayed by this step of another.
spec fn waited_for(link: Link, step: Step, ledgers: [Ledger?]) -> Bool {
  link.is_late
    and ledgers.get(link.journey) is some(some(account))
    and link.entries <= account.entries.size
    and any entry in account.entries[..link.entries] {
      any delay in entry.delays { delay.cause == :train(step) or delay.cause == :inbound(step) }
    }
}

// The link follows the step's train until it left that stay, or else to its end.
spec fn is_about(link: Link, step: Step, ledgers: [Ledger?]) -> Bool {
  link.journey == step.journey
    and ledgers.get(step.journey) is some(some(account))
    and link.entries == min(step.stay + 1, account.entries.size)
}

// Each link after the first is about a train that one above it waited for, where it did.
spec fn is_chain(links: [Link], ledgers: [Ledger?]) -> Bool {
  every i in 1..links.size {
    any step: Step {
      is_about(links[i], step, ledgers) and any k in 0..i { waited_for(links[k], step, ledgers) }
    }
  }
}

// No train's reaching of one point is given twice.
spec fn has_no_repeats(links: [Link]) -> Bool {
  every i in 0..links.size {
    every k in 0..i {
      links[k].journey != links[i].journey or links[k].entries != links[i].entries
    }
  }
}

// Lists the journeys that arrived at least `late` seconds late, in order of arrival.
pub fn arrived_late(all: [Journey], ledgers: [Ledger?], late: Int) -> List<Size> {
  List
    .filled_by(all.size, i => Size(i))
    .filter(
      i => all[i].has_arrived() and ledgers[i] is some(each) and each.final_lateness() >= late
    )
    .sorted_by(i => all[i].last_stay().id)
}

// Returns a trace for each of those.
pub fn late_arrivals(all: [Journey], ledgers: [Ledger?], late: Int) -> List<Trace> {
  claim every each in result { is_chain(each.links, ledgers) and has_no_repeats(each.links) }

  var traced = Map<Size, Traced>()
  arrived_late(all, ledgers, late).map(
    i => follow_back(Step { journey: i, stay: all[i].stays.size - 1 }, ledgers, late, edit traced)
  )
}

fn follow_back(
  arrival: Step,
  ledgers: [Ledger?],
  late: Int,
  edit traced: Map<Size, Traced>,
) -> Trace {
  claim is_chain(result.links, ledgers)
  claim has_no_repeats(result.links)

  var links = List<Link>(), shown = Map<Size, Size>(), pending: List<Step> = [arrival]
  var reached = Set<(Size, Size)>()  // each link's journey and entries, even if it wasn't late
  while pending.pop() is some(step) {
    invariant is_chain(links, ledgers) and has_no_repeats(links)
    invariant every link in links { reached.has((link.journey, link.entries)) }
    invariant if links.is_empty() {
      pending.size <= 1
    } else {
      every each in pending {
        any k in 0..links.size { waited_for(links[k], each, ledgers) }
      }
    }

    account = ledgers[step.journey] else continue  // An unlisted train has no lateness to trace.
    entries = min(step.stay + 1, account.entries.size)
    point: (Size, Size) = (step.journey, entries)
    if reached.has(point) or entries <= (shown.get(step.journey) else 0) { continue }
    reached.add(point)

    is_late = account.entries[entries - 1].lateness >= late
    if is_late { shown[step.journey] = entries }
    var link = Link { journey: step.journey, entries, is_late }
    causes = if is_late { account.trains_waited_for(entries) } else { [] }
    if traced.get(step.journey) is some(earlier) and earlier.entries >= entries {
      if links.size >= max_repeated_links and not causes.is_empty() {
        link.continued_in = earlier.arrival
      }
    } else if is_late {
      traced[step.journey] = Traced { entries, arrival: arrival.journey }
    }

    // The latest cause is taken first, and so stands for earlier waits for the same train.
    if link.continued_in is none { pending.append(causes) }
    links.push(link)
  }

  Trace { links }
}
