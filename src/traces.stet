// Traces each late arrival back through the trains that held it, and those that held them.
import ./holds { Step }
import ./journeys { Journey }
import ./ledger { Ledger }

// On a line that never recovers, every trace would repeat all of those before it. So once one has
// this many links, it refers to an earlier trace wherever it can.
const max_repeated_links = 10

// A journey as far as it matters to a trace.
pub data Link {
  reached: Step,
  is_late: Bool,               // if not, the trace goes no farther this way
  continued_in: Size? = none,  // the late arrival whose trace goes on from here
}

// The first link is the late arrival itself.
pub data Trace { links: List<Link> }

// The link's train was late, and by then had been delayed by this step of another.
spec fn waited_for(link: Link, step: Step, ledgers: [Ledger?]) -> Bool {
  link.is_late
    and ledgers.get(link.reached.journey) is some(some(account))
    and link.reached.stay <= account.entries.size
    and any entry in account.entries[..link.reached.stay] {
      any delay in entry.delays { delay.cause == :train(step) or delay.cause == :inbound(step) }
    }
}

// The point is where the step's train had left that stay, or else its end.
spec fn is_about(point: Step, step: Step, ledgers: [Ledger?]) -> Bool {
  point.journey == step.journey
    and ledgers.get(step.journey) is some(some(account))
    and point.stay == min(step.stay + 1, account.entries.size)
}

// The point is about a train that one of these links waited for, where it did.
spec fn is_led_to(point: Step, links: [Link], ledgers: [Ledger?]) -> Bool {
  any step: Step {
    is_about(point, step, ledgers) and any link in links { waited_for(link, step, ledgers) }
  }
}

// Each link after the first is led to by one above it.
spec fn is_chain(links: [Link], ledgers: [Ledger?]) -> Bool {
  every i in 1..links.size { is_led_to(links[i].reached, links[..i], ledgers) }
}

// No train's reaching of one point is given twice.
spec fn has_no_repeats(links: [Link]) -> Bool {
  every i in 0..links.size {
    every k in 0..i { links[k].reached != links[i].reached }
  }
}

// Lists the journeys that arrived at least `late` seconds late, in order of arrival.
pub fn arrived_late(all: [Journey], ledgers: [Ledger?], late: Int) -> List<Size> {
  List
    .filled_by(all.size, i => Size(i))
    .filter(
      i => all[i].has_arrived() and ledgers[i] is some(each) and each.final_lateness() >= late
    )
    .sorted_by(i => all[i].last_stay().id)
}

// Returns a trace for each of those.
pub fn late_arrivals(all: [Journey], ledgers: [Ledger?], late: Int) -> List<Trace> {
  claim every each in result { is_chain(each.links, ledgers) and has_no_repeats(each.links) }

  var earlier = EarlierTraces {}
  arrived_late(all, ledgers, late).map(journey => {
    chain = follow_back(holds.end_of(journey, all), ledgers, late, earlier)
    earlier.add(chain)
    chain
  })
}

fn follow_back(arrival: Step, ledgers: [Ledger?], late: Int, earlier: EarlierTraces) -> Trace {
  claim is_chain(result.links, ledgers)
  claim has_no_repeats(result.links)

  var links = List<Link>(), covered = Covered {}, pending: List<Step> = [arrival]
  while pending.pop() is some(reached) {
    invariant is_chain(links, ledgers) and has_no_repeats(links)
    invariant every link in links { covered.listed.has(link.reached) }
    invariant if links.is_empty() {
      pending.size <= 1
    } else {
      every each in pending { is_led_to(each, links, ledgers) }
    }

    if covered.has(reached) { continue }

    account = ledgers[reached.journey] else panic("a trace has only named trains")
    var link = Link { reached, is_late: account.lateness_at(reached.stay) >= late }
    awaited = if link.is_late { account.trains_waited_for(reached.stay) } else { [] }
    if links.size >= max_repeated_links and not awaited.is_empty() {
      link.continued_in = earlier.explaining(reached)
    }

    // The latest wait is taken first, and so stands for earlier waits for the same train.
    if link.continued_in is none {
      pending.append(awaited.filter_map(step => ledger.out_of_the_way(step, ledgers)))
    }

    covered.add(link)
    links.push(link)
  }

  Trace { links }
}

// What one trace has given so far. A late link explains its train's whole way to that point, so it
// covers the earlier points too. One that isn't late explains nothing, and covers only itself.
type Covered {
  listed: Set<Step> = Set(),           // each link's point
  explained: Map<Size, Step> = Map(),  // by journey, the farthest point of a late link
}

fn Covered.has(self, point: Step) -> Bool {
  @listed.has(point) or (@explained.get(point.journey) is some(far) and point.stay <= far.stay)
}

fn Covered.add(edit self, link: Link) {
  @listed.add(link.reached)
  if link.is_late { @explained[link.reached.journey] = link.reached }
}

// What the traces before this one explained. That doesn't keep a link out, but a long trace refers
// to it in place of going on.
type EarlierTraces { farthest: Map<Size, Traced> = Map() }  // by journey

// A point that was explained, and the late arrival whose trace first did so.
data Traced { reached: Step, arrival: Size }

// The late arrival whose trace explains a train's way as far as this point, if any does.
fn EarlierTraces.explaining(self, point: Step) -> Size? {
  traced = try @farthest.get(point.journey)
  if point.stay <= traced.reached.stay { traced.arrival } else { none }
}

fn EarlierTraces.add(edit self, chain: Trace) {
  arrival = chain.links[0].reached.journey
  for link in chain.links {
    if link.is_late and @explaining(link.reached) is none {
      @farthest[link.reached.journey] = Traced { reached: link.reached, arrival }
    }
  }
}
