// Accounts for each second that a train gained or lost, section by section.
import ./clock { Time }
import ./holds { Cause, Hold, Movements, Step }
import ./layout { Layout }
import ./moves

// Time that was lost to something that held the train.
pub data Delay { cause: Cause, seconds: Int }

// What happened to a train's lateness in one stay. At its origin, it starts from nothing. A gain of
// its own comes first, then the early running and the delays, and a loss of its own last.
pub data Entry {
  early_running: Int,  // how long it stood for its booked time, because it was early
  delays: List<Delay>,
  own: Int,       // what it lost with nothing in its way, or gained if this is negative
  lateness: Int,  // as it left
}

pub fn Entry.change(self) -> Int { @own + @early_running + @delays.sum(delay => delay.seconds) }

spec fn time_for(cause: Cause, delays: [Delay]) -> Int {
  delays.sum(delay => if delay.cause == cause { delay.seconds } else { 0 })
}

// Adds together the parts of each wait that a fault divided, in the place of its first part.
pub fn Entry.whole_delays(self) -> List<Delay> {
  claim time_held(result) == time_held(@delays)
  claim every whole in result {
    any delay in @delays { delay.cause == whole.cause }
  }

  // Each cause comes once, with all of its time.
  claim every i, whole in result {
    whole.seconds == time_for(whole.cause, @delays)
      and every k in 0..i { result[k].cause != whole.cause }
  }

  var wholes = Map<Cause, Delay>()
  for at, delay in @delays {
    invariant time_held(wholes.values()) == time_held(@delays[..at])
    invariant every cause, whole in wholes { whole.cause == cause }
    invariant every cause: Cause {
      (wholes.get(cause)?.seconds else 0) == time_for(cause, @delays[..at])
    }

    edit whole = wholes.get_or_insert(delay.cause, Delay { ..delay, seconds: 0 })
    whole.seconds += delay.seconds
  }

  wholes.values()
}

// When a train left a stay, when it was due to, and what held it there.
data Passage { left: Time, due: Time, holds: List<Hold>, stop: BookedStop? = none }

data BookedStop { run_through_time: Int }

// An entry for each stay of a journey but the last.
pub type Ledger { pub readonly entries: List<Entry> }
  claim @entries.size > 0
  claim change_of(@entries[0]) == @entries[0].lateness
  claim every k in 1..@entries.size {
    @entries[k - 1].lateness + change_of(@entries[k]) == @entries[k].lateness
  }
  claim every k, entry in @entries {
    adds_up_while_late(entry, if k == 0 { 0 } else { @entries[k - 1].lateness })
  }

spec fn change_of(entry: Entry) -> Int { entry.own + entry.early_running + time_held(entry.delays) }

// Using up early running never makes a train late, and comes before anything that does.
pub spec fn adds_up_while_late(entry: Entry, lateness_before: Int) -> Bool {
  late_after(entry, max(lateness_before, 0)) == max(entry.lateness, 0)
}

// How late a train is after an entry's changes, taken in order, or 0 if it's early.
pub spec fn late_after(entry: Entry, late_before: Int) -> Int {
  max(late_before + min(entry.own, 0), 0) + time_held(entry.delays) + max(entry.own, 0)
}

pub spec fn time_held(delays: [Delay]) -> Int { delays.sum(delay => delay.seconds) }

// The early running and the delays in a stay come to no more than was lost there, or at a booked
// stop, than the train stood after it could have left. Each delay's cause was in the train's way,
// and is blamed only for time while it was, after the train was due to leave.
pub spec fn is_fair(entry: Entry, movements: Movements, line: Layout, step: Step) -> Bool {
  journey = movements.journeys.get(step.journey) else return false
  service = journey.service else return false
  (some(here), some(next), some(due)) = (
    journey.stays.get(step.stay),
    journey.stays.get(step.stay + 1),
    service.due.get(step.stay),
  ) else return false
  blamed = entry.early_running + time_held(entry.delays)
  entry.early_running >= 0
    and (blamed <= max(change_of(entry), 0)
      or (service.legs[1..].any(leg => leg.origin == here.section.block)
        and line.blocks.get(here.section.block) is some(block)
        and blamed <= next.start - max(due, here.start + block.running_time)))
    and every delay in entry.delays {
      from = if delay.cause is :inbound(_) { due } else { max(due, here.start) }
      delay.seconds > 0
        and movements.release(step, delay.cause) is some(until)
        and delay.seconds <= min(until, next.start) - from
    }
}

// Returns none if the train isn't in the timetable.
pub fn of_journey(movements: Movements, line: Layout, journey: Size) -> Ledger? {
  spec stays = movements.journeys[journey].stays
  claim (result is none) == (movements.journeys[journey].service is none)
  claim if result is some(ledger) and movements.journeys[journey].service is some(service) {
    ledger.entries.size == stays.size - 1 and every k in 0..ledger.entries.size {
      ledger.entries[k].lateness == stays[k + 1].start - service.due[k]
    }
  }

  claim if result is some(ledger) {
    every stay, entry in ledger.entries { is_fair(entry, movements, line, Step { journey, stay }) }
  }

  each = movements.journeys[journey]
  service = try each.service
  var entries = List<Entry>(), lateness = 0
  for stay in 0..each.stays.size - 1 {
    invariant entries.size == stay
      and lateness == if stay == 0 { 0 } else { entries[stay - 1].lateness }
    invariant if stay > 0 { change_of(entries[0]) == entries[0].lateness }

    here = each.stays[stay]
    stop = BookedStop { run_through_time: moves.run_through_time(here, line) }
    passage = Passage {
      left: each.stays[stay + 1].start,
      due: service.due[stay],
      holds: movements.holds(Step { journey, stay }),
      stop: if service.stops_at(here.section.block) { stop } else { none },
    }

    entry = settle(passage, lateness)
    lateness = entry.lateness
    entries.push(entry)
  }

  Ledger { entries }
}

// On arrival, or where the train was last seen.
pub fn Ledger.final_lateness(self) -> Int { @entries[@entries.size - 1].lateness }

// How late the train was as it reached a stay, which mustn't be its first.
pub fn Ledger.lateness_at(self, stay: Size) -> Int { @entries[stay - 1].lateness }

// How far a train had got once it was out of the way of one that waited for it. That's the stay
// after the awaited one, unless its journey ended there. It's none for an unlisted train.
pub fn out_of_the_way(awaited: Step, ledgers: [Ledger?]) -> Step? {
  account = try ledgers[awaited.journey]
  Step { ..awaited, stay: min(awaited.stay + 1, account.entries.size) }
}

// Lists where the other trains were that had delayed this one by when it reached a stay.
pub fn Ledger.trains_waited_for(self, stay: Size) -> List<Step> {
  claim every step in result {
    any entry in @entries[..stay] {
      any delay in entry.delays { delay.cause == :train(step) or delay.cause == :inbound(step) }
    }
  }

  @entries[..stay].flat_map(entry => entry.delays).filter_map(delay => match delay.cause {
    :train(step) | :inbound(step) => step
    :unexplained(_) => none
  })
}

pub data Totals { lost: Int, gained: Int }

// Adds up the sections after the origin.
pub fn Ledger.totals(self) -> Totals {
  claim result.lost >= 0 and result.gained >= 0
  claim result.lost - result.gained == @final_lateness() - @entries[0].lateness

  var lost = 0, gained = 0
  for k in 1..@entries.size {
    change = @entries[k].change()
    if change > 0 { lost += change } else { gained -= change }
  }

  Totals { lost, gained }
}

// When a train's waits begin to count. That's usually `on_pace`, when it would have left by keeping
// its lateness. But at a booked stop, it could have left at its booked time or when it would have
// run through, whichever is later, and so a late train's waits may count from sooner.
fn soonest_departure(passage: Passage, on_pace: Int) -> Int {
  stop = passage.stop else return on_pace
  could_have_left = max(passage.due, stop.run_through_time)
  min(on_pace, could_have_left)
}

// The time from a train's soonest departure until it did leave is shared out in order: to its early
// running, and then to each hold. The rest of its change in lateness is its own.
fn settle(passage: Passage, lateness_before: Int) -> Entry {
  spec lost = passage.left - passage.due - lateness_before
  claim result.lateness == passage.left - passage.due
  claim change_of(result) == lost
  claim adds_up_while_late(result, lateness_before)

  // Others are blamed for no more than was lost, counting what a booked stop would have made up.
  spec blamed = result.early_running + time_held(result.delays)
  claim blamed <= max(lost, 0)
    or (passage.stop is some(stop)
      and blamed <= passage.left - max(passage.due, stop.run_through_time))
  claim result.early_running >= 0 and every delay in result.delays { delay.seconds > 0 }

  // Nor for time before the train was due, or when they weren't holding it.
  claim every delay in result.delays {
    any hold in passage.holds {
      hold.cause == delay.cause
        and delay.seconds <= min(hold.until, passage.left) - max(hold.from, passage.due)
    }
  }

  on_pace = passage.due + lateness_before
  soonest = soonest_departure(passage, on_pace)
  early_running = max(min(passage.due, passage.left) - soonest, 0)
  var delays = List<Delay>(), settled = soonest + early_running
  for hold in passage.holds {
    invariant 0 <= time_held(delays) <= settled - soonest - early_running
    invariant settled <= max(soonest, passage.left)

    from = max(hold.from, settled)
    until = min(hold.until, passage.left)
    if from < until {
      delays.push(Delay { cause: hold.cause, seconds: until - from })
      settled = until
    }
  }

  own = passage.left - on_pace - early_running - delays.sum(delay => delay.seconds)
  Entry { early_running, delays, own, lateness: passage.left - passage.due }
}
