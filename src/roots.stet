// Words each loss of time as an original cause, here called a root to tell it from a hold's Cause.
import ./clock { Time }
import ./holds { Cause, Step }
import ./report { Report }
import ./shares { RootId }

// Time that a named train lost in one stay, to what held it or else by itself.
pub data Loss { step: Step, held_by: Cause? }

// Whose row a cause goes in.
pub type Owner = train(Text) | unexplained | unlisted | other_waits

pub data Root {
  time: Time,
  wording: Text,
  place: Text,
  owner: Owner,
  delayed: List<Size>,  // the journeys that it delayed directly
}

// A wait for a named train has a root too, though that train's causes may leave nothing for it.
pub type Roots {
  pub readonly all: List<Root>,  // by time, and then by wording
  pub readonly ids: Map<Loss, RootId>,
}

pub fn find(report: Report) -> Roots {
  var worded = losses(report).map(loss => (loss, describe(loss, report)))
  worded.sort_by(((_, root)) => (root.time, root.wording[..]))

  var all = List<Root>(), ids = Map<Loss, RootId>()
  for (loss, root) in take worded {
    if all.last() is some(last) and last.time == root.time and last.wording == root.wording {
      all[all.size - 1].delayed.push_unique(loss.step.journey)
    } else {
      all.push(root)
    }

    ids[loss] = all.size - 1
  }

  Roots { all, ids }
}

pub fn Roots.id(self, step: Step, held_by: Cause?) -> RootId {
  @ids.get(Loss { step, held_by }) else panic("every loss has a root")
}

fn losses(report: Report) -> List<Loss> {
  var found = List<Loss>()
  for journey, listed in report.ledgers {
    account = listed else continue
    for stay, entry in account.entries {
      step = Step { journey, stay }
      for delay in entry.delays {
        if delay.cause is not :booked_time { found.push(Loss { step, held_by: delay.cause }) }
      }

      if entry.own > 0 { found.push(Loss { step, held_by: none }) }
    }
  }

  found
}

fn describe(loss: Loss, report: Report) -> Root {
  step = loss.step
  cause = loss.held_by else {
    what = if step.stay == 0 { "leaving late" } else { "losing time" }
    return in_stay(step, what, :train(report.names[step.journey]), report)
  }

  match cause {
    :train(other) | :inbound(other) => {
      owner: Owner = if report.ledgers[other.journey] is none { :unlisted } else { :other_waits }
      in_stay(step, report.reason(cause), owner, report)
    }
    :unexplained(id) => {
      fault = report.movements.occupations[id]
      Root {
        time: fault.start,
        wording: "unexplained occupancy of {report.section(fault)}",
        place: report.place(fault.section.block),
        owner: :unexplained,
        delayed: [step.journey],
      }
    }
    :booked_time => panic("using up early running isn't a loss")
  }
}

fn in_stay(step: Step, what: Str, take owner: Owner, report: Report) -> Root {
  place = report.place(report.movements.stay(step).section.block)
  Root {
    time: report.movements.next_stay(step).start,
    wording: "{report.names[step.journey]} at {place}, {what}",
    place,
    owner,
    delayed: [step.journey],
  }
}
