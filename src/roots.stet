// Words each loss of time as an original cause, here called a root to tell it from a hold's Cause.
import ./clock { Time }
import ./findings { Findings }
import ./holds { Cause, Step }
import ./shares { RootId }
import ./wording

// Time that a named train lost in one stay, to what held it or else by itself.
pub data Loss { step: Step, held_by: Cause? }

// Whose row a cause goes in.
pub type Owner = train(Text) | unexplained | unlisted | other_waits

pub data Root {
  time: Time,
  wording: Text,
  place: Text,
  owner: Owner,
  delayed: List<Size>,  // the journeys that it delayed directly
}

// A wait for a named train has a root too, though that train's causes may leave nothing for it.
pub type Roots {
  pub readonly all: List<Root>,  // by time, and then by wording
  pub readonly ids: Map<Loss, RootId>,
}

pub fn find(findings: Findings) -> Roots {
  var worded = losses(findings).map(loss => (loss, describe(loss, findings)))
  worded.sort_by(((_, root)) => (root.time, root.wording[..]))

  var all = List<Root>(), ids = Map<Loss, RootId>()
  for (loss, root) in take worded {
    if all.last() is some(last) and last.time == root.time and last.wording == root.wording {
      all[all.size - 1].delayed.push_unique(loss.step.journey)
    } else {
      all.push(root)
    }

    ids[loss] = all.size - 1
  }

  Roots { all, ids }
}

pub fn Roots.id(self, step: Step, held_by: Cause?) -> RootId {
  @ids.get(Loss { step, held_by }) else panic("every loss has a root")
}

fn losses(findings: Findings) -> List<Loss> {
  var found = List<Loss>()
  for journey, listed in findings.ledgers {
    account = listed else continue
    for stay, entry in account.entries {
      step = Step { journey, stay }
      for delay in entry.delays { found.push(Loss { step, held_by: delay.cause }) }
      if entry.own > 0 { found.push(Loss { step, held_by: none }) }
    }
  }

  found
}

fn describe(loss: Loss, findings: Findings) -> Root {
  step = loss.step
  cause = loss.held_by else {
    what = if step.stay == 0 { "leaving late" } else { "losing time" }
    return in_stay(step, what, :train(findings.names[step.journey]), findings)
  }

  match cause {
    :train(other) | :inbound(other) => {
      owner: Owner = if findings.ledgers[other.journey] is none { :unlisted } else { :other_waits }
      in_stay(step, wording.reason(cause, findings), owner, findings)
    }
    :unexplained(id) => {
      fault = findings.log.occupations[id]
      Root {
        time: fault.start,
        wording: wording.fault(id, findings),
        place: findings.line.place_name(fault.section.block),
        owner: :unexplained,
        delayed: [step.journey],
      }
    }
  }
}

fn in_stay(step: Step, what: Str, take owner: Owner, findings: Findings) -> Root {
  place = findings.line.place_name(findings.movements.stay(step).section.block)
  Root {
    time: findings.movements.next_stay(step).start,
    wording: "{findings.names[step.journey]} at {place}, {what}",
    place,
    owner,
    delayed: [step.journey],
  }
}
