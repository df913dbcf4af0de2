// The phrases that the report and the ranking of causes share.
import ./clock
import ./findings { Findings }
import ./holds { Cause, Step }
import ./records { Id }

pub fn part(title: Str, body: Str) -> Text {
  "{title}\n{if body.is_empty() { "none\n" } else { body }}"
}

pub fn reason(cause: Cause, findings: Findings) -> Text {
  match cause {
    :train(step) => "waiting for {findings.names[step.journey]}"
    :inbound(step) => "coming in as {findings.names[step.journey]}"
    :unexplained(id) => "held by {fault(id, findings)}"
  }
}

pub fn fault(id: Id, findings: Findings) -> Text {
  "unexplained occupancy of {findings.line.name(findings.log.occupations[id].section)}"
}

// Says where a named train got to, when, and how late.
pub fn reached(step: Step, how_late: Str, findings: Findings) -> Text {
  stay = findings.movements.stay(step)
  "{findings.names[step.journey]} reached {findings.line.place_name(stay.section.block)} "
    + "{how_late}, at {clock.date_and_time(stay.start)}\n"
}
