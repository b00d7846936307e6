// All the work from a draft to its report. Each part gets the room that the parts before it left.
import ./chance { Chance }
import ./draft { Draft }
import ./findings { Findings, MovedMonth }
import ./refusal { check_set_count }
import ./report { Style }
import ./room { Room }

pub fn report_on(
  draft: Draft,
  risk: Chance,
  style: Style,
  room: Room,
  cores: Int,
  with_moves: Bool,
) -> Text {
  if with_moves { check_set_count(draft.entries) }

  var left = room
  plan = draft.plan(edit left)
  findings = Findings.of(plan, risk, edit left, cores)
  if not with_moves { return report.write(plan, findings, risk, style, left) }

  moved = MovedMonth.best(plan, risk, findings.outlook, edit left, cores)
  report.write_with_moves(plan, findings, moved, risk, style, left)
}
