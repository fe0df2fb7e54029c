// Runs every check on a robot.
import ./connections
import ./findings { Finding, Note, Report }
import ./model { Part, Robot }
import ./parts
import ./suggestions
import ./units

pub fn check(robot: Robot) -> Report {
  var report = Report { findings: robot.parts.flat_map(part => check_part(part)) }
  _ = connections.connect(robot) catch broken {
    report.findings.append(broken.findings)
    message = "the robot can't be posed until its joints form one tree, so its limbs and motors weren't tested"
    report.notes.push(Note { line: robot.line, message })
    return report
  }

  report
}

fn check_part(part: Part) -> List<Finding> {
  found = parts.faults(part)
  if found.is_empty() { return found }
  suggestions.with_corrections(found, units.candidates(part.source), correction => {
    parts.faults(units.corrected_part(part, correction))
  })
}
