// Runs every check on a robot.
import ./connections
import ./findings { Note, Report }
import ./model { Robot }
import ./parts

pub fn check(robot: Robot) -> Report {
  var report = Report { findings: robot.parts.flat_map(part => parts.faults(part)) }
  _ = connections.connect(robot) catch broken {
    report.findings.append(broken.findings)
    message = "the robot can't be posed until its joints form one tree, so its limbs and motors weren't tested"
    report.notes.push(Note { line: robot.line, message })
    return report
  }

  report
}
