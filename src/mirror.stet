// Tests whether the left and right limbs mirror each other.
import ./findings { Note, Report }
import ./limbs
import ./model { Robot }
import ./pose { Pose }

pub fn check(robot: Robot, resting: Pose) -> Report {
  found = limbs.find(robot, resting)
  var report = found.unmatched(robot, resting)
  if found.pairs.is_empty() {
    message = "no parts are named as left and right twins, so symmetry wasn't tested"
    report.notes.push(Note { line: robot.line, message })
  }

  report.findings.append(found.pairs.filter_map(pair => found.misattached(robot, resting, pair)))
  report
}
