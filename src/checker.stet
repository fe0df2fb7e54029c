// Runs every check on a robot.
import ./connections
import ./findings { Finding, Note, Report }
import ./joints
import ./mirror
import ./model { Joint, Part, Robot }
import ./motors
import ./parts
import ./pose
import ./stance
import ./suggestions
import ./units

pub fn check(robot: Robot) -> Report {
  var report = Report { findings: robot.parts.flat_map(part => check_part(part)) }
  report.findings.append(check_joints(robot))
  report.notes.append(parts.untested(robot.parts))
  skeleton = connections.connect(robot) catch broken {
    report.findings.append(broken.findings)
    message = "the robot can't be posed until its joints form one tree, so its limbs, motors and standing weren't tested"
    report.notes.push(Note { line: robot.line, message })
    return report
  }

  resting = pose.at_rest(robot, skeleton)
  report.add(mirror.check(robot, resting))
  report.add(motors.check(robot, resting))
  report.add(stance.check(robot, resting))
  report
}

fn check_part(part: Part) -> List<Finding> {
  found = parts.faults(part)
  if found.is_empty() { return found }
  suggestions.with_corrections(found, units.candidates(part.source), correction => {
    parts.faults(units.corrected_part(part, correction))
  })
}

fn check_joints(robot: Robot) -> List<Finding> {
  named = Map.of(robot.parts, part => (part.name, part))
  robot.joints.flat_map(
    joint => check_joint(joint, named.get(joint.parent.name), named.get(joint.child.name))
  )
}

fn check_joint(joint: Joint, parent: read Part?, child: read Part?) -> List<Finding> {
  found = joints.faults(joint, parent, child)
  if found.is_empty() { return found }
  suggestions.with_corrections(found, units.candidates(joint.source), correction => {
    joints.faults(units.corrected_joint(joint, correction), parent, child)
  })
}
