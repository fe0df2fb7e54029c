// Runs every check on a robot.
import ./connections { Skeleton }
import ./findings { Finding, Note, Report, is_about_matter, is_about_tree }
import ./joints
import ./mirror
import ./model { Joint, Part, Robot }
import ./motors
import ./parts
import ./placeholders
import ./pose
import ./stance
import ./suggestions
import ./units

// Whether the findings call the tree broken exactly when it is.
pub spec fn judges_tree(found: [Finding], robot: Robot) -> Bool {
  (any finding in found { is_about_tree(finding.check) })
    == not any skeleton: Skeleton { connections.is_skeleton_of(robot, skeleton) }
}

// Whether the findings have every impossible mass or inertia, and have none if all are real.
pub spec fn judges_matter(found: [Finding], robot: Robot) -> Bool {
  (every part in robot.parts { parts.reports_impossible_matter(found, part) })
    and every finding in found {
      if is_about_matter(finding.check) {
        any part in robot.parts { parts.has_doubtful_matter(part) }
      }
    }
}

pub spec fn judges_meshes(found: [Finding], robot: Robot) -> Bool {
  every part in robot.parts { parts.reports_lost_meshes(found, part) }
}

pub fn check(robot: Robot, placeholder_names: Set<Text> = Set()) -> Report {
  claim judges_tree(result.findings, robot)
  claim judges_matter(result.findings, robot)
  claim judges_meshes(result.findings, robot)

  of_parts = check_parts(robot, placeholder_names)
  of_whole = check_whole(robot)
  Report {
    findings: of_parts.findings + check_joints(robot) + of_whole.findings,
    notes: of_parts.notes
      + parts.untested(robot.parts, joints.excused_parents(robot))
      + joints.untested(robot)
      + of_whole.notes,
  }
}

fn check_whole(robot: Robot) -> Report {
  claim judges_tree(result.findings, robot)
  claim every finding in result.findings { not is_about_matter(finding.check) }

  skeleton = connections.connect(robot) catch broken {
    message = "the robot can't be posed until its joints form one tree, so its limbs, motors and standing weren't tested"
    return Report { findings: broken.findings, notes: [Note { line: robot.line, message }] }
  }

  resting = pose.at_rest(robot, skeleton)
  var report = mirror.check(robot, resting)
  report.add(motors.check(robot, resting))
  report.add(stance.check(robot, resting))
  report
}

fn check_parts(robot: Robot, placeholder_names: Set<Text>) -> Report {
  claim judges_matter(result.findings, robot)
  claim judges_meshes(result.findings, robot)
  claim every finding in result.findings { not is_about_tree(finding.check) }

  var report = Report {}
  for part in robot.parts {
    report.findings.append(parts.mesh_faults(part))
    if placeholder_names.has(part.name) {
      report.add(placeholders.leave_out(part, check_part(part)))
    } else {
      report.findings.append(check_part(part))
    }
  }

  report
}

fn check_part(part: Part) -> List<Finding> {
  claim parts.reports_impossible_matter(result, part) and parts.are_fair_to(result, part)

  // Each suggestion clears its finding, when the part is read again with it.
  claim every finding in result {
    every correction in finding.corrections {
      every after in parts.faults(units.corrected_part(part, correction)) {
        after.check != finding.check
      }
    }
  }

  found = parts.faults(part)
  if found.is_empty() { return found }
  suggestions.with_corrections(found, units.for_part(part), correction => {
    parts.faults(units.corrected_part(part, correction))
  })
}

fn check_joints(robot: Robot) -> List<Finding> {
  claim findings.are_of_other_kinds(result)

  named = Map.of(robot.parts, part => (part.name, part))
  robot.joints.flat_map(
    joint => check_joint(joint, named.get(joint.parent.name), named.get(joint.child.name))
  )
}

fn check_joint(joint: Joint, parent: read Part?, child: read Part?) -> List<Finding> {
  claim findings.are_of_other_kinds(result)

  // Each suggestion clears its finding, when the joint is read again with it.
  claim every finding in result {
    every correction in finding.corrections {
      every after in joints.faults(units.corrected_joint(joint, correction), parent, child) {
        after.check != finding.check
      }
    }
  }

  found = joints.faults(joint, parent, child)
  if found.is_empty() { return found }
  suggestions.with_corrections(found, units.for_joint(joint), correction => {
    joints.faults(units.corrected_joint(joint, correction), parent, child)
  })
}
