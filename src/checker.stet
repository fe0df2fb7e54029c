// Runs every check on a robot.
import ./connections { Skeleton }
import ./findings { Finding, Note, Report, is_about_matter, is_about_tree }
import ./joints
import ./mirror
import ./model { Joint, Part, Robot }
import ./motors
import ./parts
import ./placeholders
import ./pose
import ./stance
import ./suggestions
import ./units
import ./untested

// Whether the findings call the tree broken exactly when it is.
pub spec fn judges_tree(found: [Finding], robot: Robot) -> Bool {
  (any finding in found { is_about_tree(finding.check) })
    == not any skeleton: Skeleton { connections.is_skeleton_of(robot, skeleton) }
}

// Whether the findings have every impossible mass or inertia, and have none if all are real.
pub spec fn judges_matter(found: [Finding], robot: Robot) -> Bool {
  (every part in robot.parts { parts.reports_impossible_matter(found, part) })
    and every finding in found {
      if is_about_matter(finding.check) {
        any part in robot.parts { parts.has_doubtful_matter(part) }
      }
    }
}

pub spec fn judges_meshes(found: [Finding], robot: Robot) -> Bool {
  every part in robot.parts { parts.reports_lost_meshes(found, part) }
}

// How many findings a part loses if it's a placeholder.
spec fn lost_by(part: Part) -> Int {
  check_part(part).count(finding => not is_about_matter(finding.check))
}

// The findings about a part that are printed, if these are the placeholders' names.
spec fn kept_by(part: Part, names: Set<Text>) -> [Finding] {
  parts.mesh_faults(part)
    + if names.has(part.name) {
      check_part(part).filter(finding => is_about_matter(finding.check))
    } else {
      check_part(part)
    }
}

// Whether each placeholder has a note with the number of findings that it loses.
spec fn counts_losses(notes: [Note], all: [Part], names: Set<Text>) -> Bool {
  every part in all {
    if names.has(part.name) { notes.has(placeholders.note(part, lost_by(part))) }
  }
}

pub fn check(robot: Robot, placeholder_names: Set<Text> = Set()) -> Report {
  claim judges_tree(result.findings, robot)
  claim judges_matter(result.findings, robot)
  claim judges_meshes(result.findings, robot)
  claim result.findings
    == robot.parts.flat_map(part => kept_by(part, placeholder_names))
      + check_joints(robot)
      + check_whole(robot).findings
  claim counts_losses(result.notes, robot.parts, placeholder_names)

  of_parts = check_parts(robot, placeholder_names)
  of_whole = check_whole(robot)
  Report {
    findings: of_parts.findings + check_joints(robot) + of_whole.findings,
    notes: of_parts.notes + untested.notes(robot) + of_whole.notes,
  }
}

// Whether `after` has no finding that `before` lacks, and lacks only those about placeholders' own
// values, as many as they lose.
spec fn loses_only(before: [Finding], after: [Finding], all: [Part], names: Set<Text>) -> Bool {
  (every finding in after { before.has(finding) })
    and (every finding in before {
      after.has(finding)
        or any part in all { names.has(part.name) and check_part(part).has(finding) }
    })
    and before.size - after.size
      == all.sum(part => if names.has(part.name) { lost_by(part) } else { 0 })
}

pub proof fn placeholders_lose_only_what_is_counted(
  robot: Robot,
  names: Set<Text>,
  no_names: Set<Text>,
) {
  require no_names.is_empty()

  claim if check(robot, no_names) returns plain {
    if check(robot, names) returns report {
      loses_only(plain.findings, report.findings, robot.parts, names)
        and counts_losses(report.notes, robot.parts, names)
    }
  }

  parts_lose_only(robot.parts, names, no_names)
}

proof fn parts_lose_only(all: [Part], names: Set<Text>, no_names: Set<Text>) {
  require no_names.is_empty()

  claim loses_only(
    all.flat_map(part => kept_by(part, no_names)),
    all.flat_map(part => kept_by(part, names)),
    all,
    names,
  )

  if not all.is_empty() { parts_lose_only(all[..all.size - 1], names, no_names) }
}

fn check_whole(robot: Robot) -> Report {
  claim judges_tree(result.findings, robot)
  claim every finding in result.findings { not is_about_matter(finding.check) }

  skeleton = connections.connect(robot) catch broken {
    message = "the robot can't be posed until its joints form one tree, so its limbs, motors and standing weren't tested"
    return Report { findings: broken.findings, notes: [Note { line: robot.line, message }] }
  }

  resting = pose.at_rest(robot, skeleton)
  var report = mirror.check(robot, resting)
  report.add(motors.check(robot, resting))
  report.add(stance.check(robot, resting))
  report
}

fn check_parts(robot: Robot, placeholder_names: Set<Text>) -> Report {
  claim judges_matter(result.findings, robot)
  claim judges_meshes(result.findings, robot)
  claim every finding in result.findings { not is_about_tree(finding.check) }
  claim result.findings == robot.parts.flat_map(part => kept_by(part, placeholder_names))
  claim counts_losses(result.notes, robot.parts, placeholder_names)

  var report = Report {}
  for at, part in robot.parts {
    invariant report.findings
      == robot.parts[..at].flat_map(each => kept_by(each, placeholder_names))
    invariant counts_losses(report.notes, robot.parts[..at], placeholder_names)

    report.findings.append(parts.mesh_faults(part))
    if placeholder_names.has(part.name) {
      report.add(placeholders.leave_out(part, check_part(part)))
    } else {
      report.findings.append(check_part(part))
    }
  }

  report
}

fn check_part(part: Part) -> List<Finding> {
  claim parts.reports_impossible_matter(result, part) and parts.are_fair_to(result, part)

  // Each suggestion clears its finding, when the part is read again with it.
  claim every finding in result {
    every correction in finding.corrections {
      every after in parts.faults(units.corrected_part(part, correction)) {
        after.check != finding.check
      }
    }
  }

  found = parts.faults(part)
  if found.is_empty() { return found }
  suggestions.with_corrections(found, units.for_part(part), correction => {
    parts.faults(units.corrected_part(part, correction))
  })
}

fn check_joints(robot: Robot) -> List<Finding> {
  claim findings.are_of_other_kinds(result)

  named = Map.of(robot.parts, part => (part.name, part))
  robot.joints.flat_map(
    joint => check_joint(joint, named.get(joint.parent.name), named.get(joint.child.name))
  )
}

fn check_joint(joint: Joint, parent: read Part?, child: read Part?) -> List<Finding> {
  claim findings.are_of_other_kinds(result)

  // Each suggestion clears its finding, when the joint is read again with it.
  claim every finding in result {
    every correction in finding.corrections {
      every after in joints.faults(units.corrected_joint(joint, correction), parent, child) {
        after.check != finding.check
      }
    }
  }

  found = joints.faults(joint, parent, child)
  if found.is_empty() { return found }
  suggestions.with_corrections(found, units.for_joint(joint), correction => {
    joints.faults(units.corrected_joint(joint, correction), parent, child)
  })
}
