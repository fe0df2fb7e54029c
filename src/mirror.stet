// Tests whether the left and right limbs mirror each other.
import vectors { vec3 }
import ./comparison { Comparison, Side }
import ./findings { Note, Report }
import ./geometry { Vector }
import ./limbs
import ./model { Robot }
import ./planes { Plane }
import ./pose { Pose }

pub fn check(robot: Robot, resting: Pose) -> Report {
  matched = limbs.find(robot, resting)
  var report = matched.unmatched(robot, resting)
  if matched.pairs.is_empty() {
    message = "no parts are named as left and right twins, so symmetry wasn't tested"
    report.notes.push(Note { line: robot.line, message })
    return report
  }

  plane = Plane { through: Vector.zero(), normal: vec3(0.0, 1.0, 0.0) }

  // One misplaced joint moves all that hangs from it, and only the joint is worth reporting.
  var is_displaced = List.filled(robot.parts.size, false), unplaced = List<Size>()
  for pair in matched.pairs {
    twins = Comparison {
      left: side(robot, resting, pair.left),
      right: side(robot, resting, pair.right),
      plane,
    }

    misattached = matched.misattached(robot, resting, pair)
    is_below_fault = matched.carrier(pair.right) is some(above) and is_displaced[above]
    found = if misattached is some(finding) {
      [finding] + twins.faults_in_kind()
    } else if is_below_fault {
      unplaced.push(pair.right)
      twins.faults_in_kind()
    } else {
      twins.faults()
    }

    if is_below_fault or found.any(finding => finding.check is :mirror_parent | :mirror_place) {
      is_displaced[pair.left] = true
      is_displaced[pair.right] = true
    }

    report.findings.append(found)
  }

  if unplaced.first() is some(first) {
    names = findings.name_list(unplaced.map(part => robot.parts[part].name))
    message = "only masses and motors were compared for {names}, below a joint that's out of place"
    report.notes.push(Note { line: robot.parts[first].line, message })
  }

  report
}

fn side(robot: Robot, resting: Pose, part: Size) -> Side {
  Side {
    part: robot.parts[part],
    joint: robot.joints[limbs.mount_of(resting, part).joint],
    frame: resting.frames[part],
    has_children: resting.has_children[part],
  }
}
