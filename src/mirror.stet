// Tests whether the left and right limbs mirror each other.
import ./comparison { Comparison, Side }
import ./findings { Note, Report }
import ./limbs
import ./model { Robot }
import ./planes { Landmarks, Plane }
import ./pose { Pose }
import ./sides { Pair }

pub fn check(robot: Robot, resting: Pose) -> Report {
  matched = limbs.find(robot, resting)
  var report = matched.unmatched(robot, resting)
  if matched.pairs.is_empty() {
    message = "no parts are named as left and right twins, so symmetry wasn't tested"
    report.notes.push(Note { line: robot.line, message })
    return report
  }

  plane = robot_plane(robot, resting, matched.pairs)
  compared = matched.pairs.size.with_noun("pair of twins was", "pairs of twins were")
  report.notes.push(Note {
    line: robot.line,
    message: "{compared} compared in the plane {plane.description()}",
  })

  // One misplaced joint moves all that hangs from it, and only the joint is worth reporting.
  var is_displaced = List.filled(robot.parts.size, false), unplaced = List<Size>()
  for pair in matched.pairs {
    twins = compare(robot, resting, pair, plane)
    misattached = matched.misattached(robot, resting, pair)
    is_below_fault = matched.carrier(pair.right) is some(above) and is_displaced[above]
    found = if misattached is some(finding) {
      [finding] + twins.faults_in_kind()
    } else if is_below_fault {
      unplaced.push(pair.right)
      twins.faults_in_kind()
    } else {
      twins.faults()
    }

    if is_below_fault or found.any(finding => finding.check is :mirror_parent | :mirror_place) {
      is_displaced[pair.left] = true
      is_displaced[pair.right] = true
    }

    report.findings.append(found)
  }

  if unplaced.first() is some(first) {
    names = findings.name_list(unplaced.map(part => robot.parts[part].name))
    message = "only masses and motors were compared for {names}, below a joint that's out of place"
    report.notes.push(Note { line: robot.parts[first].line, message })
  }

  report
}

// The trunk is the first part with a mass, since the base is often only a frame of reference.
fn robot_plane(robot: Robot, resting: Pose, pairs: [Pair]) -> Plane {
  trunk =
    resting.order.first_where(part => robot.parts[part].matter() is not none) else resting.base
  (part, frame) = (robot.parts[trunk], resting.frames[trunk])
  middles = [part.solids().first()?.frame.at, part.matter()?.center].filter_map(
    middle => frame.transform_point(try middle)
  )
  marks =
    pairs.map(pair => landmarks(side(robot, resting, pair.left), side(robot, resting, pair.right)))

  // Landmarks can't tell apart planes that are nearly the same, so the whole comparison decides.
  planes.candidates(marks, frame, middles).min_by(plane => {
    var mirrored = 0, mirrored_across = 0
    for at, pair in pairs {
      twins = compare(robot, resting, pair, plane)
      if twins.faults().size > twins.faults_in_kind().size { continue }
      mirrored += 1
      if plane.fits(marks[at]) { mirrored_across += 1 }
    }

    (-mirrored_across, -mirrored)
  }) else panic("x and y are always upright")
}

fn landmarks(left: Side, right: Side) -> Landmarks {
  axes = if left.axis() is some(a) and right.axis() is some(b) { (a, b) } else { none }
  if left.center() is some(a) and right.center() is some(b) {
    return Landmarks { left: a, right: b, axes }
  }

  Landmarks { left: left.frame.at, right: right.frame.at, axes }
}

fn compare(robot: Robot, resting: Pose, pair: Pair, plane: Plane) -> Comparison {
  Comparison {
    left: side(robot, resting, pair.left),
    right: side(robot, resting, pair.right),
    plane,
  }
}

fn side(robot: Robot, resting: Pose, part: Size) -> Side {
  Side {
    part: robot.parts[part],
    joint: robot.joints[limbs.mount_of(resting, part).joint],
    frame: resting.frames[part],
    has_children: resting.has_children[part],
  }
}
