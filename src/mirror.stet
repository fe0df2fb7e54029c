// Tests whether the left and right limbs mirror each other.
import ./comparison { Comparison, Side }
import ./findings { Correction, Finding, Note, Report, present }
import ./geometry { Frame }
import ./joints
import ./limbs
import ./model { Joint, Part, Robot }
import ./parts
import ./planes { Landmarks, Plane }
import ./pose { Pose }
import ./sides { Pair }
import ./suggestions
import ./units

pub fn check(robot: Robot, resting: Pose) -> Report {
  matched = limbs.find(robot, resting)
  var report = matched.unmatched(robot, resting)
  if matched.pairs.is_empty() {
    message = "no parts are named as left and right twins, so symmetry wasn't tested"
    report.notes.push(Note { line: robot.line, message })
    return report
  }

  plane = robot_plane(robot, resting, matched.pairs)
  compared = matched.pairs.size.with_noun("pair of twins was", "pairs of twins were")
  report.notes.push(Note {
    line: robot.line,
    message: "{compared} compared in the plane {plane.description()}",
  })

  // One misplaced joint moves all that hangs from it, and only the joint is worth reporting.
  var is_displaced = List.filled(robot.parts.size, false), unplaced = List<Size>()
  for pair in matched.pairs {
    misattached = matched.misattached(robot, resting, pair)
    is_below_fault = matched.carrier(pair.right) is some(above) and is_displaced[above]
    if is_below_fault and misattached is none { unplaced.push(pair.right) }
    is_placed = misattached is none and not is_below_fault
    found = present([misattached]) + check_pair(robot, resting, pair, plane, is_placed)
    if is_below_fault or found.any(finding => finding.check is :mirror_parent | :mirror_place) {
      is_displaced[pair.left] = true
      is_displaced[pair.right] = true
    }

    report.findings.append(found)
  }

  if unplaced.first() is some(first) {
    names = findings.name_list(unplaced.map(part => robot.parts[part].name))
    message = "only masses and motors were compared for {names}, below a joint that's out of place"
    report.notes.push(Note { line: robot.parts[first].line, message })
  }

  report
}

// Either twin may be the one in the wrong unit, so corrections are tried on both, and on their
// joints.
fn check_pair(
  robot: Robot,
  resting: Pose,
  pair: Pair,
  plane: Plane,
  is_placed: Bool,
) -> List<Finding> {
  twins = compare(robot, resting, pair, plane)
  found = differences(twins, is_placed)
  if found.is_empty() { return found }

  candidates = [twins.left, twins.right].flat_map(
    each => units.candidates(each.part.source) + units.candidates(each.joint.source)
  )
  suggestions.with_corrections(found, candidates, correction => {
    left = corrected(robot, resting, pair.left, correction)
    right = corrected(robot, resting, pair.right, correction)
    differences(Comparison { left: left.side(), right: right.side(), plane }, is_placed)
      + left.new_faults
      + right.new_faults
  })
}

fn differences(twins: Comparison, is_placed: Bool) -> List<Finding> {
  if is_placed { twins.faults() } else { twins.faults_in_kind() }
}

// One side after a correction. `new_faults` keeps a sound twin from being "corrected" to match a
// bad one.
data Corrected {
  part: Part,
  joint: Joint,
  frame: Frame,
  has_children: Bool,
  new_faults: List<Finding>,
}

fn corrected(robot: Robot, resting: Pose, number: Size, correction: Correction) -> Corrected {
  (before, above) = (side(robot, resting, number), limbs.mount_of(resting, number).parent)
  part = units.corrected_part(before.part, correction)
  joint = units.corrected_joint(before.joint, correction)
  parent = robot.parts[above]
  old_faults = parts.faults(before.part) + joints.faults(before.joint, parent, before.part)
  new_faults = (parts.faults(part) + joints.faults(joint, parent, part)).filter(
    fault => not old_faults.any(each => each.check == fault.check)
  )
  frame = pose.child_frame(resting.frames[above], joint)
  Corrected { part, joint, frame, has_children: before.has_children, new_faults }
}

fn Corrected.side(self) -> Side {
  Side { part: @part, joint: @joint, frame: @frame, has_children: @has_children }
}

// The trunk is the first part with a mass, since the base is often only a frame of reference.
fn robot_plane(robot: Robot, resting: Pose, pairs: [Pair]) -> Plane {
  trunk =
    resting.order.first_where(part => robot.parts[part].matter() is not none) else resting.base
  (part, frame) = (robot.parts[trunk], resting.frames[trunk])
  middles = [part.solids().first()?.frame.at, part.matter()?.center].filter_map(
    middle => frame.transform_point(try middle)
  )
  marks =
    pairs.map(pair => landmarks(side(robot, resting, pair.left), side(robot, resting, pair.right)))

  // Landmarks can't tell apart planes that are nearly the same, so the whole comparison decides.
  planes.candidates(marks, frame, middles).min_by(plane => {
    var mirrored = 0, mirrored_across = 0
    for at, pair in pairs {
      twins = compare(robot, resting, pair, plane)
      if twins.faults().size > twins.faults_in_kind().size { continue }
      mirrored += 1
      if plane.fits(marks[at]) { mirrored_across += 1 }
    }

    (-mirrored_across, -mirrored)
  }) else panic("x and y are always upright")
}

fn landmarks(left: Side, right: Side) -> Landmarks {
  axes = if left.axis() is some(a) and right.axis() is some(b) { (a, b) } else { none }
  if left.center() is some(a) and right.center() is some(b) {
    return Landmarks { left: a, right: b, axes }
  }

  Landmarks { left: left.frame.at, right: right.frame.at, axes }
}

fn compare(robot: Robot, resting: Pose, pair: Pair, plane: Plane) -> Comparison {
  Comparison {
    left: side(robot, resting, pair.left),
    right: side(robot, resting, pair.right),
    plane,
  }
}

fn side(robot: Robot, resting: Pose, part: Size) -> Side {
  Side {
    part: robot.parts[part],
    joint: robot.joints[limbs.mount_of(resting, part).joint],
    frame: resting.frames[part],
    has_children: resting.has_children[part],
  }
}
