// Tests whether the left and right limbs mirror each other.
import ./comparison { Comparison, Side }
import ./findings { Correction, Finding, Note, Report, note_on, present }
import ./geometry { Frame }
import ./joints
import ./limbs { Limbs }
import ./model { Joint, Mention, Part, Robot }
import ./parts
import ./plane_choice
import ./planes { Plane }
import ./pose { Pose }
import ./quantities { rounded }
import ./sides { Pair }
import ./suggestions
import ./trunks { Trunk }
import ./units

pub fn check(robot: Robot, resting: Pose) -> Report {
  claim findings.are_of_other_kinds(result.findings)

  matched = limbs.find(robot, resting)
  var report = matched.unmatched(robot, resting)
  if matched.pairs.is_empty() {
    message = "no parts are named as left and right twins, so symmetry wasn't tested"
    report.notes.push(Note { line: robot.line, message })
    return report
  }

  outside_grippers = matched.outside_grippers()
  trunk = trunks.find(robot, resting, matched)
  plane = plane_choice.for_robot(robot, resting, matched, trunk)
  var message = "left and right were compared in the plane {plane.description()}"
  if outside_grippers.size < matched.pairs.size {
    message += ", or for a gripper's fingers, about their hand"
  }

  report.notes.push(Note { line: robot.line, message })
  if not outside_grippers.is_empty() {
    report.notes.append(doubts(robot.parts[trunk.part], trunk, plane, "that plane"))
  }

  report.add(check_pairs(robot, resting, matched, plane))
  report
}

// Says if the trunk doesn't vouch for the plane, which the message calls `subject`.
fn doubts(part: Part, trunk: Trunk, plane: Plane, subject: Str) -> List<Note> {
  reason: Text = if plane_choice.is_guessed(plane, trunk) {
    "'{part.name}' has no shapes that show its middle, so {subject} is a guess"
  } else if not trunk.body.is_empty() and not plane.mirrors(trunk.middle, trunk.middle) {
    "{subject} misses the middle of '{part.name}' by {rounded(plane.distance_to(trunk.middle))} m"
  } else {
    return []
  }

  [Note { line: part.line, message: "{reason}, which could hide a limb that's out of place" }]
}

// How to compare a pair. `hand` is what a gripper's fingers hang from, since they may need a plane
// of their own. Twins are displaced if they hang from a joint that's out of place, and then only
// that joint is worth reporting.
data Basis { plane: Plane, hand: Trunk? = none, is_displaced: Bool = false }

fn Basis.plane_for(self, left: Side, right: Side) -> Plane {
  hand = @hand else return @plane
  plane_choice.for_fingers(@plane, hand, left, right)
}

fn check_pairs(robot: Robot, resting: Pose, matched: Limbs, plane: Plane) -> Report {
  claim findings.are_of_other_kinds(result.findings)

  var report = Report {}, unplaced = List<Mention>()
  var bases_below = List.filled(robot.parts.size, Basis { plane })
  for pair in matched.pairs {
    misattached = matched.misattached(robot, resting, pair)
    basis = if misattached is not none {
      Basis { plane, is_displaced: true }
    } else if matched.carrier(pair.right) is some(above) {
      bases_below[above]
    } else if matched.is_in_gripper(pair) {
      Basis {
        plane,
        hand: trunks.of_part(robot, resting, limbs.mount_of(resting, pair.right).parent),
      }
    } else {
      Basis { plane }
    }

    if basis.is_displaced and misattached is none {
      unplaced.push(robot.parts[pair.right].mention())
    }

    (left, right) = (Side.of(robot, resting, pair.left), Side.of(robot, resting, pair.right))
    found = differences(left, right, basis)
    used = basis.plane_for(left, right)
    if basis.hand is some(hand) and used != plane {
      report.notes.append(doubts(robot.parts[hand.part], hand, used, "the fingers' plane"))
    }

    bases_below[pair.left] = Basis {
      plane: used,
      is_displaced: basis.is_displaced or shows_displacement(found),
    }

    bases_below[pair.right] = bases_below[pair.left]
    report.findings.append(
      present([misattached]) + with_corrections(robot, resting, matched, plane, pair, basis, found)
    )
  }

  report.notes.append(note_on(unplaced, names => {
    "only masses and motors were compared for {names}, below a part that's out of place"
  }))

  report
}

// A part that's wrong in several ways at once has probably been turned by its joint.
fn shows_displacement(found: [Finding]) -> Bool {
  found.any(finding => finding.check == :mirror_place)
    or found.count(
      finding => finding.check is :mirror_axis | :mirror_center | :mirror_inertia | :mirror_shape
    ) >= 2
}

// Either twin may be the one in the wrong unit, so corrections are tried on both, and on their
// joints. A retest only counts if the robot's `plane` would stay where it is.
fn with_corrections(
  robot: Robot,
  resting: Pose,
  matched: Limbs,
  plane: Plane,
  pair: Pair,
  basis: Basis,
  found: [Finding],
) -> List<Finding> {
  claim if findings.are_of_other_kinds(found) { findings.are_of_other_kinds(result) }

  if found.is_empty() { return [] }
  (left, right) = (Side.of(robot, resting, pair.left), Side.of(robot, resting, pair.right))
  candidates = units.for_twins(left.part, left.joint, right.part, right.joint)
  suggestions.with_corrections(found, candidates, correction => {
    new_left = corrected(robot, resting, pair.left, correction)
    new_right = corrected(robot, resting, pair.right, correction)
    new_faults = new_left.new_faults + new_right.new_faults
    if not new_faults.is_empty() { return new_faults }
    remaining = differences(new_left.side(), new_right.side(), basis)

    // Finding the plane takes the whole robot, so it's only done for a correction that helps.
    helps = remaining.size < found.size
    if helps and plane_after(robot, resting, matched, pair, correction) != plane {
      copy found
    } else {
      remaining
    }
  })
}

fn differences(left: Side, right: Side, basis: Basis) -> List<Finding> {
  claim findings.are_of_other_kinds(result)

  twins = Comparison { left, right, plane: basis.plane_for(left, right) }
  if basis.is_displaced { twins.faults_in_kind() } else { twins.faults() }
}

// One side after a correction. `new_faults` keeps a sound twin from being "corrected" to match a
// bad one.
data Corrected {
  part: Part,
  joint: Joint,
  frame: Frame,
  has_children: Bool,
  new_faults: List<Finding>,
}

fn corrected(robot: Robot, resting: Pose, number: Size, correction: Correction) -> Corrected {
  (before, above) = (Side.of(robot, resting, number), limbs.mount_of(resting, number).parent)
  part = units.corrected_part(before.part, correction)
  joint = units.corrected_joint(before.joint, correction)
  parent = robot.parts[above]
  var new_faults = List<Finding>()
  if part.source != before.part.source or joint.source != before.joint.source {
    old_faults = parts.faults(before.part) + joints.faults(before.joint, parent, before.part)
    new_faults = (parts.faults(part) + joints.faults(joint, parent, part)).filter(
      fault => not old_faults.any(each => each.check == fault.check)
    )
  }

  frame = pose.child_frame(resting.frames[above], joint)
  Corrected { part, joint, frame, has_children: before.has_children, new_faults }
}

fn Corrected.side(self) -> Side {
  Side { part: @part, joint: @joint, frame: @frame, has_children: @has_children }
}

// Returns the robot's plane as it would be found if the correction were typed into the file.
fn plane_after(
  robot: Robot,
  resting: Pose,
  matched: Limbs,
  pair: Pair,
  correction: Correction,
) -> Plane {
  var mended = copy robot
  for part in [pair.left, pair.right] {
    joint = limbs.mount_of(resting, part).joint
    mended.parts[part] = units.corrected_part(robot.parts[part], correction)
    mended.joints[joint] = units.corrected_joint(robot.joints[joint], correction)
  }

  moved = resting.for_robot(mended)
  plane_choice.for_robot(mended, moved, matched, trunks.find(mended, moved, matched))
}
