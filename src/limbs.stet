// Matches the left and right limbs in the joint tree, before any of their numbers are compared.
import ./findings { Finding, Report, note_on }
import ./model { Robot }
import ./pose { Mount, Pose }
import ./sides { Pair }

// The nearest part above another that has a twin, and how many moving joints are between them.
// Parts with no twin are passed over, since one side may have an extra frame of reference.
data Anchor { part: Size? = none, moving_joints: Int = 0 }

// `pairs` are those to compare, and each comes after the pairs that it hangs from.
pub type Limbs {
  pub readonly pairs: List<Pair>,
  twins: List<Size?>,
  anchors: List<Anchor>,
  is_limb: List<Bool>,
  is_finger: List<Bool>,
  labels: List<sides.Labels>,
}

pub fn find(robot: Robot, resting: Pose) -> Limbs {
  (names, branches) = (robot.parts.map(part => part.name), resting.branches())
  labels = sides.labels_in(names, (a, b) => branches[a].overlaps(branches[b]))
  var twins = List<Size?>.filled(robot.parts.size, none), pair_at = Map<Size, Pair>()
  for pair in sides.pair_up(names, labels) {
    twins[pair.left] = pair.right
    twins[pair.right] = pair.left
    pair_at[pair.left] = pair
    pair_at[pair.right] = pair
  }

  var is_limb = substantial_parts(robot, resting)
  var anchors = List.filled(robot.parts.size, Anchor {})
  var is_reached = List.filled(robot.parts.size, false), pairs = List<Pair>()
  for part in resting.order {
    parent = (resting.mounts[part] else continue).parent
    anchors[part] = if twins[parent] is not none {
      Anchor { part: parent }
    } else {
      moves = resting.mounts[parent] is some(mount) and mount.kind != :fixed
      Anchor {
        ..anchors[parent],
        moving_joints: anchors[parent].moving_joints + if moves { 1 } else { 0 },
      }
    }

    if anchors[part].part is some(above) and is_limb[above] { is_limb[part] = true }
    is_reached[part] = true
    if twins[part] is some(twin) and is_reached[twin] and (is_limb[part] or is_limb[twin]) {
      pairs.push(pair_at[part])
    }
  }

  is_finger = finger_parts(robot, resting, twins)
  Limbs { pairs, twins, anchors, is_limb, is_finger, labels }
}

// Marks the fingers of a lone gripper, and what hangs from them. If there's a gripper on each side,
// its fingers' twins are on the other one, and they're limbs like any others.
fn finger_parts(robot: Robot, resting: Pose, twins: [Size?]) -> List<Bool> {
  var marks = List.filled(robot.parts.size, false)
  for part in resting.order {
    parent = (resting.mounts[part] else continue).parent
    is_beside_twin = twins[part] is some(twin) and resting.mounts[twin]?.parent == parent
    marks[part] = marks[parent] or is_beside_twin and sides.is_finger(robot.parts[part].name)
  }

  marks
}

pub fn Limbs.is_in_gripper(self, pair: Pair) -> Bool {
  @is_finger[pair.left] and @is_finger[pair.right]
}

pub fn Limbs.outside_grippers(self) -> List<Pair> {
  @pairs.filter(pair => not @is_in_gripper(pair))
}

// Marks the parts that move, have a mass or a shape, or carry one that does. The others are frames
// of reference, such as a stereo camera's left and right eyes, which needn't mirror each other.
fn substantial_parts(robot: Robot, resting: Pose) -> List<Bool> {
  var marks = robot.parts.map(part => not part.is_bare())
  for part in reverse resting.order {
    mount = resting.mounts[part] else continue
    if mount.kind != :fixed { marks[part] = true }
    if marks[part] { marks[mount.parent] = true }
  }

  marks
}

// Returns the nearest part above this one that has a twin.
pub fn Limbs.carrier(self, part: Size) -> Size? { @anchors[part].part }

pub fn Limbs.is_central(self, part: Size) -> Bool {
  @twins[part] is none and @carrier(part) is none
}

pub fn mount_of(resting: Pose, part: Size) -> Mount {
  resting.mounts[part] else panic("the base is never in a pair that's compared")
}

// Twins have to hang from the same place, or from twins.
pub fn Limbs.misattached(self, robot: Robot, resting: Pose, pair: Pair) -> Finding? {
  (left, right) = (@anchors[pair.left], @anchors[pair.right])
  counterpart = if left.part is some(above) { @twins[above] } else { none }
  if counterpart == right.part and left.moving_joints == right.moving_joints { return none }

  left_joint = mount_of(resting, pair.left).joint_in(robot)
  right_joint = mount_of(resting, pair.right).joint_in(robot)
  Finding {
    check: :mirror_parent,
    line: right_joint.parent.line,
    message: "'{right_joint.child.name}' hangs from '{right_joint.parent.name}', which doesn't match "
      + "'{left_joint.child.name}' hanging from '{left_joint.parent.name}' (line {left_joint.parent.line})",
    hint: "a copied joint may still name a parent on the other side",
  }
}

// Marks the bare, fixed frames that twins hang from. One side may use those just to change its
// axes.
fn Limbs.spacers(self, robot: Robot, resting: Pose) -> List<Bool> {
  var marks = List.filled(robot.parts.size, false)
  for part in reverse resting.order {
    parent = (resting.mounts[part] else continue).parent
    is_fixed = resting.mounts[parent]?.kind == :fixed
    if (@twins[part] is not none or marks[part]) and is_fixed and robot.parts[parent].is_bare() {
      marks[parent] = true
    }
  }

  marks
}

// Marks the parts that carry one twin and not the other. They're in a limb, whatever their names.
fn Limbs.one_sided_parts(self, resting: Pose) -> List<Bool> {
  var marks = List.filled(resting.order.size, false), ranks = List.filled(resting.order.size, 0)
  for rank, part in resting.order { ranks[part] = rank }
  for pair in @pairs {
    if @carrier(pair.left) is not none or @carrier(pair.right) is not none { continue }

    // Climbs from both twins until they meet. A part is never above one of a lower rank.
    var a = pair.left, b = pair.right
    while a != b {
      if ranks[a] < ranks[b] { swap(edit a, edit b) }
      marks[a] = true
      a = mount_of(resting, a).parent
    }
  }

  marks
}

// Reports the top part of each limb that has no twin, and notes the other parts of limbs that can't
// be compared.
pub fn Limbs.unmatched(self, robot: Robot, resting: Pose) -> Report {
  claim findings.are_of_other_kinds(result.findings)

  var report = Report {}, is_reported = List.filled(robot.parts.size, false), skipped = List<Size>()
  (is_spacer, is_one_sided) = (@spacers(robot, resting), @one_sided_parts(resting))
  for number in resting.order {
    part = robot.parts[number]
    if @twins[number] is some(twin) {
      if number == resting.base { skipped.extend([number, twin]) }
    } else if @is_limb[number]
        and resting.mounts[number] is some(mount)
        and is_reported[mount.parent] {
      is_reported[number] = true
    } else if number == resting.base or not @is_limb[number] or is_spacer[number] {
      // Such a part needs no twin, but one that only seems to have one gets the note.
      if not @labels[number].is_empty() { skipped.push(number) }
    } else if sides.is_plainly_sided(part.name) {
      is_reported[number] = true
      report.findings.push(Finding {
        check: :no_twin,
        line: part.line,
        message: "'{part.name}' has no twin on the other side",
        hint: "twins have the same name, apart from left and right",
      })
    } else if @carrier(number) is not none
        or is_one_sided[number]
        or sides.may_be_sided(part.name) {
      skipped.push(number)
    }
  }

  report.notes = note_on(skipped.map(number => robot.parts[number].mention()), names => {
    "{names} couldn't be compared with a part on the other side"
  })

  report
}
