// Compares a part and its joint with their twins. Only what a simulator could feel is compared, and
// only in overall coordinates, so it makes no difference which local axes each side is written in.
import vectors { vec3 }
import ./findings { Check, Finding, present }
import ./geometry { Frame, Matrix, Vector }
import ./inertia
import ./joints
import ./likeness
import ./limbs
import ./model { Inertial, Joint, Part, Robot, Shapes, Solid }
import ./parts
import ./planes { Plane }
import ./pose { Pose }
import ./quantities { point, rounded }
import ./solids

// Masses, inertias and efforts may differ by this share of the larger.
const share_tolerance = 0.02

pub data Side { part: read Part, joint: read Joint, frame: Frame, has_children: Bool }

pub fn Side.of(robot: Robot, resting: Pose, part: Size) -> Side {
  Side {
    part: robot.parts[part],
    joint: limbs.mount_of(resting, part).joint_in(robot),
    frame: resting.frames[part],
    has_children: resting.has_children[part],
  }
}

pub fn Side.center(self) -> Vector? { @frame.transform_point((try @part.matter()).center) }
pub fn Side.axis(self) -> Vector? { pose.overall_axis(@joint, @frame) }

// Returns the nearest point on the joint's hinge, or the point itself if there's no hinge.
pub fn Side.hinge_near(self, target: Vector) -> Vector {
  if @joint.kind == :prismatic { return target }
  axis = @axis() else return target
  @frame.at + axis * (target - @frame.at).dot(axis)
}

// Whether both have solids, and those and their frames are the same.
pub fn Side.has_same_solids(self, other: Side) -> Bool {
  (own, others) = (@placed(@part.solids()), other.placed(other.part.solids()))
  if own.is_empty() or own.size != others.size { return false }
  if not geometry.is_same_frame(@frame, other.frame) { return false }
  for at, solid in own {
    if not solids.is_copy(solid, others[at]) { return false }
  }

  true
}

pub data Comparison { left: Side, right: Side, plane: Plane }

// The differences that don't depend on where the twins are.
pub fn Comparison.faults_in_kind(self) -> List<Finding> {
  present([@different_motion(), @different_mass()])
}

// If the twins aren't in mirrored places, then nothing else about their positions could match.
pub fn Comparison.faults(self) -> List<Finding> {
  if @misplaced() is some(found) { return [found] + @faults_in_kind() }
  @faults_in_kind() + present([
    @different_axis() else @different_range(),
    @different_center(),
    if @different_mass() is none { @different_inertia() } else { none },
    @different_shapes("collision", @left.part.collision, @right.part.collision)
      else @different_shapes("visual", @left.part.visual, @right.part.visual),
  ])
}

// Whether the twins differ in nothing that another plane could mend.
pub fn Comparison.is_mirrored(self) -> Bool { @faults().size == @faults_in_kind().size }

// Either side could be the wrong one, so a finding is at the right side's line and names the
// left's.
fn Comparison.finding(
  self,
  check: Check,
  left_line: Int,
  right_line: Int,
  detail: Str,
  hint: Text? = none,
) -> Finding {
  message = "'{@right.part.name}' doesn't mirror '{@left.part.name}' (line {left_line}): {detail}"
  Finding { check, line: right_line, message, hint }
}

fn is_close(a: F64, b: F64) -> Bool { (a - b).abs() <= share_tolerance * max(a.abs(), b.abs()) }

fn Comparison.different_motion(self) -> Finding? {
  (left, right) = (@left.joint, @right.joint)
  if left.kind != right.kind {
    return @finding(
      :mirror_joint,
      left.lines.kind,
      right.lines.kind,
      "its joint is {right.kind.name}, not {left.kind.name}",
    )
  }

  if left.effort is none and right.effort is none { return none }
  if left.effort is some(a) and right.effort is some(b) and is_close(a, b) { return none }
  detail = "its effort limit is {right.effort.map(rounded) else "missing"}, not {left.effort.map(rounded) else "missing"}"
  @finding(:mirror_joint, left.lines.effort, right.lines.effort, detail)
}

fn Side.mass(self) -> F64 { @part.matter()?.mass else 0.0 }
fn Side.mass_line(self) -> Int { @part.inertial?.mass_line else @part.line }

fn Comparison.different_mass(self) -> Finding? {
  if is_close(@left.mass(), @right.mass()) { return none }
  detail = "its mass is {rounded(@right.mass())} kg, not {rounded(@left.mass())}"
  @finding(:mirror_mass, @left.mass_line(), @right.mass_line(), detail)
}

// A part's frame may be anywhere along its hinge, or anywhere at all if it has none. So frames that
// don't mirror are only a fault if they move the hinge, or take the whole part with them.
fn Comparison.misplaced(self) -> Finding? {
  (left, right) = (@left.frame.at, @right.frame.at)
  if @plane.mirrors(left, right) { return none }
  offset = @plane.reflect(left) - right
  is_hinge_moved = @right.joint.kind is :revolute | :continuous
    and @right.axis() is some(axis)
    and offset.cross(axis).length() > @plane.tolerance(left, right)
  if not is_hinge_moved and not @is_wholly_moved() { return none }

  detail = "its joint is at {point(right)}, not {point(@plane.reflect(left))}"
  hint: Text? = if (left - right).length() <= @plane.tolerance(left, right) {
    "both joints are in the same place, so a minus sign may be missing"
  } else {
    none
  }

  @finding(:mirror_place, @left.joint.lines.xyz, @right.joint.lines.xyz, detail, hint)
}

// With no mass or solids to go by, a part is judged by what hangs from it, or else by its frame.
fn Comparison.is_wholly_moved(self) -> Bool {
  var matches = List<Bool>()
  if @left.center() is some(left) and @right.center() is some(right) {
    matches.push(@plane.mirrors(left, right))
  }

  for (left, right) in [
    (@left.part.collision, @right.part.collision),
    (@left.part.visual, @right.part.visual),
  ] {
    if left.is_known() and right.is_known() {
      matches.push(@mismatch(left.solids, right.solids) is none)
    }
  }

  if matches.is_empty() {
    not @left.has_children or not @right.has_children
  } else {
    not matches.has(true)
  }
}

fn Comparison.different_axis(self) -> Finding? {
  (left, right) = (try @left.axis(), try @right.axis())
  skew = @plane.skew(left, right)
  if skew <= planes.angle_tolerance { return none }
  detail = "its joint's axis is {point(right)}, which is {rounded(skew.to_degrees())}° from {point(@plane.reflect_direction(left))}"
  @finding(:mirror_axis, @left.joint.lines.axis, @right.joint.lines.axis, detail, @turned_hint())
}

fn Comparison.turned_hint(self) -> Text {
  "if that line is right, check the rpy of the joints on lines {@left.joint.lines.turn} and {@right.joint.lines.turn}"
}

// Returns how far a joint can move each way from rest.
fn travel(joint: Joint) -> (F64, F64)? {
  (range, rest) = (try joint.range, pose.rest_position(joint))
  (max(range.lower - rest, -joints.unlimited), min(range.upper - rest, joints.unlimited))
}

// An axis may point either way, so long as its limits go with it. A mirror reverses a turn, but not
// a slide.
fn Comparison.different_range(self) -> Finding? {
  if @left.joint.kind != @right.joint.kind { return none }
  ((left_back, left_forward), (back, forward)) = (try travel(@left.joint), try travel(@right.joint))
  slides = @right.joint.kind == :prismatic
  is_aligned = @plane.reflect_direction(try @left.axis()).dot(try @right.axis()) > 0.0
  is_same_way = is_aligned == slides
  (due_back, due_forward) = if is_same_way {
    (left_back, left_forward)
  } else {
    (-left_forward, -left_back)
  }

  tolerance = if slides { planes.length_tolerance } else { planes.angle_tolerance }
  if max((back - due_back).abs(), (forward - due_forward).abs()) <= tolerance { return none }

  detail = "from rest, its joint moves {rounded(back)} to {rounded(forward)}, not {rounded(due_back)} to {rounded(due_forward)}"
  is_backward = max((back + due_forward).abs(), (forward + due_back).abs()) <= tolerance
  hint: Text? = if is_backward {
    "it moves the opposite way, so reverse either its axis or its limits"
  } else {
    none
  }

  (left, right) = (@left.joint.lines, @right.joint.lines)
  is_lower = (back - due_back).abs() > tolerance
  left_line = if is_lower == is_same_way { left.lower } else { left.upper }
  @finding(:mirror_range, left_line, if is_lower { right.lower } else { right.upper }, detail, hint)
}

fn Comparison.different_center(self) -> Finding? {
  (left, right) = (try @left.center(), try @right.center())
  if @plane.mirrors(left, right) { return none }
  detail = "its center of mass is at {point(right)}, not {point(@plane.reflect(left))}"
  (left_line, right_line) =
    ((try @left.part.matter()).center_line, (try @right.part.matter()).center_line)
  @finding(:mirror_center, left_line, right_line, detail, @turned_hint())
}

fn Comparison.different_inertia(self) -> Finding? {
  (left, right) = (try @left.part.matter(), try @right.part.matter())
  due = geometry.turned_inertia(left.inertia, @plane.reflection().times(@left.frame.linear))
  actual = geometry.turned_inertia(right.inertia, @right.frame.linear)
  (difference, scale) = (magnitude(due - actual), max(magnitude(due), magnitude(actual)))
  detail: Text = if difference > share_tolerance * scale {
    "its inertia differs by {rounded((100.0 * difference / scale).round())}%"
  } else {
    try different_least_moment(left, right)
  }

  local = geometry.turned_inertia(due, (@right.frame.linear.times(right.axes)).transpose())
  hint = "the mirror image has ixx={rounded(local.x.x)} iyy={rounded(local.y.y)} izz={rounded(local.z.z)} "
    + "ixy={term(local.x.y, scale)} ixz={term(local.x.z, scale)} iyz={term(local.y.z, scale)}"
  is_worth_copying = parts.faults(@left.part).is_empty()
  @finding(
    :mirror_inertia,
    left.inertia_line,
    right.inertia_line,
    detail,
    if is_worth_copying { hint } else { none },
  )
}

// A thin part's least moment is too small to show in its whole inertia. Rounding the products of
// inertia changes that moment, so they add to the tolerance.
fn different_least_moment(left: Inertial, right: Inertial) -> Text? {
  due = inertia.principal_moments(left.inertia).least
  actual = inertia.principal_moments(right.inertia).least
  scale = max(due.abs(), actual.abs()) + written_products(left) + written_products(right)
  rounding = magnitude(left.inertia) * 1e-12
  if (due - actual).abs() <= share_tolerance * scale + rounding { return none }
  "its least principal moment is {rounded(actual)} kg·m², not {rounded(due)}"
}

fn written_products(inertial: Inertial) -> F64 {
  written = geometry.turned_inertia(inertial.inertia, inertial.axes.transpose())
  written.x.y.abs() + written.x.z.abs() + written.y.z.abs()
}

// This is the same in any axes.
fn magnitude(matrix: Matrix) -> F64 {
  vec3(matrix.x.length(), matrix.y.length(), matrix.z.length()).length()
}

fn term(value: F64, scale: F64) -> Text {
  if value.abs() < scale * 1e-4 { "0" } else { rounded(value) }
}

fn Comparison.different_shapes(self, use: Str, left: Shapes, right: Shapes) -> Finding? {
  if left.is_empty() != right.is_empty() {
    return @finding(
      :mirror_shape,
      @left.part.line,
      @right.part.line,
      "only one of them has a {use} shape",
    )
  }

  // An unmeasured shape on one side may stand for any solids on the other.
  if left.has_unmeasured_shape != right.has_unmeasured_shape
      or left.solids.is_empty()
      or right.solids.is_empty() {
    return none
  }

  detail = "its {use} shapes are up to {rounded(try @mismatch(left.solids, right.solids))} m out"
  (left_solids, right_solids) = (@left.placed(left.solids), @right.placed(right.solids))
  (left_line, right_line) =
    @differing_lines(@odd_one(left_solids, right_solids), @odd_one(right_solids, left_solids))
  @finding(:mirror_shape, left_line, right_line, detail, @turned_hint())
}

// Returns the first solid that has no mirror image among the `others`, or else just the first.
fn Comparison.odd_one(self, shapes: [Solid], others: [Solid]) -> Solid {
  shapes.first_where(solid => not likeness.has_image(@plane, solid, others)) else shapes[0]
}

// Returns the lines that say why two solids don't mirror: their places, their sizes, or else the
// way that they're turned. A box's sides may be listed in any order. What's in a mesh's file can
// stand for any of those, so two meshes differ at their tags.
fn Comparison.differing_lines(self, left: Solid, right: Solid) -> (Int, Int) {
  if left.is_mesh() and right.is_mesh() { return (left.lines.tag, right.lines.tag) }
  if not @plane.mirrors(left.frame.at, right.frame.at) { return (left.lines.xyz, right.lines.xyz) }
  var due = solids.dimensions(left), actual = solids.dimensions(right)
  if due.size != actual.size { return (left.lines.size, right.lines.size) }
  if left.form is :box(_) {
    due.sort_by(size => size.meters)
    actual.sort_by(size => size.meters)
  }

  for at, size in due {
    if (size.meters - actual[at].meters).abs() > planes.length_tolerance / 2.0 {
      return (size.line, actual[at].line)
    }
  }

  (left.lines.turn, right.lines.turn)
}

fn Comparison.mismatch(self, left: [Solid], right: [Solid]) -> F64? {
  likeness.mismatch(@plane, @left.placed(left), @right.placed(right))
}

fn Side.placed(self, shapes: [Solid]) -> List<Solid> {
  shapes.map(solid => solids.placed(solid, @frame))
}
