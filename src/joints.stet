// Tests whether one joint is plausible.
import ./findings { Finding, Note, present }
import ./model { Joint, Part, Robot, Solid }
import ./parts { longest_length }
import ./quantities { rounded }
import ./solids

// A limit beyond this stands for "no limit".
pub const unlimited = 1e6

// How far a joint may be from its parent's shapes, as a multiple of the larger part's span. Rods
// and brackets often aren't drawn, so it's generous.
const widest_gap_per_span = 3.0

// `parent` and `child` are none if the file has no such part.
pub fn faults(joint: Joint, parent: read Part?, child: read Part?) -> List<Finding> {
  claim findings.are_of_other_kinds(result)

  present([
    zero_axis(joint),
    impossible_limit(joint),
    parts.over_a_turn("joint '{joint.name}'", joint.angles),
    excessive_range(joint),
    far_from_parent(joint, parent, child),
  ])
}

// Says which frames of reference have parts on them, since `gap` has nothing to measure those from.
pub fn untested(robot: Robot) -> List<Note> {
  solid = Set.of(robot.parts.filter(part => not part.is_bare()).map(part => part.name))
  holders = Set.of(
    robot.joints.filter(joint => solid.has(joint.child.name)).map(joint => joint.parent.name)
  )
  frames =
    robot.parts.filter(part => part.is_bare() and not part.is_world() and holders.has(part.name))
  first = frames.first() else return []
  names = findings.name_list(frames.map(part => part.name))
  [Note { line: first.line, message: "there were no shapes to compare with the joints of {names}" }]
}

// Returns the names of the parents that a joint is near enough to only thanks to their ball.
pub fn excused_parents(robot: Robot) -> Set<Text> {
  numbers = Map.of_pairs(List.filled_by(robot.parts.size, at => (robot.parts[at].name, at)))
  Set.of(robot.joints.filter_map(joint => {
    parent = robot.parts[try numbers.get(joint.parent.name)]
    if parent.is_world() or not parent.has_unmeasured_mesh() { return none }
    child = robot.parts[try numbers.get(joint.child.name)]
    _ = try gap_from(parent.outline(), joint, child)
    if far_from_parent(joint, parent, child) is none { copy parent.name } else { none }
  }))
}

fn zero_axis(joint: Joint) -> Finding? {
  if joint.axis.normalize() is not none { return none }
  message = "joint '{joint.name}' has an axis of zero length, so it has no direction to move in"
  Finding { check: :zero_axis, line: joint.lines.axis, message }
}

fn impossible_limit(joint: Joint) -> Finding? {
  (line, problem) = if joint.range is some(range) and range.lower > range.upper {
    (
      joint.lines.lower,
      "a lower limit of {rounded(range.lower)}, which is above its upper limit of {rounded(range.upper)}",
    )
  } else if joint.effort is some(effort) and effort < 0.0 {
    (joint.lines.effort, "an effort limit of {rounded(effort)}, which is below zero")
  } else {
    return none
  }

  Finding { check: :impossible_limit, line, message: "joint '{joint.name}' has {problem}" }
}

fn excessive_range(joint: Joint) -> Finding? {
  range = try joint.range
  bounds = [(range.lower.abs(), joint.lines.lower), (range.upper.abs(), joint.lines.upper)]
  (farthest, line) = try bounds.filter(bound => bound.0 < unlimited).max_by(bound => bound.0)
  (most, travel) = if joint.kind == :prismatic {
    (longest_length, "slide {rounded(farthest)} m")
  } else {
    (parts.full_turn, "turn {rounded(farthest)} radians, which is more than a full turn")
  }

  if farthest <= most { return none }
  Finding { check: :excessive_range, line, message: "joint '{joint.name}' can {travel}" }
}

// A robot may be put anywhere in the world.
fn far_from_parent(joint: Joint, parent: read Part?, child: read Part?) -> Finding? {
  if parent is some(part) and part.is_world() { return none }
  offset = joint.origin.at.length()
  place = if offset > longest_length {
    "{rounded(offset)} m from"
  } else {
    "{rounded(try gap(joint, try parent, try child))} m outside the shapes of"
  }

  message =
    "joint '{joint.name}' puts '{joint.child.name}' {place} its parent, '{joint.parent.name}'"
  Finding { check: :far_from_parent, line: joint.lines.xyz, message }
}

// Returns how far a child floats from its parent, if that's too far. A parent's unmeasured mesh may
// fill the ball around its solids.
fn gap(joint: Joint, parent: Part, child: Part) -> F64? {
  meters = try gap_from(parent.outline(), joint, child)
  if parent.has_unmeasured_mesh() {
    _ = try gap_from([solids.ball_around(parent.solids())], joint, child)
  }

  meters
}

// A child's frame may be anywhere, so long as its matter is close, and a mere frame of reference
// may be anywhere at all.
fn gap_from(outline: [Solid], joint: Joint, child: Part) -> F64? {
  if outline.is_empty() { return none }
  middle = child.solids().first()?.frame.at else (try child.matter()).center
  margin = widest_gap_per_span * max(solids.span(outline), solids.span(child.solids()))
  _ = try solids.distance_outside(outline, joint.origin.transform_point(middle), margin)
  solids.distance_outside(outline, joint.origin.at, margin)
}
