// Tests whether one joint is plausible.
import ./ball { Verdict }
import ./findings { Finding, present }
import ./model { Joint, Part, Solid }
import ./parts { longest_length }
import ./quantities { rounded }
import ./solids

// A limit beyond this stands for "no limit".
pub const unlimited = 1e6

// How far a joint may be from its parent's shapes, as a multiple of the larger part's span. Rods
// and brackets often aren't drawn, so it's generous.
const widest_gap_per_span = 3.0

// `parent` and `child` are none if the file has no such part.
pub fn faults(joint: Joint, parent: read Part?, child: read Part?) -> List<Finding> {
  claim findings.are_of_other_kinds(result)

  present([
    zero_axis(joint),
    impossible_limit(joint),
    parts.over_a_turn("joint '{joint.name}'", joint.angles),
    excessive_range(joint),
  ]) + placement(joint, parent, child).findings
}

fn zero_axis(joint: Joint) -> Finding? {
  if joint.axis.normalize() is not none { return none }
  message = "joint '{joint.name}' has an axis of zero length, so it has no direction to move in"
  Finding { check: :zero_axis, line: joint.lines.axis, message }
}

fn impossible_limit(joint: Joint) -> Finding? {
  (line, problem) = if joint.range is some(range) and range.lower > range.upper {
    (
      joint.lines.lower,
      "a lower limit of {rounded(range.lower)}, which is above its upper limit of {rounded(range.upper)}",
    )
  } else if joint.effort is some(effort) and effort < 0.0 {
    (joint.lines.effort, "an effort limit of {rounded(effort)}, which is below zero")
  } else {
    return none
  }

  Finding { check: :impossible_limit, line, message: "joint '{joint.name}' has {problem}" }
}

fn excessive_range(joint: Joint) -> Finding? {
  range = try joint.range
  bounds = [(range.lower.abs(), joint.lines.lower), (range.upper.abs(), joint.lines.upper)]
  (farthest, line) = try bounds.filter(bound => bound.0 < unlimited).max_by(bound => bound.0)
  (most, travel) = if joint.kind == :prismatic {
    (longest_length, "slide {rounded(farthest)} m")
  } else {
    (parts.full_turn, "turn {rounded(farthest)} radians, which is more than a full turn")
  }

  if farthest <= most { return none }
  Finding { check: :excessive_range, line, message: "joint '{joint.name}' can {travel}" }
}

// Tests whether the joint puts its child far from its parent. A robot may be put anywhere in the
// world.
pub fn placement(joint: Joint, parent: read Part?, child: read Part?) -> Verdict {
  claim findings.are_of_other_kinds(result.findings)

  if parent is some(part) and part.is_world() { return Verdict {} }
  offset = joint.origin.at.length()
  if offset > longest_length {
    return Verdict { findings: [far_from_parent(joint, "{rounded(offset)} m from")] }
  }

  (some(above), some(below)) = (parent, child) else return Verdict {}
  ball.excuse(above, present([adrift(joint, above.outline(), below)]), sphere => {
    present([adrift(joint, [sphere], below)])
  })
}

// A child's frame may be anywhere, so long as its matter is close to its parent's `outline`, and a
// mere frame of reference may be anywhere at all.
fn adrift(joint: Joint, outline: [Solid], child: Part) -> Finding? {
  if outline.is_empty() { return none }
  middle = child.solids().first()?.frame.at else (try child.matter()).center
  margin = widest_gap_per_span * max(solids.span(outline), solids.span(child.solids()))
  _ = try solids.distance_outside(outline, joint.origin.transform_point(middle), margin)
  gap = try solids.distance_outside(outline, joint.origin.at, margin)
  far_from_parent(joint, "{rounded(gap)} m outside the shapes of")
}

fn far_from_parent(joint: Joint, place: Str) -> Finding {
  message =
    "joint '{joint.name}' puts '{joint.child.name}' {place} its parent, '{joint.parent.name}'"
  Finding { check: :far_from_parent, line: joint.lines.xyz, message }
}
