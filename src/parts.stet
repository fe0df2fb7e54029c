// Tests whether one part, taken alone, is physically plausible.
import math { pi }
import ./ball { Verdict }
import ./findings { Check, Finding, is_about_matter, is_about_tree, present }
import ./geometry { Matrix, Vector }
import ./inertia { Moments }
import ./model { Angle, Inertial, Part, Solid }
import ./quantities { rounded }
import ./solids

// No length in a club's robot is over this many meters.
pub const longest_length = 5.0

// In radians, with room for 2π to be rounded up.
pub const full_turn = 6.3

// In kg/m³. Osmium, the densest material, has 22,590.
const highest_density = 25_000.0
const density_of_air = 1.2

// Shapes are only a sketch of a part, so they're given some leeway.
const center_leeway = 0.05  // As a share of the distance across them.
const radius_leeway = 1.25

// A uniform solid's mass lies, on average, about a third of its span from an axis.
const least_radius_per_span = 1.0 / 40.0

// Whether the findings include the part's mass or inertia, if no object could have it. A part whose
// mass and inertia are all zeros is only a frame of reference.
pub spec fn reports_impossible_matter(found: [Finding], part: Part) -> Bool {
  inertial = part.inertial else return true
  if inertial.mass == 0.0 and inertial.inertia == Matrix.from_scale(Vector.zero()) { return true }
  if not inertial.mass > 0.0 {
    return any finding in found {
      finding.check == :impossible_mass and finding.line == inertial.mass_line
    }
  }

  inertia.may_be_real(inertia.principal_moments(inertial.inertia)) or any finding in found {
    finding.check == :impossible_inertia and finding.line == inertial.inertia_line
  }
}

// Whether the part has a mass or an inertia that isn't plainly real.
pub spec fn has_doubtful_matter(part: Part) -> Bool {
  part.inertial is some(inertial)
    and not (inertial.mass > 0.0
      and inertia.is_surely_real(inertia.principal_moments(inertial.inertia)))
}

// Whether the findings leave the tree alone, and never call real matter impossible.
pub spec fn are_fair_to(found: [Finding], part: Part) -> Bool {
  every finding in found {
    not is_about_tree(finding.check)
      and if is_about_matter(finding.check) { has_doubtful_matter(part) }
  }
}

// Whether the findings have a missing or a bad mesh, if the part does.
pub spec fn reports_lost_meshes(found: [Finding], part: Part) -> Bool {
  every tag in part.mesh_tags {
    if tag.file is :missing | :bad {
      any finding in found { finding.check is :missing_mesh | :bad_mesh }
    }
  }
}

// Reports each filename that's missing or bad, the first time that the part names it.
pub fn mesh_faults(part: Part) -> List<Finding> {
  claim reports_lost_meshes(result, part)
  claim every finding in result { finding.check is :missing_mesh | :bad_mesh }

  var found = List<Finding>(), seen = Set<Text>()
  for at, tag in part.mesh_tags {
    invariant if found.is_empty() {
      seen.is_empty() and every each in part.mesh_tags[..at] { each.file is not :missing | :bad }
    }

    (check, problem): (Check, Str) = match tag.file {
      :missing => (:missing_mesh, "wasn't found")
      :bad => (:bad_mesh, "isn't a sound STL file")
      :unmeasured | :hull(_) => continue
    }

    if seen.has(tag.filename.value) { continue }
    seen.add(tag.filename.value)
    message = "'{part.name}' has a mesh that {problem}: \"{tag.filename.value}\""
    found.push(Finding { check, line: tag.filename.line, message })
  }

  found
}

pub fn faults(part: Part) -> List<Finding> {
  claim reports_impossible_matter(result, part) and are_fair_to(result, part)

  present([over_a_turn("'{part.name}'", part.angles)]) + physical_faults(part).findings
}

// Values that are impossible by themselves aren't compared with the others.
pub fn physical_faults(part: Part) -> Verdict {
  claim reports_impossible_matter(result.findings, part) and are_fair_to(result.findings, part)

  bad_shapes = impossible_shapes(part)
  if impossible_matter(part) is some(finding) {
    return Verdict { findings: bad_shapes + [finding] }
  }

  if not bad_shapes.is_empty() {
    return Verdict { findings: bad_shapes + matter_faults(part, []).findings }
  }

  of_matter = matter_faults(part, part.outline())
  Verdict { ..of_matter, findings: of_matter.findings + present([oversized(part)]) }
}

// Tests a mass and an inertia that are possible. With no `outline` to compare them with, they're
// only held to what the densest material could do.
fn matter_faults(part: Part, outline: [Solid]) -> Verdict {
  claim findings.are_of_other_kinds(result.findings)

  inertial = part.matter() else return Verdict {}
  compact = too_compact(part.name, inertial)
  if outline.is_empty() { return Verdict { findings: present([compact]) } }

  of_room = ball.excuse(part, misfits(part.name, inertial, outline, most_volume(part)), sphere => {
    misfits(part.name, inertial, [sphere], solids.volume(sphere))
  })

  Verdict {
    ..of_room,
    findings: present([too_light(part, inertial)])
      + of_room.findings
      + present([compact else inertia_too_small(part.name, inertial, outline)]),
  }
}

// Runs the tests that a part fails if its outline leaves too little room for its matter.
fn misfits(name: Str, inertial: Inertial, outline: [Solid], volume: F64) -> List<Finding> {
  claim findings.are_of_other_kinds(result)

  present([
    too_dense(name, inertial, volume),
    center_outside(name, inertial, outline),
    inertia_too_large(name, inertial, outline),
  ])
}

pub fn over_a_turn(subject: Str, angles: [Angle]) -> Finding? {
  angle = try angles.first_where(each => each.radians.abs() > full_turn)
  message =
    "{subject} has an angle of {rounded(angle.radians)} radians, which is more than a full turn"
  Finding { check: :over_a_turn, line: angle.line, message }
}

fn impossible_shapes(part: Part) -> List<Finding> {
  part.solids().filter_map(solid => impossible_shape(part.name, solid))
}

fn impossible_shape(name: Str, solid: Solid) -> Finding? {
  if solid.is_mesh() { return none }  // One with no size is flat, and so isn't a solid.
  size = try solids.dimensions(solid).first_where(size => size.meters <= 0.0)
  message =
    "'{name}' has a shape that measures {rounded(size.meters)} m, but a real size is above zero"
  Finding { check: :impossible_shape, line: size.line, message }
}

fn impossible_matter(part: Part) -> Finding? {
  (name, inertial) = (part.name, try part.matter())
  moments = inertia.principal_moments(inertial.inertia)
  match try inertia.impossibility(inertial.mass, moments) {
    :mass_not_positive => Finding {
      check: :impossible_mass,
      line: inertial.mass_line,
      message: "'{name}' has a mass of {rounded(inertial.mass)} kg, but a real part's is above zero",
      hint: "if it's only a frame of reference, leave out its <inertial>",
    }
    :moment_not_positive => Finding {
      check: :impossible_inertia,
      line: inertial.inertia_line,
      message: "'{name}' has principal moments of {listed(moments)}, but a real part resists turning about every axis",
      hint: "ixx, iyy and izz have to be above zero, and ixy, ixz and iyz small beside them",
    }
    :breaks_triangle => Finding {
      check: :impossible_inertia,
      line: inertial.inertia_line,
      message: "'{name}' has principal moments of {listed(moments)}, but none can be more than the other two together",
      hint: if moments.greatest < (moments.least + moments.middle) * 1.02 {
        "they only just miss, so they may have been rounded to too few digits"
      } else {
        "look for a slipped decimal point in one of them"
      },
    }
  }
}

fn listed(moments: Moments) -> Text {
  "{rounded(moments.least)}, {rounded(moments.middle)} and {rounded(moments.greatest)} kg·m²"
}

// Shapes may overlap, so `too_dense` takes the most room that they could have, and `too_light` the
// least.
fn most_volume(part: Part) -> F64 {
  max(part.visual.solids.sum(solids.volume), part.collision.solids.sum(solids.volume))
}

fn too_dense(name: Str, inertial: Inertial, volume: F64) -> Finding? {
  if inertial.mass <= highest_density * volume { return none }
  Finding {
    check: :too_dense,
    line: inertial.mass_line,
    message: "'{name}' is denser than any material: {density(inertial.mass, volume)}",
  }
}

fn too_light(part: Part, inertial: Inertial) -> Finding? {
  largest = try part.solids().max_by(solids.volume)
  volume = solids.volume(largest)
  if inertial.mass >= density_of_air * volume { return none }
  Finding {
    check: :too_light,
    line: inertial.mass_line,
    message: "'{part.name}' is lighter than air: {density(inertial.mass, volume)}",
  }
}

fn density(mass: F64, volume: F64) -> Text {
  "{rounded(mass)} kg in {rounded(volume)} m³ is {rounded(mass / volume)} kg/m³"
}

fn center_outside(name: Str, inertial: Inertial, outline: [Solid]) -> Finding? {
  gap = try solids.distance_outside(outline, inertial.center, solids.span(outline) * center_leeway)
  Finding {
    check: :center_outside,
    line: inertial.center_line,
    message: "'{name}' has its center of mass {rounded(gap)} m outside its shapes",
    hint: "the <origin> in <inertial> should be near those of the shapes",
  }
}

// Returns how far from an axis all the mass would be, to have that moment about it. That's known as
// the radius of gyration.
fn mass_radius(inertial: Inertial, moment: F64) -> F64 { (moment / inertial.mass).sqrt() }

fn greatest_mass_radius(inertial: Inertial) -> F64 {
  mass_radius(inertial, inertia.principal_moments(inertial.inertia).greatest)
}

// No mass can be farther from an axis than the part reaches. Trying each shape's own axes finds a
// long part whose moments are in the wrong order.
fn inertia_too_large(name: Str, inertial: Inertial, outline: [Solid]) -> Finding? {
  reach = solids.reach(outline, inertial.center)
  radius = greatest_mass_radius(inertial)
  if radius > reach * radius_leeway {
    hint = "it may be a placeholder, or have been taken about the joint and not the center of mass"
    return beyond_reach(name, inertial, radius, reach, hint)
  }

  for axis in outline.flat_map(solids.axes) {
    axial_reach = solids.reach(outline, inertial.center, axis)
    axial_radius = mass_radius(inertial, axis.dot(inertial.inertia.apply(axis)))
    if axial_radius > axial_reach * radius_leeway {
      hint =
        "ixx, iyy and izz may be in the wrong order, or the shape turned without its <inertial>"
      return beyond_reach(name, inertial, axial_radius, axial_reach, hint)
    }
  }

  none
}

fn beyond_reach(name: Str, inertial: Inertial, radius: F64, reach: F64, hint: Str) -> Finding {
  Finding {
    check: :inertia_too_large,
    line: inertial.inertia_line,
    message: "'{name}' has too much inertia: its mass would have to be {rounded(radius)} m from an axis, "
      + "but its shapes reach only {rounded(reach)} m",
    hint: hint,
  }
}

fn too_compact(name: Str, inertial: Inertial) -> Finding? {
  tighter_than_ball(name, inertial) else thinner_than_needle(name, inertial)
}

// Nothing of the same mass has less inertia than a ball of the densest material, whatever its
// shape.
fn tighter_than_ball(name: Str, inertial: Inertial) -> Finding? {
  ball_radius = (inertial.mass / highest_density / (4.0 / 3.0 * pi)).cbrt()
  least = 0.4 * inertial.mass * ball_radius * ball_radius
  average = (inertial.inertia.x.x + inertial.inertia.y.y + inertial.inertia.z.z) / 3.0
  if average >= least { return none }
  Finding {
    check: :too_compact,
    line: inertial.inertia_line,
    message: "'{name}' has too little inertia for {rounded(inertial.mass)} kg: its moments average "
      + "{rounded(average)} kg·m², and even a ball of the densest material has {rounded(least)}",
  }
}

// Nothing whose mass is spread as far along an axis has less inertia about it than a spheroid of
// the densest material. Only the least moment is tried, since a plate has no spread along the axis
// of its greatest.
fn thinner_than_needle(name: Str, inertial: Inertial) -> Finding? {
  Moments { least, middle, greatest } = inertia.principal_moments(inertial.inertia)
  spread = (middle + greatest - least) / (2.0 * inertial.mass)  // The mean square along that axis.
  half_length = (5.0 * spread).sqrt()
  radius_squared = inertial.mass / highest_density / (4.0 / 3.0 * pi * half_length)
  if least >= 0.4 * inertial.mass * radius_squared { return none }
  Finding {
    check: :too_compact,
    line: inertial.inertia_line,
    message: "'{name}' has too little inertia about one axis: with a least moment of {rounded(least)} kg·m², "
      + "its {rounded(inertial.mass)} kg would be denser than any material",
  }
}

fn inertia_too_small(name: Str, inertial: Inertial, outline: [Solid]) -> Finding? {
  (radius, span) = (greatest_mass_radius(inertial), solids.span(outline))
  if radius >= span * least_radius_per_span { return none }
  Finding {
    check: :inertia_too_small,
    line: inertial.inertia_line,
    message: "'{name}' is {rounded(span)} m across, but turns as if its mass were only "
      + "{rounded(radius)} m from its center",
  }
}

// This catches millimeters where there's nothing to compare them with, as in an unmeasured mesh.
fn oversized(part: Part) -> Finding? {
  if part.is_world() { return none }
  var lengths = List<(F64, Int, Str)>()
  for solid in part.solids() {
    for size in solids.dimensions(solid) {
      lengths.push((size.meters, size.line, "a shape that measures"))
    }

    lengths.push((solid.frame.at.length(), solid.lines.xyz, "a shape that's offset by"))
  }

  if part.matter() is some(inertial) {
    lengths.push(
      (inertial.center.length(), inertial.center_line, "a center of mass that's offset by")
    )
    radius = greatest_mass_radius(inertial)
    lengths.push(
      (radius, inertial.inertia_line, "an inertia that spreads its mass over a radius of")
    )
  }

  (length, line, what) = try lengths.first_where(each => each.0 > longest_length)
  Finding { check: :oversized, line, message: "'{part.name}' has {what} {rounded(length)} m" }
}
