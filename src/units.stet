// Proposes corrections for numbers that were entered in the wrong unit. It doesn't judge them.
import ./elements { Attribute, Element, Span }
import ./findings { Correction, Edit }
import ./model { Joint, Part }
import ./parts
import ./quantities
import ./urdf

type Quantity = size | shape_offset | center | mass | inertia | joint_offset | slide | angle | turn

// A way to get units wrong. `factors` convert what was entered to URDF's units, in the attributes
// that have a number larger than `above`.
data Slip { cause: Text, factors: List<(Quantity, F64)>, above: F64 = 0.0 }

table LengthUnit | meters: F64 {
  millimeters    | 0.001
  centimeters    | 0.01
  inches         | 0.0254
}

table InertiaUnit     | symbol: Str | factor: F64 {
  kilogram_millimeter | "kg·mm²"    | 1e-6
  gram_millimeter     | "g·mm²"     | 1e-9
  gram_centimeter     | "g·cm²"     | 1e-7
  kilogram_centimeter | "kg·cm²"    | 1e-4
  gram_meter          | "g·m²"      | 1e-3
}

// The likeliest come first.
const slips: List<Slip> = degree_slips()
  + inertia_slips()
  + gram_slips()
  + length_slips(:millimeters)
  + cad_slips()
  + length_slips(:centimeters)
  + length_slips(:inches)

const length_groups: List<List<Quantity>> = [
  [:size],
  [:shape_offset],
  [:center],
  [:size, :shape_offset],
  [:shape_offset, :center],
  [:size, :shape_offset, :center],
  [:joint_offset],
  [:slide],
  [:joint_offset, :slide],
]

fn length_slips(unit: LengthUnit) -> List<Slip> {
  cause = "{unit.name} entered as meters"
  lengths = all_lengths(unit.meters)
  length_groups.map(group => Slip { cause, factors: group.map(each => (each, unit.meters)) }) + [
    Slip { cause, factors: lengths, above: parts.longest_length },
    Slip { cause, factors: lengths + [(:inertia, unit.meters.powi(2))] },
    Slip { cause, factors: [(:center, unit.meters), (:inertia, unit.meters.powi(2))] },
  ]
}

fn all_lengths(factor: F64) -> List<(Quantity, F64)> {
  [(:size, factor), (:shape_offset, factor), (:center, factor)]
}

fn degree_slips() -> List<Slip> {
  (cause, factor) = ("degrees entered as radians", 1.0.to_radians())
  [
    Slip { cause, factors: [(:angle, factor)] },
    Slip { cause, factors: [(:angle, factor)], above: parts.full_turn },
    Slip { cause, factors: [(:turn, factor)] },
    Slip { cause, factors: [(:angle, factor), (:turn, factor)] },
  ]
}

fn inertia_slips() -> List<Slip> {
  InertiaUnit.all.map(unit => Slip {
    cause: "{unit.symbol} entered as kg·m²",
    factors: [(:inertia, unit.factor)],
  })
}

fn gram_slips() -> List<Slip> {
  cause = "grams entered as kilograms"
  [
    Slip { cause, factors: [(:mass, 1e-3)] },
    Slip { cause, factors: [(:mass, 1e-3), (:inertia, 1e-3)] },
  ]
}

// CAD programs usually list mass properties in grams and millimeters.
fn cad_slips() -> List<Slip> {
  cause = "grams and millimeters entered as kilograms and meters"
  factors: List<(Quantity, F64)> = [(:mass, 1e-3), (:inertia, 1e-9)]
  [
    Slip { cause, factors },
    Slip { cause, factors: factors + [(:center, 1e-3)] },
    Slip { cause, factors: factors + all_lengths(1e-3) },
  ]
}

// These three return the corrections that are worth trying, the likeliest first.
pub fn for_part(part: Part) -> List<Correction> { slip_corrections(part) + enlargement(part) }

pub fn for_joint(joint: Joint) -> List<Correction> {
  candidates(fields_in(joint.source, "", is_sliding: joint.kind == :prismatic))
}

pub fn for_twins(
  left: Part,
  left_joint: Joint,
  right: Part,
  right_joint: Joint,
) -> List<Correction> {
  slip_corrections(left)
    + for_joint(left_joint)
    + slip_corrections(right)
    + for_joint(right_joint)
    + enlargement(left)
    + enlargement(right)
}

// Tries each of the `slips` on the part. An `enlargement` is none of those, and always comes last.
fn slip_corrections(part: Part) -> List<Correction> {
  fields = fields_in(part.source, "", is_sliding: false) + scale_fields(part)
  candidates(fields.sorted_by(field => field.attribute.offset))
}

// A scale of 0.001 is often copied to a mesh that's already in meters.
fn enlargement(part: Part) -> List<Correction> {
  edits = scale_fields(part)
    .filter(field => field.numbers.all(number => number.abs() < 1.0))
    .map(field => field.times(1000.0))
  if edits.is_empty() {
    []
  } else {
    [Correction { cause: "meters scaled as millimeters", edits }]
  }
}

// No two of these have the same edits.
fn candidates(fields: [Field]) -> List<Correction> {
  var found = List<Correction>()
  for slip in slips {
    correction = correction_for(slip, fields) else continue
    if not found.any(each => each.edits == correction.edits) { found.push(correction) }
  }

  found
}

// An attribute that holds numbers. `largest` is the greatest of their magnitudes, or for a scale,
// of the lengths that it gives its mesh.
data Field { quantity: Quantity, tag: Span, attribute: Attribute, numbers: List<F64>, largest: F64 }

fn Field.times(self, factor: F64) -> Edit {
  value = @numbers.map(number => quantities.to_digits(number * factor, 12)).join(" ")
  Edit { tag: @tag, attribute: @attribute, value }
}

// A measured mesh's scale stands for its size.
fn scale_fields(part: Part) -> List<Field> {
  part.mesh_tags.filter_map(tag => Field {
    quantity: :size,
    tag: tag.opening,
    attribute: tag.written_scale else tag.filename.followed_by("scale"),
    numbers: [tag.scale.x, tag.scale.y, tag.scale.z],
    largest: (try tag.measured()).largest_number(),
  })
}

fn fields_in(element: Element, parent_tag: Str, is_sliding: Bool) -> List<Field> {
  var fields = List<Field>()
  for attribute in element.attributes {
    quantity = quantity_of(parent_tag, element.tag, attribute.name, is_sliding) else continue
    numbers = attribute.value.words().filter_map(word => word.to_float())
    largest = numbers.map(number => number.abs()).max() else continue
    fields.push(Field { quantity, tag: element.opening, attribute, numbers, largest })
  }

  fields + element.children.flat_map(child => fields_in(child, element.tag, is_sliding))
}

table quantity_of(parent_tag: Str, tag: Str, name: Str, is_sliding: Bool) -> Quantity? {
  "geometry"              | _         | "size" or "radius" or "length" | _     => :size
  "visual" or "collision" | "origin"  | "xyz"                          | _     => :shape_offset
  "inertial"              | "origin"  | "xyz"                          | _     => :center
  "inertial"              | "mass"    | "value"                        | _     => :mass
  "inertial"              | "inertia" | _                              | _     => :inertia
  "joint"                 | "origin"  | "xyz"                          | _     => :joint_offset
  "joint"                 | "limit"   | "lower" or "upper"             | true  => :slide
  "joint"                 | "limit"   | "lower" or "upper"             | false => :turn
  _                       | "origin"  | "rpy"                          | _     => :angle
  _                       | _         | _                              | _     => none
}

fn correction_for(slip: Slip, fields: [Field]) -> Correction? {
  // Someone who thinks in millimeters, grams or degrees writes at least one number that isn't a
  // fraction.
  var is_likely = slip.factors.all(each => each.0 == :inertia), edits = List<Edit>()
  for field in fields {
    (_, factor) = slip.factors.first_where(each => each.0 == field.quantity) else continue
    if not field.largest > slip.above { continue }
    if field.largest >= 1.0 and field.quantity != :inertia { is_likely = true }
    edits.push(field.times(factor))
  }

  if is_likely and not edits.is_empty() { Correction { cause: slip.cause, edits } } else { none }
}

// Returns the part as it would be read if the correction were typed into the file.
pub fn corrected_part(part: Part, correction: Correction) -> Part {
  urdf.read_part(edited(part.source, correction), part.library) catch _ {
    panic("a correction only scales numbers down, or a fraction up by a thousand")
  }
}

pub fn corrected_joint(joint: Joint, correction: Correction) -> Joint {
  urdf.read_joint(edited(joint.source, correction)) catch _ {
    panic("a correction only scales numbers down")
  }
}

fn edited(source: Element, correction: Correction) -> Element {
  var changes = Map<Int, List<Attribute>>()
  for each in correction.edits {
    changes.get_or_insert(each.tag.start, [])
      .push(Attribute { ..each.attribute, value: each.value, is_left_out: false })
  }

  source.with_attributes(changes)
}
