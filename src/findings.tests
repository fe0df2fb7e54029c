// Tests that each finding's line holds what it speaks of.
import random
import ./helpers { report_on }
import ./quantities { rounded }
import ./sketches { Row }

const sizes =
  "geometry/box size|geometry/sphere radius|geometry/cylinder radius|geometry/cylinder length"

const offsets = "visual/origin xyz|collision/origin xyz"
const turns = "visual/origin rpy|collision/origin rpy"

// The attributes or tags that a finding may be at, each after the tag that encloses it.
fn places(check: Check) -> Text {
  match check {
    :duplicate_name => "robot/link name|robot/joint name"
    :unknown_part => "joint/parent link|joint/child link"
    :many_parents => "joint/child link"
    :mirror_parent => "joint/parent link"
    :joint_loop => "robot/joint name"
    :no_parts => "/robot"
    :no_parent | :massless_mover | :no_twin | :tips_over => "robot/link name"
    :impossible_mass | :too_dense | :too_light => "inertial/mass value"
    :mirror_mass => "inertial/mass value|robot/link name"
    :impossible_inertia | :inertia_too_large | :too_compact | :inertia_too_small
      | :mirror_inertia => "inertial/inertia"
    :center_outside | :mirror_center => "inertial/origin xyz"
    :missing_mesh | :bad_mesh => "geometry/mesh filename"
    :impossible_shape => sizes
    :oversized => "{sizes}|{offsets}|inertial/origin xyz|inertial/inertia"
    :mirror_shape => "{sizes}|{offsets}|{turns}|robot/link name"
    :over_a_turn => "{turns}|inertial/origin rpy|joint/origin rpy"
    :zero_axis | :mirror_axis => "joint/axis xyz"
    :far_from_parent | :mirror_place => "joint/origin xyz"
    :impossible_limit => "joint/limit lower|joint/limit effort"
    :excessive_range | :mirror_range => "joint/limit lower|joint/limit upper"
    :weak_motor | :weak_leg => "joint/limit effort"
    :mirror_joint => "robot/joint type|joint/limit effort"
  }
}

fn is_place_for(row: Row, check: Check) -> Bool {
  places(check).split('|').has("{row.within}/{row.path}")
}

// Whether a row is in the part or joint with this name, or in the joint that the part hangs from.
fn belongs_to(rows: [Row], row: Row, name: Str) -> Bool {
  rows.any(each => {
    each.element == row.element
      and each.path is "link name" | "joint name" | "child link"
      and each.value() == name
  })
}

// Whether the message has the row's value, or for a vector, one of its numbers or its length.
fn quotes(message: Str, row: Row) -> Bool {
  words = message.replace(",", " ").words().list()
  numbers = row.numbers()
  if numbers.is_empty() {
    return words.has("'{row.value()}'") or words.has(row.value())
  }

  length = numbers.sum(number => number * number).sqrt()
  (numbers + [length]).any(number => words.has(rounded(number)))
}

// The other findings give only figures that were worked out from the value.
const quoting: List<Check> = [
  :duplicate_name,
  :unknown_part,
  :many_parents,
  :no_parent,
  :impossible_mass,
  :impossible_shape,
  :too_dense,
  :too_light,
  :oversized,
  :over_a_turn,
  :impossible_limit,
  :excessive_range,
  :massless_mover,
  :weak_motor,
  :weak_leg,
  :no_twin,
  :mirror_parent,
  :mirror_joint,
  :mirror_mass,
]

// Returns the line in "(line 7)", which is the left twin's in a finding about symmetry.
fn twin_line(finding: Finding) -> Int? {
  if not finding.check.name.starts_with("mirror_") { return none }
  (try finding.message.cut_text("(line ").1).cut(')').0.to_int()
}

fn expect_fitting_line(rows: [Row], finding: Finding) {
  (row, quoted) = (rows[finding.line - 1], finding.message.split('\'').list())
  expect is_place_for(row, finding.check)
  expect belongs_to(rows, row, quoted[1]) or finding.check == :tips_over
  if quoting.has(finding.check) and row.path != "inertia" { expect quotes(finding.message, row) }
  if twin_line(finding) is some(line) {
    twin = if quoted[1].starts_with("right") { quoted[1].replace("right", "left") } else { "" }
    expect is_place_for(rows[line - 1], finding.check) and belongs_to(rows, rows[line - 1], twin)
  }
}

// Returns the checks that failed.
fn try_drawn(seed: u64) -> List<Check> {
  var rng = random.new(seed)
  sketches.Faulty { rows, is_reshaped, slipped } = sketches.faulty(edit rng, most_slips: 3)
  found = report_on(sketches.file_of(rows)).findings
  for finding in found {
    expect_fitting_line(rows, finding)

    // Of a part's several shapes or a joint's two limits, it's the one that's wrong.
    if slipped is [at]
        and not is_reshaped
        and finding.check is :impossible_shape | :oversized | :over_a_turn | :excessive_range
          | :mirror_shape
        and is_place_for(rows[at], finding.check)
        and [finding.line, twin_line(finding) else finding.line].any(
          line => rows[line - 1].element == rows[at].element
        ) {
      expect finding.line == at + 1 or twin_line(finding) == at + 1
    }
  }

  layout = sketches.laid_out(edit rng, rows)
  expect report_on(layout.file).findings.map(each => (each.check, each.line))
    == found.map(each => (each.check, layout.lines[each.line - 1]))
  found.map(finding => finding.check)
}

test "each finding's line holds what it speaks of, however the file is laid out" (seed: u64) {
  _ = try_drawn(seed)
}

test "the drawn robots fail every check that one with parts and no mesh files can" {
  set_time_limit(120s)
  var seen = Set<Check>()
  for seed in 0..2000 { seen.extend(try_drawn(u64(seed))) }
  expect Check.all.filter(check => not seen.has(check)) == [:no_parts, :missing_mesh, :bad_mesh]
}

test "a turn that's written as a quaternion gets the same findings, at the same lines" (seed: u64) {
  var rng = random.new(seed)
  var rows = sketches.sound(edit rng)
  for edit row in rows {
    if row.path == "origin rpy" and rng.chance(0.1) {
      row = row.with_value(List.filled_by(3, _ => "{rng.float() * 6.0 - 3.0}").join(" "))
    }
  }

  for _ in 0..rng.below(3) { _ = sketches.slip(edit rng, edit rows) }
  helpers.expect_same_with_quaternions(sketches.laid_out(edit rng, rows).file, seed)
}
