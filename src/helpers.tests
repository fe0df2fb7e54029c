// Builds models for the tests. A part or a joint takes one line, unless it says otherwise.
import random
import ./checker
import ./findings { Check, Correction, Finding, Report }
import ./geometry { Vector }
import ./model { Library, Robot }
import ./output
import ./urdf

const walker_bytes: [u8] = embed "../examples/walker.urdf"
pub const walker: Text = walker_bytes.utf8_lossy()

// The first of the lines is line 1.
pub fn robot_file(lines: [Text]) -> Text { "<robot>{lines.join("\n")}</robot>" }

// The first of the lines is line 2, below the robot's name.
pub fn named_robot(name: Str, lines: [Text]) -> Text {
  "<robot name='{name}'>\n{lines.join("\n")}\n</robot>\n"
}

pub fn link(name: Str, inside: Str = "") -> Text { "<link name='{name}'>{inside}</link>" }

// Its name, center, mass and inertia take a line each, and so do each shape and its closing tag.
pub fn multiline_link(name: Str, mass: Str, moments: Str, center: Str, shapes: [Text]) -> Text {
  matter =
    inertial(mass, moments, center).replace("<mass", "\n<mass").replace("<inertia ", "\n<inertia ")
  link(name, "\n{matter}\n{shapes.join("\n")}\n")
}

// It has the inertia of a cube that's 0.1 m across.
pub fn half_kilogram(name: Str, shapes: [Text]) -> Text {
  multiline_link(name, "0.5", "0.0008333 0.0008333 0.0008333", "0 0 0", shapes)
}

// The joint is named after its child.
pub fn joint(kind: Str, parent: Str, child: Str, inside: Str = "") -> Text {
  named_joint("to_{child}", kind, parent, child, inside)
}

pub fn named_joint(name: Str, kind: Str, parent: Str, child: Str, inside: Str = "") -> Text {
  "<joint name='{name}' type='{kind}'><parent link='{parent}'/><child link='{child}'/>{inside}</joint>"
}

pub fn report_on(file: Str, library: Library? = none, placeholders: [Text] = []) -> Report {
  robot = urdf.read(file, library) catch e { panic("unreadable: {e.problems[0].message}") }
  checker.check(robot, Set.of(copy placeholders))
}

// Returns each finding's line and check, as in "2 no_parent, 5 joint_loop".
pub fn verdict(lines: [Text], library: Library? = none) -> Text {
  report_on(robot_file(lines), library).findings
    .map(each => "{each.line} {each.check.name}")
    .join(", ")
}

// `moments` has ixx, iyy and izz, and may go on with ixy, ixz and iyz.
pub fn inertial(mass: Str, moments: Str, xyz: Str = "0 0 0", rpy: Str = "0 0 0") -> Text {
  values = moments.words().list()
  var attributes = ""
  for at, name in ["ixx", "iyy", "izz", "ixy", "ixz", "iyz"] {
    attributes.add(" {name}='{values.get(at) else "0"}'")
  }

  "<inertial>{origin(xyz, rpy)}<mass value='{mass}'/><inertia{attributes}/></inertial>"
}

pub fn written(vector: Vector) -> Text { "{vector.x} {vector.y} {vector.z}" }

pub fn origin(xyz: Str, rpy: Str = "0 0 0") -> Text { "<origin xyz='{xyz}' rpy='{rpy}'/>" }

// `form` is the inside of a tag, as in "sphere radius='1'". The shape is only a visual one, so a
// model needn't be able to stand.
pub fn shape(form: Str, xyz: Str = "0 0 0", rpy: Str = "0 0 0") -> Text {
  "<visual>{origin(xyz, rpy)}<geometry><{form}/></geometry></visual>"
}

pub fn collision(form: Str, xyz: Str = "0 0 0", rpy: Str = "0 0 0") -> Text {
  as_collision(shape(form, xyz, rpy))
}

// For visual shapes that have already been written.
pub fn as_collision(shapes: Str) -> Text { shapes.replace("visual>", "collision>") }

pub const millimeters = "0.001 0.001 0.001"  // As a mesh's scale.

// Returns the form of a mesh, for `shape` or `collision`.
pub fn mesh(filename: Str, scale: Str = "") -> Text {
  "mesh filename=\"{filename}\"" + if scale.is_empty() { "" } else { " scale=\"{scale}\"" }
}

// The inside of a sound part: a cube of 0.6 kg that's 0.1 m across.
pub fn cube(xyz: Str = "0 0 0") -> Text {
  inertial("0.6", "0.001 0.001 0.001", xyz) + shape("box size='0.1 0.1 0.1'", xyz)
}

// Returns a world on line 2, a base that's bolted to it on line 3, and then the lines.
pub fn bolted_robot(name: Str, base: Str, lines: [Text]) -> Text {
  named_robot(name, [link("world") + joint("fixed", "world", "base"), link("base", base)] + lines)
}

// Returns the lines of two parts that are fixed to a bolted base. The left one starts on line 3,
// and the right one on the line after it ends.
pub fn twins(left: Str, right: Str, right_xyz: Str = "0 -0.2 0", more: Str = "") -> List<Text> {
  [
    link("world") + link("base", cube()) + joint("fixed", "world", "base"),
    more,
    link("left", left) + joint("fixed", "base", "left", origin("0 0.2 0")),
    link("right", right) + joint("fixed", "base", "right", origin(right_xyz)),
  ]
}

// Returns the lines that the user is shown below a correction's cause.
pub fn shown(file: Str, correction: Correction) -> List<Text> {
  finding = Finding { check: :oversized, line: 1, message: "", corrections: [correction] }
  robot = Robot { name: "", line: 1, parts: [], joints: [] }
  lines = output.report_lines("", file, robot, Report { findings: [finding] })
  lines[2..lines.size - 1].map(line => Text(line.trim()))
}

// Types a correction into the file as its reader would, going by nothing but the printed lines.
pub fn typed_in(file: Str, correction: Correction) -> Text {
  var text: Text = file
  for line in reverse shown(file, correction) {
    (place, some(tag)) = line.cut_text(": ") else panic("a tag follows its place")
    start = start_of(file, place, tag.cut(' ').0)
    rest = text[start..].cut('>').1 else panic("a tag ends")
    text = "{text[..start]}{tag}{rest}"
  }

  text
}

// Finds a place such as "line 3" or "line 3, column 20", where a tag has to start with `opener`.
fn start_of(file: Str, place: Str, opener: Str) -> Int {
  numbers = place.replace(",", "").words().filter_map(word => word.to_int())
  lines = file.split('\n').list()
  (line, line_start) = (lines[numbers[0] - 1], lines[..numbers[0] - 1].sum(each => each.size + 1))
  starts = List.filled_by(line.size, at => at).filter(at => {
    line.bytes[at..].starts_with(opener)
      and (line.get(at + opener.size) else ' ').is_space()
      and (numbers.size == 1 or line[..at].trim_prefix("\u{feff}").char_count() + 1 == numbers[1])
  })

  [start] = starts else panic("{place} has {starts.size} tags that could be meant")
  line_start + start
}

// Identifies a test by its check and the part or joint that it names first, since one line may hold
// many parts, and retyping a tag may move the lines below it.
fn test_of(finding: Finding) -> (Check, Text) {
  (finding.check, finding.message.split('\'').get(1) else "")
}

// Returns each suggestion, as in "grams entered as kilograms: value=0.5", having checked that it
// clears its finding when the whole file is checked again.
pub fn suggestions_for(lines: [Text]) -> List<Text> { suggestions_in(robot_file(lines)) }

pub fn suggestions_in(file: Str, library: Library? = none) -> List<Text> {
  var suggested = List<Text>()
  found = report_on(file, library).findings
  for finding in found {
    for correction in finding.corrections {
      remaining = report_on(typed_in(file, correction), library).findings

      // Only parts that share a name can fail the same test twice.
      expect remaining.count(each => test_of(each) == test_of(finding))
        < found.count(each => test_of(each) == test_of(finding))
      values = correction.edits.map(each => "{each.attribute.name}={each.value}").join(", ")
      suggested.push("{correction.cause}: {values}")
    }
  }

  suggested
}

// Rewrites some or all of the file's turns as quaternions, of any length and either sign. An angle
// that's over a full turn is a fault that a quaternion can't have, so it stays.
fn with_quaternions(file: Str, seed: u64) -> Text {
  var rng = random.new(seed)
  (share, pieces) = ([0.5, 1.0][rng.below(2)], file.split_text("rpy='").list())
  var text: Text = pieces[0]
  for piece in pieces[1..] {
    (value, some(rest)) = piece.cut('\'') else panic("a value has a closing quote")
    angles = value.words().filter_map(word => word.to_float())
    if angles.any(angle => angle.abs() > 6.3) or not rng.chance(share) {
      text.add("rpy='{piece}")
      continue
    }

    length = [1.0, -1.0, 0.3, -57.3, 1e-200, 1e29][rng.below(6)]
    text.add("quat_xyzw='{quaternion(angles).map(part => "{part * length}").join(" ")}'{rest}")
  }

  text
}

// This is the textbook's formula, which shares nothing with the reader.
fn quaternion(rpy: [F64]) -> [F64; 4] {
  [sr, sp, sy] = rpy.map(angle => (angle / 2.0).sin()) else panic("there are three angles")
  [cr, cp, cy] = rpy.map(angle => (angle / 2.0).cos()) else panic("there are three angles")
  [
    sr * cp * cy - cr * sp * sy,
    cr * sp * cy + sr * cp * sy,
    cr * cp * sy - sr * sp * cy,
    cr * cp * cy + sr * sp * sy,
  ]
}

fn edits_attribute(report: Report, name: Str) -> Bool {
  report.findings.any(finding => {
    finding.corrections.any(correction => correction.edits.any(each => each.attribute.name == name))
  })
}

// Returns each finding's line and check, and its hint if that gives the lines of turns.
fn outline_of(report: Report) -> List<Text> {
  report.findings.map(each => {
    hint = each.hint else ""
    "{each.line} {each.check.name} {if hint.contains("rpy") { hint } else { "" }}"
  })
}

pub fn expect_same_with_quaternions(file: Str, seed: u64) {
  (before, after) = (report_on(file), report_on(with_quaternions(file, seed)))
  expect not edits_attribute(after, "quat_xyzw")
  expect after.notes == before.notes

  // A correction for degrees stands in for the later findings that it clears.
  if edits_attribute(before, "rpy") or edits_attribute(after, "rpy") {
    expect outline_of(after).first() == outline_of(before).first()
  } else {
    expect outline_of(after) == outline_of(before)
  }
}
