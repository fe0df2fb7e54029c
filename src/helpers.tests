// Builds models for the tests. Each part and each joint takes one line, and the first is line 1.
import ./checker
import ./findings { Correction, Report }
import ./geometry { Vector }
import ./urdf

pub fn robot_file(lines: [Text]) -> Text { "<robot>{lines.join("\n")}</robot>" }

pub fn link(name: Str, inside: Str = "") -> Text { "<link name='{name}'>{inside}</link>" }

// The joint is named after its child.
pub fn joint(kind: Str, parent: Str, child: Str, inside: Str = "") -> Text {
  "<joint name='to_{child}' type='{kind}'><parent link='{parent}'/><child link='{child}'/>{inside}</joint>"
}

pub fn report_on(file: Str) -> Report {
  checker.check(urdf.read(file) catch e { panic("unreadable: {e.problems[0].message}") })
}

// Returns each finding's line and check, as in "2 no_parent, 5 joint_loop".
pub fn verdict(lines: [Text]) -> Text {
  report_on(robot_file(lines)).findings.map(each => "{each.line} {each.check.name}").join(", ")
}

// `moments` has ixx, iyy and izz, and may go on with ixy, ixz and iyz.
pub fn inertial(mass: Str, moments: Str, xyz: Str = "0 0 0", rpy: Str = "0 0 0") -> Text {
  values = moments.words().list()
  var attributes = ""
  for at, name in ["ixx", "iyy", "izz", "ixy", "ixz", "iyz"] {
    attributes.add(" {name}='{values.get(at) else "0"}'")
  }

  "<inertial>{origin(xyz, rpy)}<mass value='{mass}'/><inertia{attributes}/></inertial>"
}

pub fn written(vector: Vector) -> Text { "{vector.x} {vector.y} {vector.z}" }

pub fn origin(xyz: Str, rpy: Str = "0 0 0") -> Text { "<origin xyz='{xyz}' rpy='{rpy}'/>" }

// `form` is the inside of a tag, as in "sphere radius='1'". The shape is only a visual one, so a
// model needn't be able to stand.
pub fn shape(form: Str, xyz: Str = "0 0 0", rpy: Str = "0 0 0") -> Text {
  "<visual>{origin(xyz, rpy)}<geometry><{form}/></geometry></visual>"
}

// The inside of a sound part: a cube of 0.6 kg that's 0.1 m across.
pub fn cube(xyz: Str = "0 0 0") -> Text {
  inertial("0.6", "0.001 0.001 0.001", xyz) + shape("box size='0.1 0.1 0.1'", xyz)
}

// Types a correction into the file, as its reader would.
pub fn typed_in(file: Str, correction: Correction) -> Text {
  var text: Text = file
  for change in correction.edits.sorted_by(each => -each.offset) {
    (before, after) = (text[..change.offset], text[change.offset..])
    expect before.count("\n") + 1 == change.line
      and before[..before.size - 2].ends_with(change.name)
    text = "{before}{change.value}{after[after.bytes.skip(0, not_quotes)..]}"
  }

  text
}

const not_quotes = ascii_set_where(byte => byte != '"' and byte != '\'')

// Returns each suggestion, as in "grams entered as kilograms: value=0.5", having checked that it
// clears its finding when the whole file is checked again.
pub fn suggestions_for(lines: [Text]) -> List<Text> { suggestions_in(robot_file(lines)) }

pub fn suggestions_in(file: Str) -> List<Text> {
  var suggested = List<Text>()
  for finding in report_on(file).findings {
    for correction in finding.corrections {
      remaining = report_on(typed_in(file, correction)).findings
      expect not remaining.any(each => each.check == finding.check and each.line == finding.line)
      values = correction.edits.map(each => "{each.name}={each.value}").join(", ")
      suggested.push("{correction.cause}: {values}")
    }
  }

  suggested
}
