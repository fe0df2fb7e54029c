// Draws robots with mistakes in them, for the tests of whole reports. A file is kept as rows, with
// one tag or attribute in each, so a test knows what's on a line without asking the reader.
import random { Rng }
import ./helpers { collision, inertial, joint, link, origin, robot_file, shape }

// `path` is as in "origin xyz", or just the tag's name if the row isn't an attribute. `within` is
// the enclosing tag, and `element` counts the parts and joints.
pub data Row { text: Text, path: Text, within: Text, element: Int }

pub fn Row.value(self) -> Str { @text.split('\'').get(1) else "" }
pub fn Row.numbers(self) -> List<F64> { @value().words().filter_map(word => word.to_float()) }

pub fn pick(edit rng: Rng, choices: Str) -> Text {
  all = choices.split('|').list()
  all[rng.below(all.size)]
}

// Returns a sound robot, with a head and two legs.
pub fn sound(edit rng: Rng) -> List<Row> {
  torso = inertial("3", "0.026 0.019 0.014", "0 0.003 0.1")
    + collision("box size='0.12 0.2 0.25'", "0 0 0.1")
  var lines: List<Text> = [
    link("torso", torso),
    link("head", body(edit rng, "0.02 0 0.01")),
    joint("revolute", "torso", "head", origin("0 0 0.28") + motor),
  ]

  count = rng.between(1, 3)
  for at in 0..count {
    inside = body(edit rng, "0.01 @0.01 -0.02")
      + if at == count - 1 { collision("box size='0.16 0.08 0.02'", "0.01 0 -0.08") } else { "" }
    kind = pick(edit rng, "revolute|revolute|continuous|prismatic|fixed")
    axis = if kind == "prismatic" { motor.replace("0 1 0", "0 0 1") } else { Text(motor) }
    for (side, sign) in [("left", ""), ("right", "-")] {
      (parent, xyz): (Text, Str) = if at == 0 {
        ("torso", "0 @0.06 -0.08")
      } else {
        ("{side}_{at - 1}", "0.01 0 -0.12")
      }

      lines.push(link("{side}_{at}", inside).replace("@", sign))
      lines.push(
        joint(kind, parent, "{side}_{at}", origin(xyz, "0 0 @0.1") + axis).replace("@", sign)
      )
    }
  }

  rng.shuffle(edit lines)
  rows_of(robot_file(lines))
}

const motor = "<axis xyz='0 1 0'/><limit lower='-0.3' upper='0.5' effort='60'/>"

fn body(edit rng: Rng, xyz: Str) -> Text {
  form = pick(
    edit rng,
    "box size='0.08 0.09 0.1'|cylinder radius='0.05' length='0.1'|sphere radius='0.05'",
  )
  inertial("0.6", "0.0007 0.0008 0.0009", xyz) + collision(form, xyz) + shape(form, xyz)
}

pub fn rows_of(file: Str) -> List<Row> {
  var rows = List<Row>(), open: List<Text> = [""], element = 0
  for written in file.replace("\n", "").split('<').list()[1..] {
    within = open[open.size - 1]
    if written.starts_with("/") {
      _ = open.pop()
      rows.push(Row { text: "<{written}", path: "", within, element })
      continue
    }

    (name, attributes) = written.cut(' ')
    tag = name.trim_suffix(">")
    if within == "robot" { element += 1 }
    rows.push(Row { text: "<{name}", path: tag, within, element })
    for each in (attributes else "").replace("' ", "'\n").lines() {
      rows.push(Row { text: each, path: "{tag} {each.cut('=').0}", within, element })
    }

    if not written.ends_with("/>") { open.push(tag) }
  }

  rows
}

// `slipped` has the number of each row that was changed.
pub data Faulty { rows: List<Row>, is_reshaped: Bool, slipped: List<Int> }

// Returns a robot that has at least one slip, and may have been reshaped before that.
pub fn faulty(edit rng: Rng, most_slips: Int) -> Faulty {
  var rows = sound(edit rng)
  is_reshaped = rng.chance(0.3)
  if is_reshaped { rows = reshaped(edit rng, rows) }
  slipped = List.filled_by(rng.between(1, most_slips), _ => slip(edit rng, edit rows))
  Faulty { rows, is_reshaped, slipped }
}

// Takes away a part's mass, its shapes or its twin, or makes it a mesh.
fn reshaped(edit rng: Rng, rows: [Row]) -> List<Row> {
  names = rows.filter(row => row.path == "link name")
  part = names[rng.below(names.size)]
  match rng.below(4) {
    0 => without(rows, part.value(), "inertial")
    1 => without(without(rows, part.value(), "visual"), part.value(), "collision")
    2 => as_mesh(rows, part.value())
    else => rows.map(row => if row.value() == part.value() {
      row.with_value("{row.value()}_old")
    } else {
      row
    })
  }
}

pub fn element_of(rows: [Row], name: Str) -> Int {
  rows.first_where(row => row.path is "link name" | "joint name" and row.value() == name)?.element
    else panic("there's no {name}")
}

// Leaves a tag and its contents out of one part or joint.
pub fn without(rows: [Row], name: Str, tag: Str) -> List<Row> {
  element = element_of(rows, name)
  var kept = List<Row>(), is_inside = false
  for row in rows {
    if row.element == element and row.path == tag { is_inside = true }
    if not is_inside { kept.push(row) }
    if row.text == "</{tag}>" { is_inside = false }
  }

  kept
}

pub fn as_mesh(rows: [Row], name: Str) -> List<Row> {
  element = element_of(rows, name)
  rows.map(row => if row.element == element and row.path is "box" | "cylinder" | "sphere" {
    Row { ..row, text: "<mesh" }
  } else {
    row
  })
}

// Changes one attribute, and returns its row's number.
pub fn slip(edit rng: Rng, edit rows: List<Row>) -> Int {
  paths = Set.of(rows.map(row => row.path).filter(path => path.has(' '))).keys()
  path = paths[rng.below(paths.size)]
  alike = List.filled_by(rows.size, at => at).filter(at => rows[at].path == path)
  at = alike[rng.below(alike.size)]
  rows[at] = rows[at].with_value(wrong_value(edit rng, rows[at]))
  at
}

pub fn Row.with_value(self, value: Str) -> Row {
  Row { ..self, text: @text.replace("'{@value()}'", "'{value}'") }
}

fn wrong_value(edit rng: Rng, row: Row) -> Text {
  if row.path == "joint type" {
    return pick(edit rng, "revolute|prismatic|continuous|fixed|floating|planar")
  }

  var numbers = row.numbers()
  if numbers.is_empty() {
    return pick(edit rng, "torso|head|left_0|right_0|left_1|to_head|left_x")
  }

  if rng.chance(0.3) {
    numbers[rng.below(numbers.size)] += [-0.7, -0.02, 0.02, 0.7, 30.0][rng.below(5)]
  } else {
    factor = [-1.0, 0.0, 1e-4, 0.01, 0.1, 1.5, 39.37, 57.3, 100.0, 1000.0][rng.below(10)]
    numbers = numbers.map(number => number * factor)
  }

  numbers.map(number => "{number}").join(" ")
}

// `lines` has the line that each row ended up on.
pub data Layout { file: Text, lines: List<Int> }

// Puts anything from all of the rows to just one on a line, with comments and blank lines between.
pub fn laid_out(edit rng: Rng, rows: [Row]) -> Layout {
  share = [0.0, 0.05, 0.5, 1.0][rng.below(4)]
  var file = "", lines = List<Int>(), line = 1
  for row in rows {
    gap: Text = if not rng.chance(share) {
      " "
    } else if row.text.starts_with("<") {
      pick(edit rng, "\n|\r\n\t|\n\n<!-- <origin xyz='é'/>\n -->")
    } else {
      pick(edit rng, "\n  |\r\n\t")
    }

    line += gap.count("\n")
    lines.push(line)
    file.add(gap + row.text)
  }

  Layout { file, lines }
}

// Puts each row on a line of its own.
pub fn file_of(rows: [Row]) -> Text { rows.map(row => row.text).join("\n") }

test "a drawn robot is sound until it slips" (seed: u64) {
  var rng = random.new(seed)
  rows = sound(edit rng)
  expect helpers.report_on(laid_out(edit rng, rows).file).findings == []
}
