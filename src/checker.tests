// Plants one mistake at a time in a sound robot.
import random
import ./elements { Attribute, Element }
import ./findings { Check }
import ./makeups { Makeup }
import ./sketches { Row }
import ./helpers {
  cube, inertial, joint, link, origin, report_on, robot_file, shape, suggestions_in, typed_in,
  walker,
}

// Returns the attributes with one of these names, apart from axes and those that are all zeros.
fn attributes_named(names: Str, element: Element) -> List<Attribute> {
  element.attributes.filter(each => {
    element.tag != "axis"
      and names.words().has(each.name)
      and each.value.words().any(word => word != "0")
  }) + element.children.flat_map(child => attributes_named(names, child))
}

fn scaled(attribute: Attribute, factor: F64) -> Text {
  value = attribute.value.words()
    .map(word => "{(word.to_float() else panic("a number")) * factor}")
    .join(" ")
  "{walker[..attribute.offset]}{value}{walker[attribute.end..]}"
}

test "any one value in millimeters, grams or degrees is found, and the first suggestion mends the robot" {
  set_time_limit(120s)
  for (names, factor) in [("xyz size value", 1000.0), ("rpy lower upper", 1.0.to_degrees())] {
    for attribute in attributes_named(names, elements.parse(walker)) {
      file = scaled(attribute, factor)
      mends = report_on(file).findings.filter_map(finding => finding.corrections.first())
      expect not mends.is_empty()
        and mends[0].edits.any(each => each.attribute.offset == attribute.offset)
      if factor == 1000.0 {
        expect report_on(typed_in(file, mends[0])).findings.is_empty()
      }
    }
  }
}

// `suggestions_in` does the checking.
test "whichever value is scaled, each suggestion clears its finding" (which: u8, factor: Factor) {
  all = attributes_named(
    "xyz size value rpy lower upper ixx iyy izz effort",
    elements.parse(walker),
  )
  _ = suggestions_in(scaled(all[Int(which) % all.size], factor.times))
}

table Factor  | times: F64 {
  negated     | -1.0
  zeroed      | 0.0
  vanishing   | 1e-310
  inches      | 39.37
  degrees     | 57.3
  centimeters | 100.0
  millimeters | 1000.0
  huge        | 1e29
}

// Something that stops a test from running, and so could hide a fault in a drawn robot.
type Obstacle =
  | mesh
  | no_shapes
  | no_effort
  | planar
  | bolted
  | second_afloat
  | loose_part
  | misnamed
  | unsided  // This comes last, since it stands for a robot with no twins by name at all.

type Fault = dense | heavier_twin | shifted_twin | weak_neck | top_heavy

fn changed(rows: [Row], name: Str, path: Str, change: fn(Row) -> Row) -> List<Row> {
  element = sketches.element_of(rows, name)
  rows.map(row => if row.element == element and "{row.within}/{row.path}" == path {
    change(row)
  } else {
    row
  })
}

fn with_fault(rows: [Row], fault: Fault) -> List<Row> {
  (name, path, value) = match fault {
    :dense => ("head", "inertial/mass value", "600")
    :heavier_twin => ("right_0", "inertial/mass value", "0.7")
    :shifted_twin => ("right_0", "inertial/origin xyz", "0.02 -0.01 -0.02")
    :weak_neck => ("to_head", "joint/limit effort", "0.01")
    :top_heavy => ("torso", "inertial/origin xyz", "2 0 0.1")
  }

  changed(rows, name, path, row => row.with_value(value))
}

fn with_obstacle(rows: [Row], obstacle: Obstacle, part: Str) -> List<Row> {
  match obstacle {
    :mesh => sketches.as_mesh(rows, part)
    :no_shapes => sketches.without(sketches.without(rows, part, "visual"), part, "collision")
    :no_effort => changed(rows, "to_head", "joint/limit effort", row => Row { ..row, text: "/>" })
    :planar => changed(rows, "to_head", "robot/joint type", row => row.with_value("planar"))
    :bolted => with_more(rows, link("world") + joint("fixed", "world", "torso"))
    :second_afloat => {
      buoy = link("buoy", cube()) + joint("floating", "world", "buoy")
      with_more(rows, link("world") + buoy + joint("floating", "world", "torso"))
    }
    :loose_part => with_more(rows, link("spare"))
    :unsided => renamed(renamed(rows, "left_", "port_"), "right_", "starboard_")
    :misnamed => {
      ears = ["left_ear", "right_ear"].map(ear => link(ear, cube()) + joint("fixed", "torso", ear))
      with_more(renamed(renamed(rows, "left_", "l_"), "right_", "r_leg_"), ears.join(""))
    }
  }
}

fn with_more(rows: [Row], elements: Str) -> List<Row> {
  added = sketches.rows_of(elements).map(row => Row { ..row, element: 0 })
  rows[..1] + added + rows[1..]
}

fn renamed(rows: [Row], before: Str, after: Str) -> List<Row> {
  rows.map(row => Row { ..row, text: row.text.replace(before, after) })
}

// The finding that shows a fault, and what a note might say in its place. A note has to have all
// of the words between two bars.
table signs(fault: Fault) -> (Check, Str) {
  :dense        => (:too_dense, "meshes 'head'|no shapes 'head'")
  :heavier_twin => (:mirror_mass, "limbs weren't tested|symmetry wasn't tested|'r_leg_0' couldn't compared")
  :shifted_twin => (:mirror_center, "limbs weren't tested|symmetry wasn't tested|'r_leg_0' couldn't compared")
  :weak_neck    => (:weak_motor, "motors weren't tested|motor tested 'to_head'")
  :top_heavy    => (:tips_over, "standing weren't tested|standing wasn't tested")
}

fn expect_no_silence(seed: u64, fault: Fault, obstacles: [Obstacle]) {
  var rng = random.new(seed)
  var rows = with_fault(sketches.sound(edit rng), fault)
  for obstacle in Obstacle.all {
    if obstacles.has(obstacle) {
      rows = with_obstacle(rows, obstacle, sketches.pick(edit rng, "head|torso|right_0"))
    }
  }

  report = report_on(sketches.file_of(rows))
  (check, excuses) = signs(fault)
  is_found = report.findings.any(finding => finding.check == check)
  is_excused = report.notes.any(note => {
    excuses.split('|').any(excuse => excuse.words().all(word => note.message.contains(word)))
  })

  expect is_found or is_excused
  expect report.notes.all(note => rows[note.line - 1].path is "robot" | "link name" | "joint name")

  // Excusing everything won't do. But if only the neck moves, the feet are fixed to the base.
  if obstacles.is_empty() {
    has_rigid_legs = rows.count(row => row.path == "joint type" and row.value() != "fixed") == 1
    on_ground = report.notes.count(note => note.message.contains("no legs were tested"))
    expect on_ground == if has_rigid_legs { 1 } else { 0 }
    expect is_found and report.notes.size == 1 + on_ground
  }
}

test "a fault is reported, or a note says that its test wasn't run" (
  seed: u64,
  fault: Fault,
  obstacles: List<Obstacle>,
) {
  expect_no_silence(seed, fault, obstacles)
}

test "that holds for each fault behind each obstacle, and behind none" {
  for seed in 0..6 {
    for fault in Fault.all {
      expect_no_silence(u64(seed), fault, [])
      for obstacle in Obstacle.all { expect_no_silence(u64(seed), fault, [obstacle]) }
    }
  }
}

// Whether there's a finding of this kind, or a note that has these words and names the part.
fn is_told(lines: [Text], check: Check, words: Str, part: Str) -> Bool {
  report = report_on(robot_file(lines))
  report.findings.any(finding => finding.check == check)
    or report.notes.any(note => note.message.contains(words) and note.message.contains("'{part}'"))
}

// The load is on a motor that can't hold up any real part there.
fn is_load_told(load: Str) -> Bool {
  lines = [
    link("base", cube()),
    link("arm", cube())
      + joint("revolute", "base", "arm", "<axis xyz='0 1 0'/><limit effort='0.01'/>"),
    link("load", load) + joint("fixed", "arm", "load", origin("0.3 0 0")),
  ]

  is_told(lines, :weak_motor, "no mass", "load")
}

test "a load with a shape and a mass of zero doesn't pass in silence" {
  expect is_load_told(inertial("0", "0 0 0") + shape("box size='0.3 0.3 0.3'"))
}

// The camera is 4 m from its mount.
fn is_gap_told(mount: Str, camera: Str) -> Bool {
  lines = [
    link("base", cube()),
    link("mount", mount) + joint("fixed", "base", "mount"),
    link("camera", camera) + joint("fixed", "mount", "camera", origin("4 0 0")),
  ]

  is_told(lines, :far_from_parent, "shapes", "mount")
    or is_told(lines, :far_from_parent, "meshes", "mount")
    or is_told(lines, :far_from_parent, "meshes", "camera")
}

test "a part that's far from a bare frame doesn't pass in silence" {
  expect is_gap_told("", cube())
}

test "arms that swing on different joints don't pass in silence" {
  lines = [
    link("base", cube()),
    link("waist", cube()) + joint("continuous", "base", "waist", "<axis xyz='0 0 1'/>"),
    link("neck", cube()) + joint("continuous", "base", "neck", "<axis xyz='0 1 0'/>"),
    link("left_arm", cube()) + joint("fixed", "waist", "left_arm", origin("0 0.2 0")),
    link("right_arm", cube()) + joint("fixed", "neck", "right_arm", origin("0 -0.2 0")),
  ]

  expect is_told(lines, :mirror_parent, "couldn't be compared", "neck")
}

// The chassis's box is centered at y = `middle`, and the wheels at y = `axle`.
fn is_overhang_told(middle: F64, axle: F64) -> Bool {
  lines = [link("chassis", shape("box size='0.3 0.3 0.1'", "0 {middle} 0"))]
    + [("left", axle + 0.3), ("right", axle - 0.3)].map(((name, y)) => {
      link(name, cube()) + joint("fixed", "chassis", name, origin("0 {y} 0"))
    })

  is_told(lines, :mirror_place, "middle", "chassis")
}

test "wheels that mirror about a corner of the chassis don't pass in silence" {
  expect is_overhang_told(0.15, 0.0)
}

test "any part but a bare frame is weighed, or a note says that it wasn't" (load: Makeup) {
  expect is_load_told(load.written()) != load.is_bare()
}

test "any part's distance from any parent is measured, or a note says that it wasn't" (
  mount: Makeup,
  camera: Makeup,
) {
  if not camera.is_bare() { expect is_gap_told(mount.written(), camera.written()) }
}

// Part n hangs from an earlier one, and so do the twins.
test "a note names just the parts that carry one twin and not the other" (
  parents: [u8; 5],
  left: u8,
  right: u8,
) {
  parent_of = List.filled_by(6, at => if at == 0 { 0 } else { Int(parents[at - 1]) % at })
  var lines: List<Text> = [link("p0", cube())], carried = List.filled(6, 0)
  for at in 1..6 {
    lines.push(link("p{at}", cube()) + joint("continuous", "p{parent_of[at]}", "p{at}"))
  }

  for (name, y, holder) in [("left", "0.2", left), ("right", "-0.2", right)] {
    var at = Int(holder) % 6
    lines.push(link(name, cube()) + joint("fixed", "p{at}", name, origin("0 {y} 0")))
    while at > 0 {
      carried[at] += 1
      at = parent_of[at]
    }
  }

  for at in 1..6 {
    expect is_told(lines, :no_twin, "couldn't be compared", "p{at}") == (carried[at] == 1)
  }
}

type Offset = Int where -3 <= it <= 3

test "there's a finding or a note just if the limbs are off the trunk's middle" (
  middle: Offset,
  axle: Offset,
) {
  expect is_overhang_told(F64(middle) / 100.0, F64(axle) / 100.0) == (middle != axle)
}
