import random
import server/scenarios { CommandResult, run_command, write_file }
import ./findings { Check }
import ./helpers {
  collision, cube, inertial, joint, link, mesh, multiline_link, named_robot, origin, report_on,
  robot_file, shape,
}
import ./main { compared, expect_report, no_twins, unstood, with_tool }
import ./sketches { Row }

// Returns the checks that fail if 'imu' is a placeholder, and the count in each of its notes.
fn outcome_of(lines: [Text]) -> (Text, Text) {
  report = report_on(robot_file(lines), placeholders: ["imu"])
  counts = report.notes.filter_map(each => {
    Text(try each.message.strip_prefix("findings left out for the placeholder 'imu': "))
  })

  (report.findings.map(each => each.check.name).join(" "), counts.join(" "))
}

fn alone(inside: Text) -> (Text, Text) { outcome_of([link("imu", inside)]) }

const speck: Text = shape("box size='0.001 0.001 0.001'")
const token: Text = inertial("0.001", "1e-4 1e-4 1e-4") + speck

test alone {
  cube()                                   => ("", "0")
  token                                    => ("", "2")
  inertial("0.1", "1e-9 1e-9 1e-9")        => ("", "1")
  shape("sphere radius='6'")               => ("", "1")
  shape("sphere radius='0'").repeat(3)     => ("", "3")
  shape("box size='1 1 1'", rpy: "90 0 0") => ("", "1")
}

test "findings that one correction clears are printed as one, and so count as one" {
  expect alone(inertial("600", "1 1 1") + shape("box size='0.1 0.1 0.1'")) == ("", "1")
  expect alone(inertial("0.6", "0.001 0.001 0.001") + shape("box size='100 100 100'")) == ("", "1")
}

test "a placeholder's mass and inertia still have to be possible" {
  expect alone(inertial(each("0", "-0.001"), "1e-4 1e-4 1e-4") + speck) == ("impossible_mass", "0")
  expect alone(inertial("0.001", each("0 0 0", "1e-4 1e-4 1e-3")) + shape("sphere radius='0'"))
    == ("impossible_inertia", "1")
}

test "a placeholder that moves, or is a free base, still needs a mass" {
  (inside, check) = each(
    (speck, "massless_mover"),
    (inertial("0", "0 0 0") + speck, "massless_mover"),
    (inertial("0", "1e-4 1e-4 1e-4") + speck, "impossible_mass"),
  )

  hinge = each(joint("continuous", "arm", "imu"), joint("continuous", "imu", "arm"))
  expect outcome_of([link("imu", inside), link("arm", cube()), hinge]) == (check, "0")
}

test "a placeholder's joint is tested as before" {
  mount = joint("fixed", "base", "imu", origin("2.5 0 0", "7 0 0"))
  expect outcome_of([link("base", cube()), link("imu", token), mount])
    == ("over_a_turn far_from_parent", "2")
}

test "parts that share a placeholder's name each get a note, and are still reported for that" {
  expect outcome_of([link("imu", token), link("imu", cube())]) == ("duplicate_name", "2 0")
}

const own_checks: List<Check> = [
  :impossible_shape,
  :too_dense,
  :too_light,
  :center_outside,
  :inertia_too_large,
  :inertia_too_small,
  :too_compact,
  :oversized,
  :over_a_turn,
]

// Works out what's due from the report with no placeholders, going by each finding's check and by
// the part that its line is in. Returns the checks that were left out.
fn try_drawn(seed: u64) -> List<Check> {
  var rng = random.new(seed)
  rows = sketches.faulty(edit rng, most_slips: 8).rows
  all = rows.filter(row => row.path == "link name").map(row => Text(row.value()))
  names = List.filled_by(rng.below(8), _ => copy all[rng.below(all.size)])

  plain = report_on(sketches.file_of(rows))
  var due = Report { findings: plain.findings }, left_out = List<Check>()
  for at, row in rows {
    if row.path != "link name" or not names.has(row.value()) { continue }
    own = due.findings.filter(each => {
      own_checks.has(each.check) and rows[each.line - 1].element == row.element
    })

    due.findings.retain(each => not own.has(each))
    message = "findings left out for the placeholder '{row.value()}': {own.size}"
    due.notes.push(Note { line: at + 1, message })
    left_out.extend(own.map(each => each.check))
  }

  due.notes.extend(plain.notes)
  expect report_on(sketches.file_of(rows), placeholders: names) == due
  left_out
}

test "placeholders lose just their own findings, and their notes count those" (seed: u64) {
  _ = try_drawn(seed)
}

test "the drawn placeholders lose every kind of finding that they may" {
  set_time_limit(120s)
  var seen = Set<Check>()
  for seed in 0..1500 { seen.extend(try_drawn(u64(seed))) }
  expect seen == Set.of(own_checks)
}

// Returns a part that's fixed to the cart, after its joint. `drawn` comes before its collision
// shape.
fn fitting(name: Str, xyz: Str, mass: Str, moment: Str, form: Str, drawn: [Text] = []) -> Text {
  moments = "{moment} {moment} {moment}"
  joint("fixed", "chassis", name, "\n{origin(xyz)}")
    + "\n"
    + multiline_link(name, mass, moments, "0 0 0", drawn + [collision(form)])
}

fn cart(fittings: [Text]) -> Text {
  box = collision("box size='0.3 0.2 0.1'", "0 0 0.05")
  chassis = multiline_link("chassis", "2", "0.008333 0.01667 0.02167", "0 0 0.05", [box])
  named_robot("cart", [chassis] + fittings)
}

const imu: Text = fitting("imu", "0 0 0.1", "0.001", "0.0001", `box size="0.001 0.001 0.001"`)
const caster: Text = fitting("caster", "-0.1 0 0.01", "0.005", "0.001", `sphere radius="0.01"`)

fn count_note(line: Int, name: Str, count: Int) -> Text {
  "{line}: note: findings left out for the placeholder '{name}': {count}"
}

test "a cart whose only faults are a placeholder's exits with 0" with scenarios {
  with_tool(() => {
    expect_report("--placeholder imu", cart([imu]), 0, [
      count_note(10, "imu", 2),
      no_twins,
      "cart (2 parts, 1 joint): no faults found",
    ])
  })
}

test "a part that isn't named as a placeholder keeps its finding and its advice" with scenarios {
  with_tool(() => {
    expect_report("--placeholder imu", cart([caster, imu]), 1, [
      "13: error: 'caster' has too much inertia: its mass would have to be 0.4472 m from an axis, but its shapes reach only 0.01 m [inertia-too-large]",
      "  hint: it may be a placeholder, or have been taken about the joint and not the center of mass",
      "  possible cause: kg·cm² entered as kg·m². The test passes with",
      "    line 13: <inertia ixx='1e-7' iyy='1e-7' izz='1e-7' ixy='0' ixz='0' iyz='0'/>",
      count_note(18, "imu", 2),
      no_twins,
      "cart (3 parts, 2 joints): 1 error, 0 warnings",
    ])
  })
}

test "each placeholder gets one note, in the file's order, even if it's sound" with scenarios {
  options = "--placeholder imu --placeholder caster --placeholder chassis --placeholder imu"
  with_tool(() => {
    expect_report(options, cart([caster, imu]), 0, [
      count_note(2, "chassis", 0),
      count_note(10, "caster", 1),
      count_note(18, "imu", 2),
      no_twins,
      "cart (3 parts, 2 joints): no faults found",
    ])
  })
}

test "a placeholder still weighs on its motor" with scenarios {
  motor = "<axis xyz='0 1 0'/>\n<limit lower='-1' upper='1' effort='0.3' velocity='10'/>"
  mast = named_robot("mast", [
    link("world"),
    joint("fixed", "world", "post"),
    multiline_link("post", "2", "0.02833 0.02833 0.003333", "0 0 0.2", [
      collision("box size='0.1 0.1 0.4'", "0 0 0.2"),
    ]),
    helpers.named_joint("tilt", "revolute", "post", "camera", origin("0 0 0.4") + motor),
    multiline_link("camera", "1", "1e-05 1e-05 1e-05", "0.05 0 0", [
      collision("box size='0.01 0.01 0.01'", "0.05 0 0"),
    ]),
  ])

  with_tool(() => {
    expect_report("--placeholder camera", mast, 1, [
      "11: error: joint 'tilt' can't hold up its load of 1 kg: that takes 0.4905 N·m, and its effort limit is 0.3 [weak-motor]",
      "  hint: the heaviest part that it carries is 'camera' (line 12), at 1 kg",
      count_note(12, "camera", 1),
      no_twins,
      unstood(4, "'post'"),
      "mast (3 parts, 2 joints): 1 error, 0 warnings",
    ])
  })
}

test "twins that are placeholders still have to mirror each other" with scenarios {
  sonars = [("left", "0.08"), ("right", "-0.05")].map(((side, y)) => {
    fitting("{side}_sonar", "0.15 {y} 0.05", "0.01", "0.001", "box size='0.02 0.02 0.02'")
  })

  with_tool(() => {
    expect_report("--placeholder left_sonar --placeholder right_sonar", cart(sonars), 1, [
      "17: error: 'right_sonar' doesn't mirror 'left_sonar' (line 9): its joint is at (0.15, -0.05, 0.05), not (0.15, -0.08, 0.05) [mirror-place]",
      count_note(10, "left_sonar", 1),
      count_note(18, "right_sonar", 1),
      compared(1),
      "cart (3 parts, 2 joints): 1 error, 0 warnings",
    ])
  })
}

test "a placeholder's mesh still has to be there, and sound" with scenarios {
  name = "package://bot/meshes/lidar.stl"
  lidar = fitting("lidar", "0 0 0.12", "1e-05", "1e-08", "cylinder radius='0.05' length='0.04'", [
    shape(mesh(name, "1 1 1")),
  ])
  (file, problem, check) = each(
    ("README.txt", "wasn't found", "missing-mesh"),
    ("lidar.stl", "isn't a sound STL file", "bad-mesh"),
  )

  with_tool(() => {
    write_file("bot/meshes/{file}", "The meshes go here.\n")
    expect_report("--meshes bot --placeholder lidar", cart([lidar]), 1, [
      "14: error: 'lidar' has a mesh that {problem}: \"{name}\" [{check}]",
      count_note(10, "lidar", 1),
      "10: note: some meshes couldn't be measured in 'lidar'",
      no_twins,
      "cart (2 parts, 1 joint): 1 error, 0 warnings",
    ])
  })
}

test "a placeholder has to be a part's exact name" with scenarios {
  with_tool(() => {
    write_file("bot.urdf", cart([caster, imu]))
    expect run_command("--placeholder imu --placeholder caster_mount bot.urdf") == CommandResult {
      exit_code: 2,
      stderr: "robot-check: the placeholder 'caster_mount' isn't a part of bot.urdf\n",
    }

    expect run_command("--placeholder IMU --placeholder im --placeholder IMU bot.urdf")
      == CommandResult {
        exit_code: 2,
        stderr: "robot-check: the placeholder 'IMU' isn't a part of bot.urdf\n"
          + "robot-check: the placeholder 'im' isn't a part of bot.urdf\n",
      }

    expect run_command("--placeholder imu -", input: "<robot>")
      == run_command("-", input: "<robot>")
    expect run_command("--help").stdout.contains("--placeholder NAME")
  })
}
