// Tests the command as a whole, by running the real main on a simulated machine. The helpers at the
// top let each subject's own tests do that too.
import random
import vectors { vec3 }
import server/scenarios { CommandResult, run_command, write_file }
import ./geometry { Vector }
import ./helpers { collision, half_kilogram, joint, mesh, origin, robot_file, walker }
import ./meshes
import ./sketches
import ./surfaces

pub fn with_tool(scene: fn()) { scenarios.run(main, autostart: false, scene) }

// Saves the model as bot.urdf, and checks it. This has to be called inside `with_tool`.
pub fn run_on(options: Str, model: Str) -> CommandResult {
  write_file("bot.urdf", model)
  run_command("{options} bot.urdf")
}

// Expects just these lines. Those that start with a line number have the model's name before it.
pub fn expect_report(options: Str, model: Str, exit_code: u8, lines: [Text]) {
  stdout = lines.map(line => "{if line[0].is_digit() { "bot.urdf:" } else { "" }}{line}\n").join("")
  expect run_on(options, model) == CommandResult { exit_code, stdout }
}

// Saves a box's mesh, for a model that's checked with --meshes.
pub fn write_block(path: Str, size: Vector, center: Vector = Vector.zero()) {
  write_file(path, surfaces.as_text(surfaces.block(size, center)))
}

// Most reports have some of these three notes.
pub const no_twins =
  "1: note: no parts are named as left and right twins, so symmetry wasn't tested"

pub fn compared(line: Int) -> Text {
  "{line}: note: left and right were compared in the plane y = 0"
}

pub fn unstood(line: Int, names: Str) -> Text {
  "{line}: note: standing wasn't tested for {names}, since what's joined to the world needn't stand"
}

test "a file that can't be read exits with 2" with scenarios {
  with_tool(() => {
    expect run_command("x")
      == CommandResult { exit_code: 2, stderr: "robot-check: \"x\": no such file or folder\n" }
    expect run_command("-", input: "\n<robot>") == CommandResult {
      exit_code: 2,
      stdout: "-:2: error: <robot> is never closed\nThe model couldn't be read, so nothing was checked.\n",
    }

    expect run_command("--help").stdout.contains("usage")
  })
}

test "a sound model exits with 0, and one with a finding with 1" with scenarios {
  with_tool(() => {
    expect run_command("-", input: `<robot name="rock"><link name="base"/></robot>`)
      == CommandResult {
        stdout: "-:1: note: no parts are named as left and right twins, so symmetry wasn't tested\n"
          + "-:1: note: standing wasn't tested, since that needs a mass and collision shapes, with no meshes or floating parts\n"
          + "rock (1 part, 0 joints): no faults found\n",
      }

    result = run_command("-", input: `<robot><link name="a"/><link name="b&#10;&#27;"/></robot>`)
    expect result.exit_code == 1 and not result.stdout.contains("\u{1b}")
    expect result.stdout.lines().size == 4
    expect result.stdout.ends_with("robot (2 parts, 0 joints): 1 error, 0 warnings\n")
  })
}

const wobbler: [u8] = embed "../examples/wobbler.urdf"
const wobbler_report: [u8] = embed "../examples/wobbler.txt"

test "the examples" with scenarios {
  with_tool(() => {
    write_file("walker.urdf", walker)
    write_file("wobbler.urdf", wobbler)
    expect run_command("walker.urdf").exit_code == 0
    expect run_command("wobbler.urdf")
      == CommandResult { exit_code: 1, stdout: wobbler_report.utf8_lossy() }
  })
}

const readme: [u8] = embed "../README.md"
const example_files = embed "../examples/"

test "each command in README.md prints what it shows" with scenarios {
  examples = readme.utf8_lossy().split_text("```\n$ tmp/robot-check ").map(each => Text(each))
  expect examples.size > 1
  with_tool(() => {
    for (name, contents) in example_files { write_file("examples/{name}", contents) }
    for example in examples[1..] {
      (arguments, shown) = example.cut_text("```").0.cut('\n')
      expect run_command(arguments).stdout == shown
    }
  })
}

// The claims only say that some line stands for each finding and note.
test "each finding and note is printed in order, with its line and its words" (seed: u64) {
  var rng = random.new(seed)
  var rows = sketches.sound(edit rng)
  for _ in 0..3 { _ = sketches.slip(edit rng, edit rows) }
  file = sketches.file_of(rows)
  report = helpers.report_on(file)
  due = report.findings.map(each => {
    "a.urdf:{each.line}: {each.check.severity.name}: {each.message} [{each.check.name.replace("_", "-")}]"
  }) + report.notes.map(each => "a.urdf:{each.line}: note: {each.message}")

  expect examine("a.urdf", file).lines.filter(line => line.starts_with("a.urdf:")) == due
}

// Each point may be anywhere from the least to the greatest that a file can hold.
test "no numbers in a mesh or its scale crash the check, and an unmeasured mesh gets its note" (
  seed: u64,
) {
  var rng = random.new(seed)
  sizes = [0.0, 5e-324, 1e-160, 1e-30, 0.001, 1.0, 1.0, 1000.0, 1e30]
  picks = List.filled_by(4, _ => sizes[rng.below(sizes.size)])
  corners =
    List.filled_by(4 + rng.below(8), _ => surfaces.any_vector(edit rng) * picks[rng.below(2)])
  file = mesh_folder.file_of(surfaces.as_text(surfaces.through(corners)))
  scale = vec3(picks[2], -picks[2], picks[2 + rng.below(2)])
  shapes = [collision(mesh("a.stl", helpers.written(scale)), rpy: "0.3 0 0")]
  model = robot_file(
    [("left", "0.1"), ("right", "-0.1")].map(((side, y)) => {
      joint("fixed", "base", side, origin("0 {y} 0")) + half_kilogram(side, shapes)
    }) + [half_kilogram("base", shapes)]
  )

  lines = examine("-", model, Frozen.of(Map.of_pairs([("a.stl", file)]))).lines
  is_measured = file is :hull(hull) and meshes.Mesh.of(hull, scale) is not none
  expect lines.any(line => line.contains("couldn't be measured")) != is_measured
}
