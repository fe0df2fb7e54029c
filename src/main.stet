// robot-check [--meshes DIR] [--placeholder NAME]... FILE
//
// Exits with 0 if there are no findings, 1 if there are, and 2 if the model couldn't be read or a
// placeholder is none of its parts.
import cli
import io
import system
import ./checker
import ./elements
import ./findings { Report }
import ./mesh_folder
import ./model { Library, Robot }
import ./output
import ./placeholders
import ./urdf

// Checks a robot's URDF model for impossible mass properties, broken joint trees, limbs that don't
// mirror each other and motors that can't hold their loads.
data Options {
  file: cli.FileOrDash,  // the model, or - for standard input
  meshes: cli.File?,     // measure the STL meshes, which are in this folder
  // leave out the findings about this part's token mass, inertia and shapes
  placeholders: List<Text>,
}

Options is cli.Cli {
  file as "FILE", meshes as "--meshes DIR", placeholders as "--placeholder NAME"
}

// `lines` are for standard output, and `complaints` for standard error.
data Outcome { lines: List<Text>, complaints: List<Text> = [], exit_code: u8 }

// Whether the outcome shows all of a report that's right about the robot's tree, masses and meshes,
// and exits with 0 just if that report has no findings.
spec fn tells(outcome: Outcome, file: Str, robot: Robot, report: Report) -> Bool {
  checker.judges_tree(report.findings, robot)
    and checker.judges_matter(report.findings, robot)
    and checker.judges_meshes(report.findings, robot)
    and output.shows(outcome.lines, file, report)
    and outcome.exit_code == if report.findings.is_empty() { 0 } else { 1 }
}

fn examine(
  file: Str,
  source: Str,
  library: Library? = none,
  placeholder_names: Set<Text> = Set(),
) -> Outcome {
  claim if urdf.read(source, library) returns robot {
    if placeholders.are_parts_of(robot, placeholder_names) {
      tells(result, file, robot, checker.check(robot, placeholder_names))
    } else {
      result.exit_code == 2 and result.lines.is_empty() and not result.complaints.is_empty()
    }
  }

  claim if urdf.read(source, library) fails { result.exit_code == 2 }

  robot = urdf.read(source, library) catch e {
    return Outcome { lines: output.problem_lines(file, e.problems), exit_code: 2 }
  }

  complaints = placeholders.unknown(robot, placeholder_names)
    .map(name => "the placeholder '{name}' isn't a part of {file}")
  if not complaints.is_empty() { return Outcome { lines: [], complaints, exit_code: 2 } }

  report = checker.check(robot, placeholder_names)
  Outcome {
    lines: output.report_lines(file, source, robot, report),
    exit_code: if report.findings.is_empty() { 0 } else { 1 },
  }
}

spec fn listing(lines: [Text]) -> [u8] { lines.flat_map(line => "{line}\n".bytes) }

fn print_lines(lines: [Text]) {
  claim io.printed() == listing(lines)

  for line in lines { Console.print(line) }
}

fn main() -> u8 {
  // What's read is examined, and the outcome is just what's printed and returned.
  claim after io.Reader.read_all(_, _) returned _ { examine returned _ }
  claim before examine(_, source, _, _) {
    any io.Reader.read_all returned contents { source == elements.decoded(contents) }
  }

  claim every examine returned outcome {
    io.printed() == listing(outcome.lines) and result == outcome.exit_code
  }

  // There's no other way to exit with 0, apart from an option such as --help.
  claim if result == 0 { examine returned _ or cli.read failed _ }

  options = cli.read<Options>("robot-check") catch e { return cli.report(e) }
  if options.meshes is some(folder) {
    mesh_folder.confirm(folder.path()) catch e { return io.report(2, "robot-check: {e}") }
  }

  contents = io.reader_or_stdin(options.file.path()).read_all() catch e {
    return io.report(2, "robot-check: {e}")
  }

  source = elements.decoded(contents)
  library =
    options.meshes.map(folder => { mesh_folder.load(folder.path(), urdf.mesh_filenames(source)) })

  outcome = examine(options.file.text(), source, library, Set.of(options.placeholders))
  for complaint in outcome.complaints { Log.line("robot-check: {system.unquoted_line(complaint)}") }
  print_lines(outcome.lines)
  outcome.exit_code
}
