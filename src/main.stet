// robot-check FILE
//
// Exits with 0 if there are no findings, 1 if there are, and 2 if the model couldn't be read.
import cli
import io
import ./checker
import ./output
import ./urdf

// Checks a robot's URDF model for impossible mass properties, broken joint trees, limbs that don't
// mirror each other and motors that can't hold their loads.
data Options {
  file: cli.FileOrDash,  // the model, or - for standard input
}

Options is cli.Cli { file as "FILE" }

fn main() -> u8 {
  options = cli.read<Options>("robot-check") catch e { return cli.report(e) }
  contents = io.reader_or_stdin(options.file.path()).read_all() catch e {
    return io.report(2, "robot-check: {e}")
  }

  // Older editors save comments in other encodings, which shouldn't stop the check.
  source = contents.utf8_lossy()
  robot = urdf.read(source) catch e {
    for line in output.problem_lines(options.file.text(), e.problems) { Console.print(line) }
    return 2
  }

  report = checker.check(robot)
  for line in output.report_lines(options.file.text(), source, robot, report) {
    Console.print(line)
  }

  if report.findings.is_empty() { 0 } else { 1 }
}
