// robot-check FILE
import cli
import io
import printf
import ./urdf

// Checks a robot's URDF model for impossible mass properties, broken joint trees, limbs that don't
// mirror each other and motors that can't hold their loads.
data Options {
  file: cli.FileOrDash,  // the model, or - for standard input
}

Options is cli.Cli { file as "FILE" }

fn main() -> u8 {
  options = cli.read<Options>("robot-check") catch e { return cli.report(e) }
  contents = io.reader_or_stdin(options.file.path()).read_all() catch e {
    return io.report(2, "robot-check: {e}")
  }

  // Older editors save comments in other encodings, which shouldn't stop the check.
  _ = urdf.read(contents.utf8_lossy()) catch e {
    for problem in e.problems {
      line = "{options.file.text()}:{problem.line}: error: {problem.message}"
      Console.print(printf.replace_control_chars(line))
    }

    return 2
  }

  0
}
