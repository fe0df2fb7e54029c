// Writes a report in the style of a compiler, so that an editor can jump to each line.
import printf
import ./findings { Finding, Report }
import ./model { Robot }
import ./urdf { Problem }

pub fn report_lines(file: Str, robot: Robot, report: Report) -> List<Text> {
  var lines = report.findings.flat_map(finding => finding_lines(file, finding))
  for note in report.notes { lines.push("{file}:{note.line}: note: {note.message}") }
  lines.push(summary(robot, report.findings))
  made_safe(lines)
}

pub fn problem_lines(file: Str, problems: [Problem]) -> List<Text> {
  lines = problems.map(problem => "{file}:{problem.line}: error: {problem.message}")
  made_safe(lines + ["The model couldn't be read, so nothing was checked."])
}

fn finding_lines(file: Str, finding: Finding) -> List<Text> {
  (severity, label) = (finding.check.severity.name, finding.check.name.replace("_", "-"))
  var lines: List<Text> = ["{file}:{finding.line}: {severity}: {finding.message} [{label}]"]
  if finding.hint is some(hint) { lines.push("  hint: {hint}") }
  for at, correction in finding.corrections {
    lines.push(
      "  {if at == 0 { "possible cause" } else { "or" }}: {correction.cause}. The test passes with"
    )
    for (line, tag), edits in correction.edits.group_by(each => (each.line, each.tag)) {
      values = edits.map(each => "{each.name}=\"{each.value}\"").join(" ")
      lines.push("    line {line}: <{tag} {values}>")
    }
  }

  lines
}

fn summary(robot: Robot, found: [Finding]) -> Text {
  errors = found.count(finding => finding.check.severity == :error)
  warnings = found.size - errors
  verdict: Text = if found.is_empty() {
    "no faults found"
  } else {
    "{errors.with_noun("error", "errors")}, {warnings.with_noun("warning", "warnings")}"
  }

  parts = robot.parts.size.with_noun("part", "parts")
  "{robot.name} ({parts}, {robot.joints.size.with_noun("joint", "joints")}): {verdict}"
}

// Names come from the file, and mustn't be able to forge a line or control the terminal.
fn made_safe(lines: [Text]) -> List<Text> { lines.map(line => printf.replace_control_chars(line)) }
