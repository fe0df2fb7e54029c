// Writes a report in the style of a compiler, so that an editor can jump to each line.
import printf
import ./elements { Span }
import ./findings { Edit, Finding, Note, Report }
import ./model { Robot }
import ./urdf { Problem }

// `file` is the name of the model's file, and `source` is the text that `robot` was read from.
pub fn report_lines(file: Str, source: Str, robot: Robot, report: Report) -> List<Text> {
  claim shows(result, file, report)

  report.findings.flat_map(
    finding => [headline(file, finding)] + made_safe(advice_lines(source, finding))
  )
    + report.notes.map(note => note_line(file, note))
    + made_safe([summary(robot, report.findings)])
}

// Whether no finding or note is left out of the lines.
pub spec fn shows(lines: [Text], file: Str, report: Report) -> Bool {
  (every finding in report.findings { lines.has(headline(file, finding)) })
    and every note in report.notes { lines.has(note_line(file, note)) }
}

pub fn problem_lines(file: Str, problems: [Problem]) -> List<Text> {
  lines = problems.map(problem => "{file}:{problem.line}: error: {problem.message}")
  made_safe(lines + ["The model couldn't be read, so nothing was checked."])
}

fn headline(file: Str, finding: Finding) -> Text {
  (severity, label) = (finding.check.severity.name, finding.check.name.replace("_", "-"))
  printf.replace_control_chars("{file}:{finding.line}: {severity}: {finding.message} [{label}]")
}

fn note_line(file: Str, note: Note) -> Text {
  printf.replace_control_chars("{file}:{note.line}: note: {note.message}")
}

fn advice_lines(source: Str, finding: Finding) -> List<Text> {
  var lines = List<Text>()
  if finding.hint is some(hint) { lines.push("  hint: {hint}") }
  for at, correction in finding.corrections {
    lines.push(
      "  {if at == 0 { "possible cause" } else { "or" }}: {correction.cause}. The test passes with"
    )
    for tag, edits in correction.edits.group_by(each => each.tag) {
      lines.push("    {place_of(source, tag)}: {retyped(source, tag, edits)}")
    }
  }

  lines
}

// Gives the column too, if the line has another tag that could be taken for this one.
fn place_of(source: Str, tag: Span) -> Text {
  before = source[..tag.start].cut_last('\n').1 else source[..tag.start].trim_prefix("\u{feff}")
  from_tag = source[tag.start..].cut('\n').0
  opener = from_tag.words().first() else panic("a tag has a name")
  if not before.contains(opener) and not from_tag[1..].contains(opener) { return "line {tag.line}" }
  "line {tag.line}, column {before.char_count() + 1}"
}

// Returns the whole tag on one line, so that it can be typed over the old one. `edits` are in the
// file's order.
fn retyped(source: Str, tag: Span, edits: [Edit]) -> Text {
  var text = "", at = tag.start
  for change in edits {
    text.add(source[at..change.attribute.offset])
    text.add(
      if change.attribute.is_left_out {
        " {change.attribute.name}=\"{change.value}\""
      } else {
        change.value
      }
    )
    at = change.attribute.end
  }

  text.add(source[at..tag.end])
  if text.starts_with("<mesh") { with_exact_values(text) } else { text.words().list().join(" ") }
}

// A filename has to be typed just as it is. So this only closes up the space between attributes,
// and writes a reference for any character in a value that can't be printed.
fn with_exact_values(tag: Str) -> Text {
  var text = "", quote: Char? = none
  for char in tag.chars {
    if quote is none and char.is_space() {
      if not text.ends_with(" ") { text.push(' ') }
    } else if char.is_unsafe_to_print() {
      text.add("&#{Int(char)};")
    } else {
      text.push_char(char)
    }

    if quote == char { quote = none } else if quote is none and char is '"' | '\'' { quote = char }
  }

  text
}

fn summary(robot: Robot, found: [Finding]) -> Text {
  errors = found.count(finding => finding.check.severity == :error)
  warnings = found.size - errors
  verdict: Text = if found.is_empty() {
    "no faults found"
  } else {
    "{errors.with_noun("error", "errors")}, {warnings.with_noun("warning", "warnings")}"
  }

  parts = robot.parts.size.with_noun("part", "parts")
  "{robot.name} ({parts}, {robot.joints.size.with_noun("joint", "joints")}): {verdict}"
}

// Names come from the file, and mustn't be able to forge a line or control the terminal.
fn made_safe(lines: [Text]) -> List<Text> { lines.map(line => printf.replace_control_chars(line)) }
