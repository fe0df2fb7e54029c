// Leaves out the findings about a part that's known to have token values, and says how many.
import ./findings { Finding, Note, Report }
import ./model { Part, Robot }

pub spec fn are_parts_of(robot: Robot, names: Set<Text>) -> Bool {
  every name in names {
    any part in robot.parts { part.name == name }
  }
}

// Returns the names that none of the robot's parts has.
pub fn unknown(robot: Robot, names: Set<Text>) -> List<Text> {
  claim result.is_empty() == are_parts_of(robot, names)

  known = Set.of(robot.parts.map(part => part.name))
  names.keys().filter(name => not known.has(name))
}

// `found` has the findings about the part's own values. A mass or an inertia that nothing could
// have is no token value, and is always reported.
pub fn leave_out(part: Part, found: [Finding]) -> Report {
  kept = found.filter(finding => finding.check is :impossible_mass | :impossible_inertia)
  Report { findings: kept, notes: [note(part, found.size - kept.size)] }
}

pub fn note(part: Part, count: Int) -> Note {
  Note { line: part.line, message: "findings left out for the placeholder '{part.name}': {count}" }
}
