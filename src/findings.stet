// What the checks report.
import ./elements { Attribute, Span }
import ./model { Mention }

// An error is something impossible, a limb that doesn't mirror its twin or a motor that gives way.
// A warning could be right, but is much likelier to be a mistake.
pub type Severity = error | warning

pub table Check      | severity: Severity {
  duplicate_name     | :error
  unknown_part       | :error
  many_parents       | :error
  no_parent          | :error
  joint_loop         | :error
  no_parts           | :error
  missing_mesh       | :error
  bad_mesh           | :error
  impossible_mass    | :error
  impossible_inertia | :error
  impossible_shape   | :error
  too_dense          | :error
  too_light          | :warning
  center_outside     | :error
  inertia_too_large  | :error
  too_compact        | :error
  inertia_too_small  | :warning
  oversized          | :warning
  over_a_turn        | :warning
  zero_axis          | :error
  impossible_limit   | :error
  excessive_range    | :warning
  far_from_parent    | :warning
  massless_mover     | :warning
  weak_motor         | :error
  no_twin            | :warning
  mirror_parent      | :error
  mirror_joint       | :error
  mirror_mass        | :error
  mirror_place       | :error
  mirror_axis        | :error
  mirror_range       | :error
  mirror_center      | :error
  mirror_inertia     | :error
  mirror_shape       | :error
  tips_over          | :warning
  weak_leg           | :warning
}

pub spec fn is_about_tree(check: Check) -> Bool {
  check is :duplicate_name | :unknown_part | :many_parents | :no_parent | :joint_loop | :no_parts
}

pub spec fn is_about_matter(check: Check) -> Bool {
  check is :impossible_mass | :impossible_inertia
}

// Whether the findings leave the verdicts on the tree and on impossible matter to their own checks.
pub spec fn are_of_other_kinds(found: [Finding]) -> Bool {
  every finding in found {
    not is_about_tree(finding.check) and not is_about_matter(finding.check)
  }
}

pub data Finding {
  check: Check,
  line: Int,
  message: Text,
  hint: Text? = none,
  corrections: List<Correction> = [],
}

pub data Correction { cause: Text, edits: List<Edit> }

// A new value for an attribute of the tag that's written at `tag`.
pub data Edit { tag: Span, attribute: Attribute, value: Text }

// Says what couldn't be tested, or what a test assumed. It isn't a fault.
pub data Note { line: Int, message: Text }

pub data Report { findings: List<Finding> = [], notes: List<Note> = [] }

pub fn Report.add(edit self, other: Report) {
  @findings.extend(other.findings)
  @notes.extend(other.notes)
}

// Returns the findings of the tests that failed.
pub fn present(outcomes: [Finding?]) -> List<Finding> { outcomes.filter_map(outcome => outcome) }

// Returns one note that lists these names, at the first one's line, or no note if there are none.
// `sentence` puts the list into words.
pub fn note_on(named: [Mention], sentence: fn(Text) -> Text) -> List<Note> {
  first = named.first() else return []
  [Note { line: first.line, message: sentence(name_list(named.map(each => each.name))) }]
}

// Returns names as in "'a', 'b' and 'c'". A long list is cut short.
pub fn name_list(names: [Text]) -> Text {
  var items = names.first_items(5).map(name => "'{name}'")
  if names.size > items.size { items.push("{names.size - items.size} more") }
  last = items.pop() else return ""
  if items.is_empty() { last } else { "{items.join(", ")} and {last}" }
}

test name_list {
  ["a"]                               => "'a'"
  ["a", "b", "c"]                     => "'a', 'b' and 'c'"
  ["a", "b", "c", "d", "e", "f", "g"] => "'a', 'b', 'c', 'd', 'e' and 2 more"
}
