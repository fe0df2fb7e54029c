// Plants one mistake at a time in a sound robot.
import ./elements { Attribute, Element }
import ./helpers { report_on, suggestions_in, typed_in }

const walker_bytes: [u8] = embed "../examples/walker.urdf"
const walker: Text = walker_bytes.utf8_lossy()

// Returns the attributes with one of these names, apart from axes and those that are all zeros.
fn attributes_named(names: Str, element: Element) -> List<Attribute> {
  element.attributes.filter(each => {
    element.tag != "axis"
      and names.words().has(each.name)
      and each.value.words().any(word => word != "0")
  }) + element.children.flat_map(child => attributes_named(names, child))
}

fn scaled(attribute: Attribute, factor: F64) -> Text {
  value = attribute.value.words()
    .map(word => "{(word.to_float() else panic("a number")) * factor}")
    .join(" ")
  "{walker[..attribute.offset]}{value}{walker[attribute.end..]}"
}

test "any one value in millimeters, grams or degrees is found, and the first suggestion mends the robot" {
  set_time_limit(120s)
  for (names, factor) in [("xyz size value", 1000.0), ("rpy lower upper", 1.0.to_degrees())] {
    for attribute in attributes_named(names, elements.parse(walker)) {
      file = scaled(attribute, factor)
      mends = report_on(file).findings.filter_map(finding => finding.corrections.first())
      expect not mends.is_empty()
        and mends[0].edits.any(each => each.attribute.offset == attribute.offset)
      if factor == 1000.0 {
        expect report_on(typed_in(file, mends[0])).findings.is_empty()
      }
    }
  }
}

// `suggestions_in` does the checking.
test "whichever value is scaled, each suggestion clears its finding" (which: u8, factor: Factor) {
  all = attributes_named(
    "xyz size value rpy lower upper ixx iyy izz effort",
    elements.parse(walker),
  )
  _ = suggestions_in(scaled(all[Int(which) % all.size], factor.times))
}

table Factor  | times: F64 {
  negated     | -1.0
  zeroed      | 0.0
  vanishing   | 1e-310
  inches      | 39.37
  degrees     | 57.3
  centimeters | 100.0
  millimeters | 1000.0
  huge        | 1e29
}
