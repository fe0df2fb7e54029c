// The solids beside an unmeasured shape, which is usually a mesh, may be just the points that a
// part collides at. So where a test finds too little room in them, that shape is allowed to fill
// the smallest ball about the part's origin that holds them. parts.stet and joints.stet have those
// tests, and untested.stet the note.
import ./findings { Finding }
import ./geometry { Frame, Vector }
import ./model { Part, Solid }
import ./solids

// `needed_ball` is whether some test passed only thanks to the ball.
pub data Verdict { findings: List<Finding> = [], needed_ball: Bool = false }

// `found` has the tests that failed with the part's own solids, and `retest` runs them with just
// the ball. A finding is kept, with its own figures, only if the ball fails that test too.
pub fn excuse(
  part: Part,
  take found: List<Finding>,
  retest: fn(Solid) -> List<Finding>,
) -> Verdict {
  claim if findings.are_of_other_kinds(old found) { findings.are_of_other_kinds(result.findings) }

  if found.is_empty() or not part.has_unmeasured_shape() { return Verdict { findings: found } }
  of_ball = retest(around(part.solids()))
  kept = found.filter(finding => of_ball.any(each => each.check == finding.check))
  Verdict { findings: kept, needed_ball: kept.size < found.size }
}

// Returns the smallest ball about the origin that holds the solids. It has the outermost one's
// lines.
fn around(shapes: [Solid]) -> Solid {
  outermost = shapes.max_by(radius_about_origin) else panic("there's at least one solid")
  Solid { ..outermost, form: :sphere(radius_about_origin(outermost)), frame: Frame.identity() }
}

// Unlike `solids.reach`, this is exact for a cylinder.
fn radius_about_origin(solid: Solid) -> F64 {
  offset = solid.frame.linear.transpose().apply(solid.frame.at).abs()
  match solid.form {
    :box(size) => (offset + size * 0.5).length()
    :cylinder(radius, length) => (offset.xy().length() + radius).hypot(offset.z + length * 0.5)
    :sphere(radius) => offset.length() + radius
    :mesh(_) => solids.reach([solid], Vector.zero())
  }
}
