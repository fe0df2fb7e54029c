// Decides whether any real object could have a given mass and inertia.
import ./geometry { Matrix }

// The moments of inertia about a body's principal axes. They don't depend on the axes that the
// inertia was written in.
pub data Moments { least: F64, middle: F64, greatest: F64 }

pub type Impossibility = mass_not_positive | moment_not_positive | breaks_triangle

// The share of the greatest moment that's put down to this program's own rounding.
const rounding = 1e-12

// Whether the moments are positive, and none is noticeably more than the other two together.
pub spec fn may_be_real(moments: Moments) -> Bool {
  moments.least > 0.0 and moments.greatest <= (moments.least + moments.middle) * 1.000000001 + 1e-50
}

// This takes in everything real, down to a rod that's 100,000 times as long as it's thick.
pub spec fn is_surely_real(moments: Moments) -> Bool {
  moments.least >= 1e-30
    and moments.least >= moments.greatest * 1e-10
    and moments.greatest <= moments.least + moments.middle
}

pub fn impossibility(mass: F64, moments: Moments) -> Impossibility? {
  require -1e40 <= moments.least <= moments.middle <= moments.greatest <= 1e40

  claim (result == :mass_not_positive) == not mass > 0.0
  claim if result is none { mass > 0.0 and may_be_real(moments) }
  claim if mass > 0.0 and is_surely_real(moments) { result is none }

  if not mass > 0.0 { return :mass_not_positive }
  slack = moments.greatest * rounding
  if moments.least <= 0.0 or moments.least <= slack { return :moment_not_positive }
  if moments.greatest - slack > moments.least + moments.middle { return :breaks_triangle }
  none
}

// Uses Jacobi's method. The closed formula loses half its digits when two moments are equal, as
// they are for a disk, which is also right at the edge of what's possible.
pub fn principal_moments(inertia: Matrix) -> Moments {
  var diagonal = [inertia.x.x, inertia.y.y, inertia.z.z]
  var products = [inertia.y.z, inertia.x.z, inertia.x.y]  // Each leaves out the axis at its index.
  for step in 0..24 {
    (axis, p, q) = (step % 3, (step + 1) % 3, (step + 2) % 3)
    if products[axis] == 0.0 { continue }

    // Turns about `axis` by the angle that makes the product of p and q zero.
    ratio = (diagonal[q] - diagonal[p]) / (2.0 * products[axis])
    tangent = 1.0.copysign(ratio) / (ratio.abs() + ratio.hypot(1.0))
    cosine = 1.0 / tangent.hypot(1.0)
    diagonal[p] -= tangent * products[axis]
    diagonal[q] += tangent * products[axis]
    products[axis] = 0.0
    (with_p, with_q) = (products[q], products[p])
    products[q] = cosine * (with_p - tangent * with_q)
    products[p] = cosine * (with_q + tangent * with_p)
  }

  sorted = diagonal.sorted_by(moment => moment)
  Moments { least: sorted[0], middle: sorted[1], greatest: sorted[2] }
}
