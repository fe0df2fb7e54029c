// Tests whether one part, taken alone, is physically plausible.
import ./findings { Finding }
import ./inertia { Moments }
import ./model { Inertial, Part }
import ./quantities { rounded }

pub fn faults(part: Part) -> List<Finding> {
  inertial = part.matter() else return []
  if impossible_inertial(part.name, inertial) is some(found) { [found] } else { [] }
}

fn impossible_inertial(name: Str, inertial: Inertial) -> Finding? {
  moments = inertia.principal_moments(inertial.inertia)
  match try inertia.impossibility(inertial.mass, moments) {
    :mass_not_positive => Finding {
      check: :impossible_mass,
      line: inertial.mass_line,
      message: "'{name}' has a mass of {rounded(inertial.mass)} kg, but a real part's is above zero",
      hint: "if it's only a frame of reference, leave out its <inertial>",
    }
    :moment_not_positive => Finding {
      check: :impossible_inertia,
      line: inertial.inertia_line,
      message: "'{name}' has principal moments of {listed(moments)}, but a real part resists turning about every axis",
      hint: "ixx, iyy and izz have to be above zero, and ixy, ixz and iyz small beside them",
    }
    :breaks_triangle => Finding {
      check: :impossible_inertia,
      line: inertial.inertia_line,
      message: "'{name}' has principal moments of {listed(moments)}, but none can be more than the other two together",
      hint: if moments.greatest < (moments.least + moments.middle) * 1.02 {
        "they only just miss, so they may have been rounded to too few digits"
      } else {
        "look for a slipped decimal point in one of them"
      },
    }
  }
}

fn listed(moments: Moments) -> Text {
  "{rounded(moments.least)}, {rounded(moments.middle)} and {rounded(moments.greatest)} kg·m²"
}
