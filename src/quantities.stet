// Writes numbers for people to read.
import printf
import ./geometry { Vector }

// Returns a number to four significant digits.
pub fn rounded(number: F64) -> Text { to_digits(number, 4) }

pub fn to_digits(number: F64, digits: Int) -> Text {
  nearest = printf.format_double(number, 'e', digits - 1).to_float() else number
  "{nearest}"
}

// Returns a position or a direction, to a tenth of a millimeter.
pub fn point(at: Vector) -> Text {
  "({at.x.round_to(4)}, {at.y.round_to(4)}, {at.z.round_to(4)})"
}

test rounded {
  0.1 + 0.2  => "0.3"
  -1234567.0 => "-1235000"
  2.5e-9     => "2.5e-9"
  -0.0       => "0"
}
