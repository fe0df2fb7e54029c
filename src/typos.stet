// Returns whether two names differ by at most one slip of the fingers, apart from their case: a
// character that was added, dropped or changed, or two that were swapped.
pub fn is_near_miss(a: [u8], b: [u8]) -> Bool {
  if (a.size - b.size).abs() > 1 { return false }
  shared = min(a.size, b.size)
  var at = 0
  while at < shared and a[at].lower_ascii() == b[at].lower_ascii() { at += 1 }
  if at == shared { return true }

  (rest_a, rest_b) = (a[at..], b[at..])
  if a.size > b.size { return rest_a[1..].equals_no_case_ascii(rest_b) }
  if a.size < b.size { return rest_a.equals_no_case_ascii(rest_b[1..]) }
  rest_a[1..].equals_no_case_ascii(rest_b[1..])
    or rest_a[..2].reversed().equals_no_case_ascii(rest_b[..2])
      and rest_a[2..].equals_no_case_ascii(rest_b[2..])
}

test is_near_miss {
  "Left_Leg", "left_leg" => true
  "orgin", "origin"      => true
  "shins", "shin"        => true
  "left-leg", "left_leg" => true
  "thihg", "thigh"       => true
  "shin", "chip"         => false
  "arm", "army2"         => false
}
