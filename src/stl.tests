import ./surfaces { as_binary, as_text }

const sample: List<Vector> = surfaces.block(vec3(2.0, 4.0, 6.0))

test "text and binary files give back their points" (triangles: List<[i16; 9]>) {
  surface = triangles.flat_map(nine => nine.chunks(3)
    .map(at => { vec3(F64(at[0]), F64(at[1]), F64(at[2])) / 64.0 }))

  due: List<Vector>? = if surface.is_empty() { none } else { surface }
  expect points(as_text(surface)) == due
  expect points(as_binary(surface)) == due
}

// Returns how many triangles the sample's text has after an edit, or none if it's no longer sound.
fn triangles(before: Str, after: Str) -> Int? {
  (try points(as_text(sample).replace(before, after))).size / 3
}

test triangles {
  "\n", "\r\n\t "                        => 8
  "\n", "\r"                             => 8
  "\n", " "                              => 8
  " part", ""                            => 8
  "part", "a solid facet, pièce 2"       => 8
  "vertex", "VERTEX"                     => 8
  "vertex 1", "vertex +1.0E+00"          => 8
  "vertex 1", "vertex -1e30"             => 8
  "normal 0", "normal -nan"              => 8
  "endfacet", "endfacet endsolid\nsolid" => 8
  "vertex 1", "vertex 1.1e30"            => none
  "vertex 1", "vertex 1e999"             => none
  "vertex 1", "vertex nan"               => none
  "vertex 1", "vertex 1,5"               => none
  "vertex 1", "vertex"                   => none
  "vertex 1", "vertex 1 1"               => none
  "vertex 1 2 3\n", ""                   => none
  "endloop", "vertex 0 0 0\nendloop"     => none
  "normal 0", "normal x"                 => none
  "endfacet\n", ""                       => none
  "part\nfacet", "part fcet"             => none
  "endsolid part", "endsolid part\nmore" => none
}

expect points("\u{feff}\n {as_text(sample)}") == sample

test "a name can't hide a damaged facet, in a file that's all on one line" {
  expect points(as_text(sample).replace("\n", " ").replace("part facet", "part fcet")) is none
}

test "a file that's cut short anywhere isn't sound" {
  (text, binary) = (as_text(sample).trim_suffix(" part\n"), as_binary(sample))
  for size in 0..text.size { expect points(text[..size]) is none }
  for size in 0..binary.size { expect points(binary[..size]) is none }
}

test "a binary file's count of triangles has to be right" {
  var file = as_binary(sample)
  file[80..84].copy_from(u32(each(0, 7, 9, 0xffff_ffff)).le_bytes())
  expect points(file) is none
}

test "a binary file's points have to be in range, but its normals needn't" {
  for offset in 0..48 by 4 {
    var file = as_binary(sample)
    at = 84 + 50 * 7 + offset
    for bits in [0x7fc0_0000, 0xff80_0000, 0x7200_0000] {  // NaN, minus infinity and 2.5e30
      file[at..at + 4].copy_from(u32(bits).le_bytes())
      expect (points(file) is none) == (offset >= 12)
    }
  }
}

test "damage never crashes the reader, or loses a triangle unnoticed" (
  is_text: Bool,
  damage: List<(u16, u8)>,
) {
  var file = if is_text { as_text(sample).into_bytes() } else { as_binary(sample) }
  for (at, byte) in damage { file[Int(at) % file.size] = byte }
  if points(file) is some(found) {
    expect found.size == sample.size and found.all(at => at.max_abs_component() <= 1e30)
  }
}
