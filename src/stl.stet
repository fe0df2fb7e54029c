// Reads an STL file, which lists the triangles of a surface in text or in binary.
import vectors { vec3 }
import ./geometry { Vector }

const largest_coordinate = 1e30

// Returns the three corners of each triangle, or none if the file isn't sound.
pub fn points(file: [u8]) -> List<Vector>? {
  found = try (binary_points(file) else text_points(file))
  if found.is_empty() or not found.all(is_in_range) { none } else { found }
}

// A NaN is in no range.
fn is_in_range(point: Vector) -> Bool {
  [point.x, point.y, point.z].all(coordinate => coordinate.abs() <= largest_coordinate)
}

// The header may say anything, even "solid", so it's the size that shows a file to be binary. The
// header ends with the count of triangles. Each has a normal, three corners and two spare bytes.
const header_bytes = 84
const triangle_bytes = 50
const vector_bytes = 12

fn binary_points(file: [u8]) -> List<Vector>? {
  count = Int(try file.le32(header_bytes - 4))
  if file.size != header_bytes + count * triangle_bytes { return none }
  List.filled_by(count * 3, corner => {
    at = header_bytes + corner / 3 * triangle_bytes + (corner % 3 + 1) * vector_bytes
    vec3(float_at(file, at), float_at(file, at + 4), float_at(file, at + 8))
  })
}

fn float_at(file: [u8], at: Int) -> F64 {
  F64(F32.from_bits(file.le32(at) else panic("the file's size was checked")))
}

// A file may have several solids, one after another.
fn text_points(file: [u8]) -> List<Vector>? {
  var words = Words { rest: file.strip_prefix("\u{feff}") else file }, found = List<Vector>()
  while not words.is_at_end() {
    if not words.eat("solid") or not words.skip_name() { return none }
    while words.eat("facet") { found.extend(try words.facet()) }
    if not words.eat("endsolid") or not words.skip_name() { return none }
  }

  found
}

const spaces = ascii_set(" \t\r\n")
const blanks = ascii_set(" \t")

type Words { rest: [u8] }

fn Words.is_at_end(self) -> Bool { @rest.skip(0, spaces) == @rest.size }

// Returns nothing at the end of the file.
fn Words.next(edit self) -> [u8] {
  from_word = @rest[@rest.skip(0, spaces)..]
  end = from_word.find_in(spaces) else from_word.size
  @rest = from_word[end..]
  from_word[..end]
}

// Takes the next word, if it's this one.
fn Words.eat(edit self, keyword: Str) -> Bool {
  before = @rest
  if @next().equals_no_case_ascii(keyword) { return true }
  @rest = before
  false
}

// A name runs to the end of its line, or to a facet on that line. Returns false if it would hide a
// damaged one.
fn Words.skip_name(edit self) -> Bool {
  while @rest.get(@rest.skip(0, blanks)) is some(byte) and not spaces.has(byte) {
    var ahead = copy self
    if ahead.eat("facet") and ahead.eat("normal") { break }
    if @next().equals_no_case_ascii("endfacet") { return false }
  }

  true
}

// Reads what follows the word "facet".
fn Words.facet(edit self) -> [Vector; 3]? {
  if not @eat("normal") { return none }
  for _ in 0..3 {
    if not is_normal_part(@next()) { return none }
  }

  if not @eat("outer") or not @eat("loop") { return none }
  corners = [try @vertex(), try @vertex(), try @vertex()]
  if @eat("endloop") and @eat("endfacet") { corners } else { none }
}

// Normals aren't used, and exporters write "nan" for that of a triangle with no area.
fn is_normal_part(word: [u8]) -> Bool {
  word.to_float() is not none or word.utf8()?.to_inf_or_nan() is not none
}

fn Words.vertex(edit self) -> Vector? {
  if not @eat("vertex") { return none }
  vec3(try @next().to_float(), try @next().to_float(), try @next().to_float())
}
