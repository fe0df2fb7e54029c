// Reads XML into a tree of elements that remember their lines. A model keeps all of its data in
// attributes, so the text between tags is dropped.
import scan

// The value is written from `offset` to `end` in the file. `offset` identifies the attribute. If it
// `is_left_out` of the file, that's where it would go.
pub data Attribute {
  name: Text,
  value: Text,
  line: Int,
  offset: Int,
  end: Int,
  is_left_out: Bool = false,
}

// Where an opening tag is written, from its < to just past its >.
pub data Span { line: Int, start: Int, end: Int }

pub data Element { tag: Text, opening: Span, attributes: List<Attribute>, children: List<Element> }

pub data SyntaxError { line: Int, message: Text }

pub fn Element.line(self) -> Int { @opening.line }

pub fn Element.attribute(self, name: Str) -> read Attribute? {
  @attributes.first_where(attribute => attribute.name == name)
}

// Returns an attribute that isn't in the file, as if it were just past this one's closing quote.
pub fn Attribute.followed_by(self, name: Str) -> Attribute {
  Attribute { name, value: "", line: @line, offset: @end + 1, end: @end + 1, is_left_out: true }
}

// Returns a copy in which the tags that start at these offsets have these attributes, in place of
// any of the same name.
pub fn Element.with_attributes(self, changes: Map<Int, List<Attribute>>) -> Element {
  var attributes = copy @attributes
  for change in changes.get(@opening.start) else [] {
    if attributes.find_where(each => each.name == change.name) is some(at) {
      attributes[at] = change
    } else {
      attributes.push(change)
    }
  }

  Element {
    tag: @tag,
    opening: @opening,
    attributes,
    children: @children.map(child => child.with_attributes(changes)),
  }
}

// Older editors don't save UTF-8. Latin-1 has a character for each byte, so whatever such a file's
// real encoding is, its names stay distinct.
pub fn decoded(file: [u8]) -> Text {
  if file.utf8() is some(text) { return text }
  Text.from_latin1(file.strip_prefix("\u{feff}") else file)
}

const name_ends = ascii_set(" \t\r\n<>/=\"'&!?")
const spaces = ascii_set(" \t\r\n")

type Parser { input: scan.Scanner, lines: scan.LineIndex }

// Returns the document's top element.
pub fn parse(text: Str) -> Element {
  var parser = Parser { input: scan.new(text), lines: scan.LineIndex.new(text) }
  _ = parser.input.eat("\u{feff}")
  parser.skip_prolog()
  if not parser.input.eat("<") { fail parser.error("expected an XML tag, such as <robot>") }
  top = parser.element() catch TooDeep(_) { fail parser.error("the tags are nested too deeply") }
  parser.skip_prolog()
  if not parser.input.is_at_end() { fail parser.error("nothing may follow </{top.tag}>") }
  top
}

fn Parser.line(self) -> Int { @lines.line_at(@input.offset()) }

fn Parser.error(self, message: Str) -> SyntaxError { SyntaxError { line: @line(), message } }

// Skips a section such as a comment, and returns whether there was one.
fn Parser.skip_section(edit self, open: Str, close: Str) -> Bool {
  if not @input.eat(open) { return false }
  line = @line()
  _ = @input.eat_until_text(close)
  if not @input.eat(close) { fail SyntaxError { line, message: "{open} has no {close}" } }
  true
}

fn Parser.skip_remark(edit self) -> Bool {
  @skip_section("<!--", "-->") or @skip_section("<?", "?>")
}

// Skips what may stand outside the top element.
fn Parser.skip_prolog(edit self) {
  @input.skip_while(spaces)
  while @skip_remark() or @skip_section("<!DOCTYPE", ">") { @input.skip_while(spaces) }
}

fn Parser.name(edit self) -> Text {
  name = @input.eat_until_one_of(name_ends)
  if name.is_empty() { fail @error("expected a name") }
  name
}

// Reads an element whose opening `<` has been consumed.
fn Parser.element(edit self) -> Element {
  max_depth 200

  (line, start) = (@line(), @input.offset() - 1)
  tag = @name()
  attributes = @attributes(tag, line)
  is_empty = @input.eat("/>")
  if not is_empty and not @input.eat(">") {
    fail @error("<{tag}> on line {line} should end with > or />")
  }

  opening = Span { line, start, end: @input.offset() }
  var children = List<Element>()
  if is_empty { return Element { tag, opening, attributes, children } }
  loop {
    _ = @input.eat_until('<')
    if @skip_remark() or @skip_section("<![CDATA[", "]]>") { continue }
    if @input.eat("</") { break }
    if not @input.eat("<") {
      fail SyntaxError { line, message: "<{tag}> is never closed" }
    }

    children.push(@element())
  }

  if @name() != tag or not @input.eat_token(">") {
    fail @error("expected </{tag}>, to close the tag on line {line}")
  }

  Element { tag, opening, attributes, children }
}

fn Parser.attributes(edit self, tag: Str, tag_line: Int) -> List<Attribute> {
  var attributes = List<Attribute>(), names = Set<Text>()
  while @input.skip_to_token() is some(next) and not name_ends.has(next) {
    line = @line()
    name = @name()
    if names.has(name) { fail @error("<{tag}> on line {tag_line} has {name} twice") }
    names.add(name)

    has_equals = @input.eat_token("=")
    quote: Str = if @input.skip_to_token() == '\'' { "'" } else { "\"" }
    if not has_equals or not @input.eat(quote) {
      fail SyntaxError { line, message: "expected {name}=\"...\"" }
    }

    offset = @input.offset()
    written = @input.eat_until_text(quote)
    if written.has('<') or not @input.eat(quote) {
      fail SyntaxError { line, message: "the value of {name} has no closing quote" }
    }

    value = unescape(written) else fail SyntaxError { line, message: "{name} has a stray &" }
    attributes.push(Attribute { name, value, line, offset, end: offset + written.size })
  }

  attributes
}

// Replaces references such as `&amp;` and `&#65;`. Returns none if one of them is invalid.
fn unescape(written: Str) -> Text? {
  pieces = written.split('&').list()
  var text: Text = pieces[0]
  for piece in pieces[1..] {
    (reference, rest) = piece.cut(';')
    text.push_char(try referenced_char(reference))
    text.add(try rest)
  }

  text
}

fn referenced_char(reference: Str) -> Char? {
  match reference {
    "amp" => '&'
    "lt" => '<'
    "gt" => '>'
    "quot" => '"'
    "apos" => '\''
    else => {
      digits = try reference.strip_prefix("#")
      code = if digits.strip_prefix("x") is some(hex) {
        hex.parse_digits(16)
      } else {
        digits.parse_digits(10)
      }

      Char.of(try u32.of(try code))
    }
  }
}
