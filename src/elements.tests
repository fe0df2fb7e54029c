import server/scenarios { run_command, write_file }
import ./main { with_tool }

test "elements and attributes keep their own lines" {
  top = parse("""
    <?xml version="1.0"?>
    <!DOCTYPE robot>
    <robot name='R&amp;D &#65;&#x42;'>
      <!-- <link name="hidden"/> -->
      text <![CDATA[ <joint> ]]>
      <inertia ixx = "1"
               iyy="2"></inertia >
    </robot>
    <!-- the end -->
    """)
  expect top.tag == "robot" and top.line() == 3
  expect top.attribute("name")?.value == "R&D AB"
  expect top.children.map(child => child.line()) == [6]
  expect top.children[0].attributes.map(attribute => attribute.line) == [6, 7]
}

test "a byte-order mark and Windows line ends are accepted" {
  expect parse("\u{feff}<a>\r\n<b/>\r\n</a>\r\n").children[0].line() == 2
}

fn complaint(text: Str) -> Text {
  _ = parse(text) catch e { return "{e.line}: {e.message}" }
  "accepted"
}

test complaint {
  ""                     => "1: expected an XML tag, such as <robot>"
  "<a>\n<b>\n</a>"       => "3: expected </b>, to close the tag on line 2"
  "<a>\n<b/>"            => "1: <a> is never closed"
  "<a\n<b/>"             => "2: <a> on line 1 should end with > or />"
  "<a/>\n<b/>"           => "2: nothing may follow </a>"
  "<a>\n<!-- x\n</a>"    => "2: <!-- has no -->"
  "<a x=1/>"             => "1: expected x=\"...\""
  "<a x='1/>\n<b y='2'>" => "1: the value of x has no closing quote"
  "<a x='1' x='2'/>"     => "1: <a> on line 1 has x twice"
  "<a x='R&D'/>"         => "1: x has a stray &"
  "<a>< /a>"             => "1: expected a name"
}

expect complaint("<a>".repeat(1000)) == "1: the tags are nested too deeply"
expect unescape("&lt;&gt;&quot;&apos;") == "<>\"'"
expect unescape(each("&nope;", "&#xD800;", "&#99999999999;")) is none

// Returns a robot whose one joint names `child`, beside a part named `part` and a base named
// `base`.
fn named(base: [u8], part: [u8], child: [u8]) -> List<u8> {
  concat([
    "<robot><link name='",
    base,
    "'/><link name='",
    part,
    "'/>",
    "<joint name='j' type='fixed'><parent link='",
    base,
    "'/><child link='",
    child,
    "'/></joint></robot>",
  ])
}

test "names in Latin-1 that differ only in an accent are different names" with scenarios {
  (grave, acute) = (concat(["pi", [0xe8], "ce"]), concat(["pi", [0xe9], "ce"]))
  with_tool(() => {
    write_file("sound.urdf", named(grave, acute, acute))
    expect run_command("sound.urdf").exit_code == 0
    write_file("broken.urdf", named("base", grave, acute))
    expect run_command("broken.urdf").stdout.contains("names 'piéce', but there is no such part")
  })
}

// Bytes from 128 up have no meaning in XML's syntax, and may or may not add up to UTF-8.
test "names match just if their bytes do, whatever the encoding" (
  first: [u8; 2],
  second: [u8; 2],
  has_mark: Bool,
) with scenarios {
  [a, b] = [first, second].map(name => name.map(byte => byte | 0x80)) else panic("there are two")
  mark: Str = if has_mark { "\u{feff}" } else { "" }
  with_tool(() => {
    write_file("apart.urdf", concat([mark, named(a, b, b)]))
    expect run_command("apart.urdf").exit_code == if a != b { 0 } else { 1 }
    write_file("alike.urdf", concat([mark, named("base", a, b)]))
    expect run_command("alike.urdf").exit_code == if a == b { 0 } else { 1 }
  })
}
