#!/bin/sh
# Runs the built program, $PROGRAM, on robots that are far larger than any real one.
set -eu

# Writes two arms with $1 parts each. The right one's boxes are $2 across, and its parts hang from
# names that start with $3.
two_arms() {
  awk -v count="$1" -v right_size="$2" -v right_parent="$3" '
    function arm(name, y, size, parent,   i) {
      for (i = 0; i < count; i++) {
        printf "<link name=\"%s%d\"><inertial><mass value=\"0.6\"/>", name, i
        printf "<inertia ixx=\"0.001\" iyy=\"0.001\" izz=\"0.001\" ixy=\"0\" ixz=\"0\" iyz=\"0\"/></inertial>"
        printf "<collision><geometry><box size=\"%s %s %s\"/></geometry></collision></link>\n", size, size, size
        printf "<joint name=\"to_%s%d\" type=\"revolute\"><child link=\"%s%d\"/>", name, i, name, i
        printf "<parent link=\"%s\"/><origin xyz=\"0 %s -0.1\"/>", i ? parent (i - 1) : "base", i ? 0 : y
        printf "<axis xyz=\"0 1 0\"/><limit lower=\"-1\" upper=\"1\" effort=\"5\"/></joint>\n"
      }
    }
    BEGIN {
      print "<robot name=\"big\"><link name=\"base\"/>"
      arm("left", 0.2, 0.1, "left")
      arm("right", -0.2, right_size, right_parent)
      print "</robot>"
    }'
}

# Any arguments after the summary are options.
expect_summary() {
  expected=$1
  shift
  summary=$("$PROGRAM" "$@" - | tail -n 1)
  [ "$summary" = "$expected" ] || { echo "expected '$expected', but got '$summary'"; exit 1; }
}

two_arms 25000 0.1 right | expect_summary 'big (50,001 parts, 50,000 joints): no faults found'
two_arms 500 100 right | expect_summary 'big (1,001 parts, 1,000 joints): 500 errors, 500 warnings'
two_arms 2000 0.1 rihgt | expect_summary 'big (4,001 parts, 4,000 joints): 1,999 errors, 0 warnings'

# As placeholders, the right arm's parts are no longer too light, but still don't mirror the left's.
right_arm() { seq -f '--placeholder=right%g' 0 $(($1 - 1)); }
two_arms 500 100 right |
  expect_summary 'big (1,001 parts, 1,000 joints): 500 errors, 0 warnings' $(right_arm 500)
two_arms 25000 0.1 right |
  expect_summary 'big (50,001 parts, 50,000 joints): no faults found' $(right_arm 25000)

# Writes twins that are both a cube, cut into $1 and $2 boxes each way. The right one lacks box $3.
cut_cubes() {
  awk -v left="$1" -v right="$2" -v missing="$3" '
    function cube(name, y, count, lacks,   i, side) {
      side = 0.6 / count
      printf "<link name=\"%s\">", name
      for (i = 0; i < count ^ 3; i++) if (i != lacks) {
        printf "<visual><origin xyz=\"%f %f %f\"/>", (i % count + 0.5) * side,
          (int(i / count) % count + 0.5) * side - 0.3, (int(i / count ^ 2) + 0.5) * side
        printf "<geometry><box size=\"%f %f %f\"/></geometry></visual>\n", side, side, side
      }
      printf "</link><joint name=\"to_%s\" type=\"fixed\"><parent link=\"base\"/>", name
      printf "<child link=\"%s\"/><origin xyz=\"0 %s 0\"/></joint>\n", name, y
    }
    BEGIN {
      print "<robot name=\"cubes\"><link name=\"base\"/>"
      cube("left", 0.3, left, -1)
      cube("right", -0.3, right, missing)
      print "</robot>"
    }'
}

cut_cubes 9 10 -1 | expect_summary 'cubes (3 parts, 2 joints): no faults found'
cut_cubes 1 15 2026 | expect_summary 'cubes (3 parts, 2 joints): 1 error, 0 warnings'
