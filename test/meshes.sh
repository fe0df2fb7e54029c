#!/bin/sh
# Runs the built program, $PROGRAM, on real folders and on the largest meshes that it has to be quick
# with. It runs in an empty folder.
set -eu

# Checks the last line of the report on bot.urdf, which has to come within 10 seconds.
expect_summary() {
  summary=$(timeout 10 "$PROGRAM" --meshes "$1" bot.urdf | tail -n 1)
  [ "$summary" = "$2" ] || { echo "expected '$2', but got '$summary'"; exit 1; }
}

# Writes a ball of 50,000 triangles that's 100 across. Every point is a corner of its hull.
ball() {
  awk 'function vertex(i, j,   up, around) {
      up = 3.141592653589793 * j / 100; around = 6.283185307179586 * i / 250
      printf "vertex %e %e %e\n", 50 * sin(up) * cos(around), 50 * sin(up) * sin(around), 50 * cos(up)
    }
    function facet(a, b, c, d, e, f) {
      print "facet normal 0 0 0\nouter loop"; vertex(a, b); vertex(c, d); vertex(e, f)
      print "endloop\nendfacet"
    }
    BEGIN {
      print "solid ball"
      for (i = 0; i < 250; i++) for (j = 0; j < 100; j++) {
        facet(i, j, i, j + 1, i + 1, j); facet(i + 1, j, i, j + 1, i + 1, j + 1)
      }
      print "endsolid ball"
    }'
}

# Writes two legs of 15 balls each, which are scaled by $1 on the left and $2 on the right.
two_legs() {
  matter='<inertial><mass value="0.6"/><inertia ixx="6e-4" iyy="6e-4" izz="6e-4" ixy="0" ixz="0" iyz="0"/></inertial>'
  echo "<robot name=\"big\"><link name=\"base\">$matter</link>"
  for side in left right; do
    if [ $side = left ]; then scale=$1 y=0.2; else scale=$2 y=-0.2; fi
    parent=base
    for at in $(seq 15); do
      ln -f ball.stl "bot/$side$at.stl"
      shape="<geometry><mesh filename=\"$side$at.stl\" scale=\"$scale $scale $scale\"/></geometry>"
      echo "<link name=\"$side$at\">$matter<visual>$shape</visual><collision>$shape</collision></link>"
      echo "<joint name=\"to_$side$at\" type=\"fixed\"><parent link=\"$parent\"/>"
      echo "<child link=\"$side$at\"/><origin xyz=\"0 $y -0.1\"/></joint>"
      parent=$side$at y=0
    done
  done
  echo '</robot>'
}

mkdir bot
ball > ball.stl
two_legs 0.001 0.001 > bot.urdf
expect_summary bot 'big (31 parts, 30 joints): no faults found'
two_legs 1 1 > bot.urdf
expect_summary bot 'big (31 parts, 30 joints): 0 errors, 30 warnings'
two_legs 0.001 1 > bot.urdf
expect_summary bot 'big (31 parts, 30 joints): 15 errors, 15 warnings'

one_mesh() {
  echo "<robot><link name='a'><visual><geometry><mesh filename='$1' scale='1e-3 1e-3 1e-3'/></geometry></visual></link></robot>"
}

# The folder itself may be named in any way, and a link may lead around within it.
ln -s bot alias
ln -s left1.stl bot/inside.stl
one_mesh inside.stl > bot.urdf
for folder in bot bot/ ./bot/../bot "$PWD/bot" alias; do
  expect_summary "$folder" 'robot (1 part, 0 joints): no faults found'
done

# Reading the pipe would never end. The links lead out of the folder, or nowhere.
mkfifo bot/pipe.stl
ln -s ../ball.stl bot/relative.stl
ln -s "$PWD/ball.stl" bot/absolute.stl
ln -s .. bot/up
ln -s loop.stl bot/loop.stl
for name in pipe.stl relative.stl absolute.stl up/ball.stl loop.stl ../ball.stl "$PWD/ball.stl"; do
  one_mesh "$name" > bot.urdf
  expect_summary bot 'robot (1 part, 0 joints): 1 error, 0 warnings'
done
