#!/bin/sh
# Runs a plan of 20,000 cells through the built program, $PROGRAM, as it is, with a size and with
# given heights, and then contradicts it.
set -eu

# A wedge of 50 by 50 rhombuses. Point P3_4 is three edges east and four northeast of the center.
awk -v size=50 '
  function name(i, j) { return i + j == 0 ? "O" : "P" i "_" j }
  BEGIN {
    print "symmetry 8"
    for (i = 0; i <= size; i++) for (j = 0; j <= size; j++) {
      if (j > 0) print "point", name(i, j), "=", name(i, j - 1), "NE"
      else if (i > 0) print "point", name(i, j), "=", name(i - 1, j), "E"
      if (i > 0 && j > 0)
        print "rhombus", name(i - 1, j - 1), name(i, j - 1), name(i, j), name(i - 1, j)
    }
    for (i = size; i > 0; i--) print "rise", name(i, 0), name(i - 1, 0)
  }' > large

"$PROGRAM" large drawings > out
grep -q '^20,000 cells' out
test "$(tail -n 1 drawings/plan.svg)" = '</svg>'
test "$(tail -n 1 drawings/view.svg)" = '</svg>'

{ cat large; echo 'size span 10000 tier 40'; } > sized
"$PROGRAM" sized drawings > out
grep -q '^Plates, in mm: edge 58.5, tier 40.0, board 10006.6 by 10006.6$' out
plates=$(sed '1,/^plate  *level/d' out | awk '{ print $1 }')
test -n "$plates"
for plate in $plates; do test "$(tail -n 1 "drawings/plate$plate.svg")" = '</svg>'; done

# Raise one point as far as it goes, and then give every point the height that it got.
{ cat large; echo 'height P25_25 50'; } > raised
"$PROGRAM" raised drawings > out
grep -q '^P25_25  *50  fixed$' out
sed '1,/^Heights/d' out | awk '{ print "height", $1, $2 }' > given
cat large given > pinned
"$PROGRAM" pinned drawings > out
awk '$3 == "fixed" { print "height", $1, $2 }' out | cmp - given

echo 'height P5_5 49' >> raised
code=0
"$PROGRAM" raised refused 2> err || code=$?
test "$code" = 1
grep -q 'P25_25 has height 50' err
grep -q 'P5_5 has height 49' err

# The two borders of the wedge are copies of each other, and the other one rises.
echo 'level P0_30 P0_31' >> large
code=0
"$PROGRAM" large refused 2> err || code=$?
test "$code" = 1
grep -q 'P31_0 rises to P30_0' err
grep -q 'P0_30 is level with P0_31' err
test ! -e refused
