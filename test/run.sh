#!/bin/sh
# Tests the output and exit codes of the built program, $PROGRAM. It runs in an empty folder.
set -eu

# Runs a command, saves what it prints in the files out and err, and checks its exit code.
expect_exit() {
  expected_code=$1
  shift
  code=0
  "$@" > out 2> err || code=$?
  if [ "$code" != "$expected_code" ]; then
    echo "$*: expected exit code $expected_code, but got $code: $(cat err)"
    exit 1
  fi
}

expect_text() {
  grep -qF -- "$2" "$1" || { echo "expected '$2' in $1, but got: $(cat "$1")"; exit 1; }
}

cat > star <<'END'
symmetry 8
point A = O E
point B = O NE
point C = A NE
rhombus O A C B
END
expect_exit 0 "$PROGRAM" star drawings
expect_text out '8 cells in 1 tier'
expect_text drawings/plan.svg '</svg>'
expect_text drawings/view.svg '</svg>'

# An old plate that's a link is removed, and what it leads to isn't.
{ cat star; echo 'size edge 30 tier 40'; } > sized
ln -s ../sized drawings/plate8.svg
ln -s plate9.svg drawings/plate9.svg
expect_exit 0 "$PROGRAM" sized drawings
test "$(cd drawings && echo *)" = 'plan.svg plate0.svg plate1.svg templates.svg view.svg'
expect_text sized 'size edge 30'

# So is one that's made again, unless it leads out of the folder. Then nothing is touched.
echo mine | tee notes > drawings/notes
ln -sf notes drawings/plate0.svg
expect_exit 0 "$PROGRAM" sized drawings
expect_text drawings/plate0.svg '</svg>'
expect_text drawings/notes mine
ln -sf ../notes drawings/plate0.svg
echo old > drawings/plan.svg
expect_exit 2 "$PROGRAM" sized drawings
expect_text notes mine
test "$(cat drawings/plan.svg)" = old
rm drawings/plate0.svg

# The wedge is known for an old plate by any other name, too.
cp sized drawings/plate7.svg
ln -s drawings/plate7.svg shortcut
expect_exit 1 "$PROGRAM" shortcut drawings
cmp sized drawings/plate7.svg
mv drawings/plate7.svg drawings/wedge
ln -s wedge drawings/plate7.svg
expect_exit 1 "$PROGRAM" drawings/plate7.svg drawings
cmp sized drawings/plate7.svg

printf 'rise A O\nlevel B O\n' >> star
expect_exit 1 "$PROGRAM" star drawings
expect_text err 'line 6: A rises to O'

expect_exit 2 "$PROGRAM" missing drawings
expect_text err 'no such file or folder'

expect_exit 0 "$PROGRAM" --help
expect_text out usage
