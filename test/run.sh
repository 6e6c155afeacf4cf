#!/bin/sh
# Runs the built program, $PROGRAM, on the examples, in an empty folder.
set -e
examples=$(dirname "$0")/../examples

expect_line() {
  grep -qE -- "$1" report || { echo "expected a line like '$1' in:"; cat report; exit 1; }
}

"$PROGRAM" "$examples/dragon.txt" "$examples/performer.txt" --text > report
expect_line '^arm +bone55\.\.bone58 +arm +LeftShoulder\.\.LeftHand +uncertain'
expect_line '^arm +bone79\.\.bone84 +- +- +undriven'

"$PROGRAM" "$examples/dragon.txt" "$examples/performer.txt" --text \
  --pairs "$examples/dragon-pairs.txt" > report
expect_line '^arm +bone79\.\.bone84 +arm +LeftShoulder\.\.LeftHand +your pairing'
expect_line '^arm +bone100\.\.bone105 +arm +RightShoulder\.\.RightHand +best guess'

# README.md's way to a map with nothing uncertain. Each stage has the pairings before a heading.
for stage in 1:52 2:24 3:10 4:0; do
  sed "/^# ${stage%:*}\./,\$d" "$examples/dragon-map-pairs.txt" > pairs
  "$PROGRAM" "$examples/dragon.txt" "$examples/performer.txt" --map --pairs pairs > report
  [ "$(grep -c ',uncertain$' report)" = "${stage#*:}" ] || { echo "at $stage:"; cat report; exit 1; }
done
expect_line '^bone4,-,spare$'
expect_line '^bone45,RightUpLeg,best guess$'

# README.md's performer with a prefix gets the same map from the same pairings.
mv report plain
sed -E '/^#/d; s/[A-Za-z][A-Za-z0-9]*/Ben:&/g' "$examples/performer.txt" > ben.txt
"$PROGRAM" "$examples/dragon.txt" ben.txt --map --pairs "$examples/dragon-map-pairs.txt" > report
expect_line '^bone11,Ben:Head,your pairing$'
sed 's/,Ben:/,/' report | cmp - plain

"$PROGRAM" "$examples/pirate.txt" --text > report
expect_line 'bone8 and bone12 look like a pair'

"$PROGRAM" "$examples/spider.txt" "$examples/performer.txt" --out spider.svg
grep -q '</svg>' spider.svg

# A link to an input is still that input.
cp "$examples/spider.txt" joints
ln -s joints soft
ln joints hard
for link in soft hard; do
  if "$PROGRAM" joints --out $link 2> report; then echo "--out $link was accepted"; exit 1; fi
  expect_line 'would overwrite joints'
done
cmp joints "$examples/spider.txt"
