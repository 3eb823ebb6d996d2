#!/bin/sh
# Makes a large planet with the built demo, which only sees what a user of the package does. There's
# too little continent for this much land, so the sea falls below the shelves.
set -eu

work=$(mktemp -d)
trap 'rm -rf "$work"' EXIT
stet build demo/main.stet -o "$work/demo"
cd "$work"
./demo --seed 2 --resolution 256 --plates 12 --land 0.8 --rows 100 > report
cat report

grep -qx '524,290 of 655,362 cells are land' report
grep -q '^Highest: .* in a range where plates .* rising, .* [0-9][0-9]* million years ago$' report
grep -q '^Deepest: .* in a trench where plates' report
grep -q '^Longest river: ' report
grep -q '^Largest lake: ' report
for map in relief ages plates; do
  [ "$(wc -c < $map.bmp)" -eq $((54 + 4 * 200 * 100)) ]
done

# At the usual size, this seed's highest range is still rising.
./demo --seed 2 --rows 10 > report
cat report
grep -q '^Highest: 9,076 m at 9.1, 85.1, .* plates 9 and 11 collided. The range is still rising, ' report
grep -qx 'Longest river: 3,209 km from .* to .*' report
grep -qx 'Largest lake: 311 cells at a level of 1,060 m, up to 361 m deep, with its outlet at 25.9, 178.8' report

# No catchment is this large.
./demo --seed 2 --rows 10 --river-area 5000000 > report
[ "$(grep -c '^Longest river' report)" -eq 0 ]

# An area of 0 is fine.
./demo --seed 2 --resolution 8 --rows 10 --river-area 0 > report
grep -q '^Longest river: ' report

# A bad option is refused at once, though this planet would take minutes, and no map is saved.
expect_refusal() {
  status=0
  timeout 1 ./demo --resolution 1024 "$1" 2> refusal || status=$?
  [ $status -eq "$2" ]
  grep -q "$3" refusal
  [ ! -e relief.bmp ]
}

rm ./*.bmp
expect_refusal --river-area=-1 1 'least area has to be finite and at least 0, not -1'
expect_refusal --plates=0 1 'plate count has to be'
expect_refusal --land=2 1 'share of land has to be'
expect_refusal --steps=-1 2 'steps must be at least 0'
expect_refusal --rows=0 2 'rows must be 1 to'

# With no land, there's no river or lake to print, and the maps are still saved.
./demo --seed 2 --resolution 24 --land 0 --rows 10 > report
[ "$(grep -c -e river -e lake report)" -eq 0 ]
for map in relief ages plates; do
  [ "$(wc -c < $map.bmp)" -eq $((54 + 4 * 20 * 10)) ]
done
