#!/bin/sh
# Tests what the demo prints.
set -eu
. test/with-demo.sh

# At the usual size, this seed's highest range is still rising.
./demo --seed 2 --rows 10 > report
cat report
grep -q '^Highest: 9,076 m at 9.1, 85.1, .* plates 9 and 11 collided. The range is still rising, ' report
grep -qx 'Longest river: 3,209 km from .* to .*' report
grep -qx 'Largest lake: 311 cells at a level of 1,060 m, up to 361 m deep, with its outlet at 25.9, 178.8' report

# No catchment is this large.
./demo --seed 2 --rows 10 --river-area 5000000 > report
[ "$(grep -c '^Longest river' report)" -eq 0 ]

# An area of 0 is fine.
./demo --seed 2 --resolution 8 --rows 10 --river-area 0 > report
grep -q '^Longest river: ' report

# The coarsest planet has a river, but no lake.
./demo --seed 2 --resolution 1 --rows 10 > report
grep -qx '4 of 12 cells are land' report
grep -qx 'Longest river: 2,670 km from -26.6, -108.0 to -6.5, -94.1' report
[ "$(grep -c lake report)" -eq 0 ]

# With one plate, there's no collision to name.
./demo --seed 2 --resolution 24 --plates 1 --rows 10 > report
[ "$(sed -n 2p report)" = 'Highest: 1,500 m at 28.8, -135.4' ]
[ "$(sed -n 3p report)" = 'Deepest: -5,291 m at -35.3, 32.9' ]

# With no land, there's no river or lake to print, and the maps are still saved.
rm ./*.bmp
./demo --seed 2 --resolution 24 --land 0 --rows 10 > report
[ "$(grep -c -e river -e lake report)" -eq 0 ]
expect_maps $((54 + 4 * 20 * 10))
