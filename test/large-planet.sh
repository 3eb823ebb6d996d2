#!/bin/sh
# Makes a large planet. There's too little continent for this much land, so the sea falls below the
# shelves.
set -eu
. test/with-demo.sh

./demo --seed 2 --resolution 256 --plates 12 --land 0.8 --rows 100 > report
cat report

grep -qx '524,290 of 655,362 cells are land' report
grep -q '^Highest: .* in a range where plates .* rising, .* [0-9][0-9]* million years ago$' report
grep -q '^Deepest: .* in a trench where plates' report
grep -q '^Longest river: ' report
grep -q '^Largest lake: ' report
expect_maps $((54 + 4 * 200 * 100))
