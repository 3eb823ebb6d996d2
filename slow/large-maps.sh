#!/bin/sh
# Measures the demo's memory with large maps. It takes minutes and needs GNU time, so run it by hand,
# from the project's top.
set -eu
. test/with-demo.sh

# Runs the demo, and sets `peak` to the most bytes of memory that it held.
measure() {
  /usr/bin/time -f %M -o kilobytes ./demo "$@" > report
  peak=$((1024 * $(cat kilobytes)))
  echo "$*: $((peak / 1000000)) MB"
}

# At any size, the demo has room for the planet, one picture and its file, and little else.
measure --resolution 24 --rows 1
planet=$peak
for rows in 700 1300 2100; do
  measure --resolution 24 --rows $rows
  [ $((peak - planet)) -le $((5 * $(wc -c < relief.bmp) / 2)) ]
done

measure --seed 2 --rows 4000
expect_maps 128000054

diff - report <<'END'
27,649 of 92,162 cells are land
Highest: 9,076 m at 9.1, 85.1, in a range where plates 9 and 11 collided. The range is still rising, and this cell was pushed hardest 0 million years ago
Deepest: -9,418 m at 6.1, -6.6, in a trench where plates 5 and 8 collided
Longest river: 3,209 km from 12.2, -161.3 to 1.3, -146.8
Largest lake: 311 cells at a level of 1,060 m, up to 361 m deep, with its outlet at 25.9, 178.8
END

[ $peak -le 450000000 ]
