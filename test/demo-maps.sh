#!/bin/sh
# Tests that the demo saves the maps of the usual planet that it always has, byte for byte.
set -eu
. test/with-demo.sh

# A gzip file ends with the CRC-32 of its contents, and then their size.
crc_of() { gzip -c "$1" | tail -c 8 | od -An -tu4 -N4; }

./demo --seed 2
expect_maps 2880054
[ "$(crc_of relief.bmp)" -eq 1628236939 ]
[ "$(crc_of ages.bmp)" -eq 1317350436 ]
[ "$(crc_of plates.bmp)" -eq 3608110332 ]
