#!/bin/sh
# Tests that the demo refuses a bad option at once, though its planet would take minutes, and saves
# no map.
set -eu
. test/with-demo.sh

expect_refusal() {
  status=0
  timeout 1 ./demo --resolution 1024 "$1" 2> refusal || status=$?
  [ $status -eq "$2" ]
  grep -q "$3" refusal
  [ ! -e relief.bmp ]
}

expect_refusal --river-area=-1 1 'least area has to be finite and at least 0, not -1'
expect_refusal --plates=0 1 'plate count has to be'
expect_refusal --land=2 1 'share of land has to be'
expect_refusal --steps=-1 2 'steps must be at least 0'
expect_refusal --rows=0 2 'rows must be 1 to'
