# Scripts source this from the project's top. It builds the demo, which only sees what a user of the
# package does, and moves to a folder that has nothing else and is removed afterward.

work=$(mktemp -d)
trap 'rm -rf "$work"' EXIT
stet build demo/main.stet -o "$work/demo"
cd "$work"

# Checks that the demo has saved all three maps, with this many bytes in each.
expect_maps() {
  for map in relief ages plates; do
    [ "$(wc -c < $map.bmp)" -eq "$1" ]
  done
}
