#!/bin/sh
# Runs each example in README.md as a new user would, and checks that it prints what's shown there.
set -eu

package=$(pwd)
work=$(mktemp -d)
trap 'rm -rf "$work"' EXIT
cd "$work"
stet new globe tool empty
cd globe
stet add "$package" local/tectonics

# Prints what's in a fenced block, given its language and its place among those of that language.
block() {
  awk -v fence="\`\`\`$1" -v wanted="$2" '
    $0 == "```" { is_inside = 0 }
    is_inside
    $0 == fence && ++seen == wanted { is_inside = 1 }
  ' "$package/README.md"
}

examples=$(grep -c '^```stet$' "$package/README.md")
for number in $(seq "$examples"); do
  block stet "$number" > src/main.stet
  stet run > "$work/printed"
  block text "$number" | diff - "$work/printed"
done
