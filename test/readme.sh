#!/bin/sh
# Runs README.md's first example in a project of its own, and compares what it prints with the page.
set -eu

package=$PWD
work=$(mktemp -d)
trap 'rm -rf "$work"' EXIT

# Prints the first block that's fenced as this language.
first_block() {
  awk -v fence='```'"$1" 'inside && $0 == "```" { exit } inside; $0 == fence { inside = 1 }' \
    "$package/README.md"
}

stet new "$work/app" tool empty > /dev/null
cd "$work/app"
rm -f src/main.tests
stet add "$package" lake/contours
first_block stet > src/main.stet
first_block text > "$work/shown.txt"

stet run src/main.stet > "$work/printed.txt"
diff "$work/shown.txt" "$work/printed.txt"
