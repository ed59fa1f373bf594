#!/bin/sh
# Releases a program that imports the package, from a cold start. Run it from the project's top.
#
# `must only panic explicitly` makes such a release prove the package's guards again, as part of
# that program. A proof that passes here can fail there, so this checks that none does.
set -eu

package=$PWD
work=$(mktemp -d)
trap 'rm -rf "$work"' EXIT

stet new "$work/app" tool empty > /dev/null
cd "$work/app"
rm -f src/main.tests
cat > src/main.stet <<'END'
must terminate

import lake/contours

fn main() {
  grid = contours.Grid.new(3, 3, [0.0, 0.0, 0.0, 0.0, 4.0, 0.0, 0.0, 0.0, 0.0])
  levels = Env.args().filter_map(arg => arg.to_f32())
  for contour in contours.trace_levels(grid, levels) {
    for outline in contour.outlines { Console.print("{contour.level}: {outline.points.size}") }
  }
}
END

stet add "$package" lake/contours > added.txt 2>&1 || { cat added.txt; exit 1; }
if grep -E 'unproved guard|may not terminate' added.txt; then exit 1; fi

stet release --fresh
test "$(out/main 2 9)" = "2: 5"
