#!/bin/sh
# Releases a program that imports the package, from a cold start. Run it from the project's top.
#
# `must only panic explicitly` makes such a release prove the package's guards again, as part of
# that program. A proof that passes here can fail there, so this checks that none does. It
# also checks that the program can say `must terminate` and `claim never panics`, as README.md says.
set -eu

package=$PWD
work=$(mktemp -d)
trap 'rm -rf "$work"' EXIT

stet new "$work/app" tool empty > /dev/null
cd "$work/app"
rm -f src/main.tests
cat > src/main.stet <<'END'
must terminate

import lake/contours

fn traced(take depths: List<F32>, levels: [F32]) -> List<contours.Contour> {
  claim never panics

  contours.trace_levels(contours.Grid.new(3, 3, depths), levels)
}

fn hatched(take depths: List<F32>, markers: [F32]) -> List<contours.Patch> {
  claim never panics

  contours.unsurveyed_patches(contours.Grid.with_gaps(2, 2, depths, markers))
}

fn tidied(found: [contours.Contour], least_area: F64) -> List<contours.Contour> {
  claim never panics

  contours.without_specks(found, least_area)
}

fn main() {
  levels = Env.args().filter_map(arg => arg.to_f32())
  found = traced([0.0, 0.0, 0.0, 0.0, 4.0, 0.0, 0.0, 0.0, 0.0], levels)
  for contour in found {
    for outline in contour.outlines { Console.print("{contour.level}: {outline.points.size} {outline.is_unsure(0)}") }
  }

  Console.print("{hatched([0.0, 0.0, 0.0, 9.0], levels).size} patch")
  Console.print("{tidied(found, 1.0).sum(contour => contour.outlines.size)} left")
}
END

stet add "$package" lake/contours > added.txt 2>&1 || { cat added.txt; exit 1; }
if grep -E 'unproved guard|may not terminate' added.txt; then exit 1; fi

stet release --fresh
test "$(out/main 2 9)" = "$(printf '2: 5 false\n1 patch\n0 left')"
