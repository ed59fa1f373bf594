#!/bin/sh
# Builds a wrapper that hands the package's own types to Swift, Kotlin, Python and Rust.
#
# It has to be a project of its own, since nothing is private to a file that's inside this one.
set -eu

package=$PWD
work=$(mktemp -d)
trap 'rm -rf "$work"' EXIT

cd "$work"
stet new phone package empty > /dev/null
cd phone
stet add "$package" lake/contours
cat > phone.stet <<'END'
import lake/contours { Contour, Grid, GridError, InvalidLeastArea, LevelNotFinite, Patch }

export fn traced(columns: Int, rows: Int, depths: [F32], levels: [F32]) -> List<Contour>
  fails GridError | LevelNotFinite {
  contours.trace_levels(Grid.with_gaps(columns, rows, depths, []), levels)
}

export fn tidied(columns: Int, rows: Int, depths: [F32], levels: [F32], least_area: F64) -> List<Contour>
  fails GridError | LevelNotFinite | InvalidLeastArea {
  contours.without_specks(traced(columns, rows, depths, levels), least_area)
}

export fn patches(columns: Int, rows: Int, depths: [F32]) -> List<Patch> fails GridError {
  contours.unsurveyed_patches(Grid.with_gaps(columns, rows, depths, []))
}
END

# Each type that the package names has to cross both ways, apart from Grid, which stays in Stet.
for type in $(sed -nE 's/^pub (type|data) ([A-Za-z]+).*/\2/p' "$package/contours.stet"); do
  if [ "$type" = Grid ]; then continue; fi
  name=$(echo "$type" | tr A-Z a-z)
  echo "export fn same_$name(take value: contours.$type) -> contours.$type { value }" >> phone.stet
done

for language in swift kotlin python rust; do
  stet build phone.stet --lib $language -o "dist/$language"
done
