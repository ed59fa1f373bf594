# Reviews

## 2027-01-06, at 9de5bfe
I found one small bug, on a contrived grid, and none in tracing or in the patches. Below, rows run
from the top and are separated by slashes, and a NaN is a gap.

### What I tried
All of it was through built programs that import the package.
- 3,000 random grids with 239,000 outlines, against a separate version in Python that has exact
  areas. They had ties, saddles, nested rings, sizes at a tile's edge, gaps and markers, both zeros
  and the extremes of an F32. Least areas included an outline's own area, and the F64 on each side
  of it. The outlines, unsure lines and patches all agreed, and specks went as NOTES.md says.
- Ten million soundings in 19 loads, such as heavy noise, a chessboard, nested rings, lattices of
  gaps, strips one to three soundings wide, and 2,000 levels. Tracing and patches each took under
  0.7 s. `without_specks` took 3 ms on the noisy lake, and 2.3 s at worst, for the chessboard's five
  million outlines.
- README.md's three examples in a release with `must terminate`, refused sizes and least areas,
  empty grids with a side of 2^56, and whether the demo's SVG parses.

### Bugs
1. **Minor: once specks are left out, a sure line can depend on what the gaps held.** Trace this at
   level 2, and use a least area of 100. Z is -3.4e38, as a depth and not as a marker.

       0   0   0   0   0   0   0
       0   NaN NaN NaN NaN NaN 0
       0   NaN Z   Z   Z   NaN 0
       0   NaN Z   4   Z   NaN 0
       0   NaN Z   Z   Z   NaN 0
       0   NaN NaN NaN NaN NaN 0
       0   0   0   0   0   0   0

   - The right answer: rules 9 and 11 in NOTES.md say that a sure line which is left is drawn
     whatever the gaps held. So the outline round the 4 should get the same treatment when each NaN
     is a 4. The ticket would have it left out both times.
   - What it did: with the gaps, it left that outline, which has five points at (3, 3) and no unsure
     line. With 4s in their place, it left nothing.
   - It's a dot that marks no hazard. I only saw it with the kind of speck in question 3.

### For the owner to decide
README.md or NOTES.md names each of these, so I don't count them as bugs.
1. **Should `without_specks` refuse or allow for points that an app has moved?** Trace
   4 4 4 / 4 0 4 / 4 4 4 at level 3, and turn each y into 2 - y, as an app might to put north at the
   top. A least area of 2 then **drops the rock's outline without warning**, and its place shows as
   deep water. Unflipped, it stays. Only a sentence in README.md guards against this.
2. **May a small shoal be left off the chart?** The ticket asks for every speck to go, but those
   round shoals and gaps stay. One sounding of 1.99 among 4s, at level 2, still has its ring at a
   least area of 4. Keeping them is the safe choice, but a survey with dropouts gets little cleaner.
   The lake in bench/gaps.stet goes from 463,227 outlines to 457,507 at a least area of 4, and still
   has 295,753 at 1e9.
3. **Should a speck round deeper water go when its area rounds to nothing?** Today it stays as a dot.
   That takes a 4 among soundings of -3.4e38, at level 2. But it also happens with ordinary land: a
   depth of 5e-17, such as a tide correction might leave, in the middle of 5 by 5 soundings of -1,
   at level 0.
4. **Is it still right that a marker which an app forgets is drawn as a depth?**
   1 1 1 / 1 1000000 1 / 1 1 1 charts two squares as deeper than 20, with sure lines. Rule 6 asks
   for that.

## 2027-01-06, a second review, at bd3e135
I found no new bug. The code hasn't changed since the review above, so its bug and questions stand.

### What I tried
All of it was through callers that I didn't commit.
- **Other builds.** 1,500 random grids, with ties, gaps and the extremes of an F32, gave 371,000
  outlines. A hash of those, of what `without_specks` left and of the patches was the same with and
  without AVX-512, on one core, with `--dev` and `--min`, in JavaScript and in Wasm. I couldn't try
  ARM, since its runtime isn't installed.
- **Rules that meet,** on 10,000 small grids at six levels, two of them one F32 apart. No two lines
  crossed, and a survey that was cut in two along a row gave the same lines as the whole. With specks
  left out, each level's deep water stayed inside the shallower levels', and every sure line was
  still there when the gaps were filled. A mirrored grid kept as many outlines, of the same lengths.
  Giving `without_specks` its own answer again and again matched one call with the largest area.
- **How an app might call it.** I edited and freed the soundings after making a grid, made several
  grids of one list, and made one of another's `depths`. I called it inside a parallel loop, and on
  one grid from eight Python threads. Rounding the points to F32s or to two places, adding 4,096 to
  them, or scaling them by 2 or 10 lost no shoal's speck in 30,000 grids.
- **Size.** 1.1 billion soundings gave the right outlines at both ends of the grid. 100 markers on
  the lake took under a second, and 3,000 rounds of every call on a small lake peaked at 18 MB.

### For the owner to decide
These go on from the four above. None breaks a rule that's written down.

5. **Should the demo and README.md show how to draw a rock that's exactly on a level?** Its outline
   has all its points in one place. For 1.5 1.5 1.5 / 1.5 0 1.5 / 1.5 1.5 1.5, at levels 0 and 2,
   that's all that marks a rock at the surface. The demo's `chart` writes it as a path of no length
   with no `stroke-linecap`, and by SVG's rules **that draws nothing**. I read the SVG, and didn't
   render it. The demo's own lake has no such rock, but an app that copies its drawing would hide
   them. They're common: on the noisy lake, 604 of the 1,395 outlines that a least area of 4 leaves
   are such dots.
6. **Should an app be able to limit the size of the answer?** README.md says that nothing does. A
   million soundings of 40, with gaps like a chessboard's squares, are 4 MB. Tracing them at twenty
   levels and leaving out the specks peaked at 1.6 GB, though only 39,960 of the ten million outlines
   were left. An app on a phone could run out of memory, with no error to catch.
7. **Should a wrapper be able to hand the package's types to another language?** An `export fn` that
   returns a `Contour` or a `Patch`, or fails with a `GridError`, builds for C, JavaScript and Wasm.
   The same wrapper is refused as `not-exportable` for Swift, Kotlin, Python and Rust. Copying the
   points into the wrapper's own type worked for Python.
