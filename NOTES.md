# Notes

## Open questions
1. Is it all right that a pattern which lists an outline's three old fields, with no `..`, no longer
   builds? The ticket on rocks lets an outline carry more, but also asks that today's programs still
   build. A hollow's dot can't be told from a rock's without a new field, so `interior` was added.
   Code that reads or builds outlines still compiles, and such a pattern only needs `..`.

## Rules that must always hold
1. I get exactly the contours that a plain version finds one square at a time.
2. Every outline closes on itself or ends at the edge of the grid, even when a sounding falls
   exactly on a level. None stops at a gap in the survey.
3. No stretch of a contour is missing or drawn twice: wherever two neighboring soundings lie on
   opposite sides of a level, one outline passes between them, once. That's for tracing. An app may
   then ask to leave out specks.
4. The chart never promises water that the soundings don't. Deep water is always on an outline's
   right, a sounding exactly on a level counts as shallow, and no channel is drawn between two
   shoals that touch at a corner.
5. Contours never cross one another, though they may touch or run together.
6. A grid or a level that makes no sense is refused, and never drawn. The package never guesses a
   marker for a gap, or a greatest depth.
7. Ten million soundings at twenty levels take seconds at most, and so do their patches.
8. A gap is never charted as deep water. It counts as shallow at every level, and every rule for
   contours holds with gaps too.
9. A line that isn't unsure would be drawn just the same, whatever depths the gaps really held.
10. The patches cover every unsurveyed square exactly once, and nothing else.
11. When specks are left out, every outline that's left is just as it was traced, with the same
    points and unsure lines, and in the same order. Rules 4, 8 and 9 still hold.
12. No open outline is left out, and no closed one that encloses the least area or more.
13. Leaving the specks out of the noisy lake, of ten million soundings at twenty levels, takes under
    a second.
14. When specks are left out of contours as they were traced, none round deeper water remains,
    however small it is.
15. Whether contours are as traced or mirrored, no shoal or gap loses its outline, unless it's
    inside a speck that's left out.

## Other rules
- Within a contour, open outlines come before closed ones. Each kind is in the order of the squares
  where they start, row by row. A closed outline starts in the first square that it crosses.
- A grid with fewer than two rows or columns is accepted, and has no outlines and no patches.
- Levels may be in any order, and one that's repeated is traced again.
- A marker has to equal a sounding exactly, as F32s. So a marker of 0 matches -0 too, and a NaN
  among the markers changes nothing.
- A ring starts at the leftmost of its topmost points. Patches are in the order of their outer
  rings' first points, row by row, and a patch's inner rings are in the order of theirs.
- A speck is a closed outline that encloses less than the least area. One round deeper water is left
  out. One round a shoal or a gap stays, unless it's inside a speck of its level that's left out.
- An outline's area is worked out exactly from the points given, and includes any holes in it.
- Leaving out specks returns a contour for each one given, even if it's empty. A least area of 0 or
  -0 leaves everything in, and one that's negative, a NaN or an infinity is refused.
- A wrapper for another language can pass every public type except `Grid`. contours.stet is the only
  module that a program can import.
- On the demo's chart, every outline that has a sure line leaves a mark in its level's color, at
  least as wide as that level's line. Where marks overlap, the shallowest is on top. The picture has
  a margin of one square.
