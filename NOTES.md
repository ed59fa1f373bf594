# Notes

## Open questions
- **Missing soundings.** SPEC.md doesn't say what a gap in a survey means. An outline that stopped
  at one would neither close nor end at the edge of the grid, so a grid with a NaN or an infinity
  is refused. The caller fills gaps, and gives land a depth of zero or less.
- **A number that marks a gap.** Some survey files write 1,000,000 or -9999 where there's no
  sounding. Today that's taken as a depth, so one 1,000,000 in a meter of water is drawn as a hole
  that's deeper than every level. Should `Grid.new` be told the marker, or a greatest depth, and
  refuse it? SPEC.md gives no unit or range, so the package doesn't guess one.

## Rules that must always hold
1. I get exactly the contours that a plain version finds one square at a time.
2. Every outline closes on itself or ends at the edge of the grid, even when a sounding falls
   exactly on a level.
3. No stretch of a contour is missing or drawn twice: wherever two neighboring soundings lie on
   opposite sides of a level, one outline passes between them, once.
4. The chart never promises water that the soundings don't. Deep water is always on an outline's
   right, a sounding exactly on a level counts as shallow, and no channel is drawn between two
   shoals that touch at a corner.
5. Contours never cross one another.
6. A grid or a level that makes no sense is refused, and never drawn.
7. Ten million soundings at twenty levels take seconds at most.

## Other rules
- Within a contour, open outlines come before closed ones. Each kind is in the order of the squares
  where they start, row by row. A closed outline starts in the first square that it crosses.
- A grid with fewer than two rows or columns is accepted, and has no outlines.
- Levels may be in any order, and one that's repeated is traced again.
