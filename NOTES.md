# Notes

## Rules that must always hold
1. I get exactly the contours that a plain version finds one square at a time, with or without gaps.
2. Every outline closes on itself or ends at the edge of the grid, even when a sounding falls
   exactly on a level. None stops at a gap in the survey.
3. Tracing leaves no stretch of a contour out, and draws none twice: wherever two neighboring
   soundings or gaps lie on opposite sides of a level, one outline passes between them, once.
4. The chart never promises water that the soundings don't, before or after its specks are left out.
   Deep water is always on an outline's right. A sounding exactly on a level counts as shallow, and
   so does a gap at every level. No channel is drawn between two shoals or gaps that touch at a
   corner.
5. Contours never cross one another, even beside a gap, though they may touch or run together.
6. A grid or a level that makes no sense is refused, and never drawn. The package never guesses a
   marker for a gap, or a greatest depth.
7. Ten million soundings at twenty levels take seconds at most, with or without gaps, and so do
   their patches. Leaving the specks out of the noisy lake, at that size, takes under a second.
8. A line that isn't unsure would be drawn just the same, whatever depths the gaps really held,
   before or after the specks are left out.
9. The patches cover every unsurveyed square exactly once, and nothing else.
10. Leaving out specks only takes away closed outlines that enclose less than the least area. Every
    outline that's left has the same points and unsure lines as before, and they keep their order.
    Whether the contours are as traced or mirrored, no speck round deeper water remains, however
    small it is, and no shoal or gap loses its outline unless it's inside a speck that's left out.

## Other rules
- A closed outline starts in the first square that it crosses, going row by row.
- A grid with fewer than two rows or columns is accepted, and has no outlines and no patches.
- Levels may be in any order, and one that's repeated is traced again.
- A marker has to equal a sounding exactly, as F32s. So a marker of 0 matches -0 too, and a NaN
  among the markers changes nothing.
- A ring starts at the leftmost of its topmost points. Patches are in the order of their outer
  rings' first points, row by row, and a patch's inner rings are in the order of theirs.
- An outline's area includes any holes in it.
- A least area of 0 or -0 leaves everything in.
- contours.stet is the only module that a program can import.
- On the demo's chart, every outline that has a sure line leaves a mark in its level's color, at
  least as wide as that level's line. The picture has a margin of one square.
