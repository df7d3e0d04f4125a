# Notes

## Open questions
- **When is a corridor closed?** The spec doesn't say. Here it's closed in any minute in which an
  active area touches any part of it, even if a drone could still squeeze past. So a corridor that
  the source already touches is closed for those hours, and during them **any area may grow right
  across it, anywhere on its route**. One corner on the very edge of a 200 m corridor lets another
  area, 50 km away, cover its whole width. `pack` lists such corridors in a warning, and exits with 0.
  If you'd call that corridor open, `pack` could keep its centre line clear, or refuse the source.
- **Is "the least area" meant for each change, or for the whole file?** Here each change is the
  cheapest one on offer, which isn't always the best file. A circle gains 20 to 40% more than it has
  to at 4 to 16 corners, and an area that corridors hem in may gain many times more. The alternative
  is a slower search over whole outlines.
- **Must `pack` find every fit?** Here it may refuse a source that could fit. In trials that allowed
  no corner to spare, with a corridor beside every side, it refused 3 in 4 at half a metre's
  clearance, 1 in 25 at 5 m, and none at 50 m. A cleverer search would refuse fewer.
- **May an area grow without limit?** Here it may, if no corridor closes. A triangle that's squeezed
  between two corridors can be thousands of times the area's size, which only the summary shows.
  The alternative is a limit on growth, past which `pack` refuses.
- **What are the coordinates?** Here they're metres on a flat map grid such as UTM, to the
  millimetre in the source and whole in the aircraft. Degrees have to be projected first.
- **How many corners and bytes does the aircraft allow?** The format invented here holds 255 corners
  for each area and 65,535 bytes in all, and options lower both.

## Rules that must always hold
1. Whatever is restricted in the source, at any position, height and time, is restricted in the file.
2. A corridor that's open in the source at some time is open in the file at that time.
3. The file never has more corners or bytes than the aircraft allows.
4. If that can't all be done, nothing is written, and I'm told which areas are the trouble.
5. Simplifying stops as soon as the limits are met, and a corner that costs less area to remove goes
   before one that costs more.
6. A query names exactly the restrictions in the file that cover the position, height and time, and a
   damaged file is refused, and never read as open sky.
7. Every outline in the file runs counterclockwise, and never crosses or touches itself. A file with
   any other counts as damaged, even if its checksum is good.

## Other rules
- An area may grow over a corridor at other heights, or in hours when the corridor isn't open.
- Touching counts. An area whose ceiling is a corridor's floor closes it.
- Rounding may drop or add corners. It fills a bay whose mouth is too narrow for whole metres.
- Areas are never merged or left out, and may overlap. Their hours are stored exactly.
- Before it gives up on an area, `pack` enlarges it so that its edges run beside the corridors. That
  counts toward the cost of the corner that it frees, and isn't kept unless that corner goes.
  To go from four corners to three, it makes a long, low triangle instead, if that adds less.
- If that doesn't free one, `pack` starts the area over, filling notches only whole and never in
  part. It takes that outline only if it gets to fewer corners, at the cost of the difference in area.
- Areas that break the corner limit, or that can't be rounded, are all named in one run. The byte
  limit is tried after that, and names the areas that won't become triangles.
- If even triangles wouldn't fit, `pack` says so first, and names the fewest areas that would have to
  go, those with the most bytes first.
- A source with an unknown field, or with no `corridors` list, is refused. Repeated corners are dropped.
- `pack` replaces an existing file, but never the source.
- If `--out` is standard output, the summary goes to standard error.
- A query answers from the packed file, so it reports the enlarged areas, in the source's order.
