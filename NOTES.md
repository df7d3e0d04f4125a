# Notes

## Rules that must always hold
Comments in the tests cite these by number.

1. Whatever is restricted in the source, at any position, height and time, is restricted in the file.
   So is whatever is within the height margin straight above or below an area, during its hours. The
   height margin is never cut short.
2. A corridor that's open in the source at some time is open in the file at that time. Whenever an
   area and a corridor are both active, and whatever other areas do:
   - An area that's clear of the corridor in the source is clear of it in the file.
   - One that only reaches into it never ends up on its route, or more than 2 m nearer to the route.
   - The height margin never takes a height of the route that the area would otherwise leave free.
3. The file never has more corners or bytes than the aircraft allows.
4. If rules 1 to 3 can't all be kept, nothing is written, and the troublesome areas are named.
5. Simplifying stops as soon as the limits are met, and a corner that costs less area to remove goes
   before one that costs more, beside a corridor too.
6. Rounding never shuts a gate of 3 m or more.
7. Every outline in the file runs counterclockwise, and never crosses or touches itself.
8. `query` and `check` refuse a damaged file, and never read it as open sky. A file that breaks rule 7
   counts as damaged, even if its checksum is good.
9. A query names exactly the restrictions in the file that cover the position, height and time.
10. A flight is called clear exactly when no area in the file blocks it at any instant.
11. A flight that leaves at the suggested departure is clear, and no shorter delay would do.

## Other rules
- `--height-margin` is read as other metres are, so `1e3` and `1.0000` are accepted.
- An area that touches a corridor is on the route if it's there on the map, even if all that they
  share is the corridor's floor.
- Distances from a route are rounded up to half a millimetre before they're compared. Coming exactly
  2 m nearer is allowed, and any gap at all counts as off the route.
- A refusal says that an area would "close" a corridor, even if it would only come too near the route.
- Rounding may drop or add corners. It fills a bay whose mouth leaves it no room for whole metres.
  But before it fills more than 4 m² behind a mouth that's over 1.4 m wide, it starts that area over,
  and moves its outline as little as it can. That may give it more corners.
- Areas are never merged or left out, and may overlap.
- If a corridor rules out a corner's cheapest change, one that stops just short of the corridor is on
  offer too. From six corners down, such an area may also swap its whole outline for the smallest
  convex one that's found to keep clear, at the cost of the difference in area.
- Before it gives up on an area, `pack` enlarges it so that its edges run beside the corridors. That
  counts toward the cost of the corner that it frees, and isn't kept unless that corner goes.
  To go from four corners to three, it makes a long, low triangle instead, if that adds less.
- If that doesn't free one, `pack` starts the area over with no changes that stop short, and then
  again, filling notches only whole and never in part. It takes that outline only if it gets to fewer
  corners, at the cost of the difference in area. It also tries that before a change that would double
  an area which corridors have hindered.
- Areas that break the corner limit, or that can't be rounded, are all named in one run. The byte
  limit is tried after that, and names the areas that won't become triangles.
- If even triangles wouldn't fit, `pack` says so first, and names the fewest areas that would have to
  go, those with the most bytes first.
- A source with an unknown field, or with no `corridors` list, is refused. Repeated corners are dropped.
- An outline in degrees that has more than three decimal places, or under three corners, is refused
  for that, with no mention of degrees.
- If `--out` is standard output, the summary goes to standard error.
- A waypoint's seconds may be written as `80.0`. Any mistake in a waypoint names its flight.
- `check` writes its counts without commas, as in `checked 1000 flights`.
