# Notes

## Open questions
- Should the byte limit's heading, "the file won't go below N bytes", also say only that no way was
  found? When corridors are the trouble, N is just as far as the search got. It's as it was for now.

## Rules that must always hold
1. Whatever is restricted in the source, at any position, height and time, is restricted in the file.
   So is whatever is within the height margin straight above or below an area, during its hours.
2. An area that's clear of a corridor in the source is clear of it in the file whenever both are
   active, whatever other areas do. One that only reaches into a corridor never ends up on its route,
   or more than 2 m nearer to it. So a corridor that's open in the source at some time is open in
   the file at that time.
3. The file never has more corners or bytes than the aircraft allows.
4. If that can't all be done, nothing is written, and I'm told which areas are the trouble.
5. Simplifying stops as soon as the limits are met, and a corner that costs less area to remove goes
   before one that costs more, beside a corridor too.
6. A query names exactly the restrictions in the file that cover the position, height and time, and a
   damaged file is refused, and never read as open sky.
7. Every outline in the file runs counterclockwise, and never crosses or touches itself. A file with
   any other counts as damaged, even if its checksum is good.
8. A flight is called clear exactly when no area in the file blocks it at any instant, and never from
   a damaged file.
9. A flight that leaves at the suggested departure is clear, and no shorter delay would do.
10. With no height margin, or one of 0, heights are only rounded: the file and the summary are just
    what they would be if there were no such option.
11. The height margin never takes a height of a corridor's route that the area would otherwise leave
    free. The source is refused instead, and the margin is never cut short.
12. Rounding never shuts a gate of 3 m or more.

## Other rules
- An area may grow over a corridor at heights that it doesn't have in the file. If the height margin
  or rounding its heights would make it touch a corridor that it was clear of, the source is refused.
- `--height-margin` is read as other metres are, so `1e3` and `1.0000` are accepted.
- An area that touches a corridor is on the route if it's there on the map, even if all that they
  share is the corridor's floor.
- Distances from a route are rounded up to half a millimetre before they're compared. Coming exactly
  2 m nearer is allowed, and any gap at all counts as off the route.
- A refusal says that an area would "close" a corridor, even if it would only come too near the route.
- Rounding may drop or add corners. It fills a bay whose mouth leaves it no room for whole metres.
  But before it fills more than 4 m² behind a mouth that's over 1.4 m wide, it starts that area over,
  and moves its outline as little as it can. That may give it more corners.
- Areas are never merged or left out, and may overlap. Their hours are stored exactly.
- If a corridor rules out a corner's cheapest change, one that stops just short of the corridor is on
  offer too. From six corners down, such an area may also swap its whole outline for the smallest
  convex one that's found to keep clear, at the cost of the difference in area.
- Before it gives up on an area, `pack` enlarges it so that its edges run beside the corridors. That
  counts toward the cost of the corner that it frees, and isn't kept unless that corner goes.
  To go from four corners to three, it makes a long, low triangle instead, if that adds less.
- If that doesn't free one, `pack` starts the area over with no changes that stop short, and then
  again, filling notches only whole and never in part. It takes that outline only if it gets to fewer
  corners, at the cost of the difference in area. It also tries that before a change that would double
  an area which corridors have hindered.
- Areas that break the corner limit, or that can't be rounded, are all named in one run. The byte
  limit is tried after that, and names the areas that won't become triangles.
- If even triangles wouldn't fit, `pack` says so first, and names the fewest areas that would have to
  go, those with the most bytes first.
- A source with an unknown field, or with no `corridors` list, is refused. Repeated corners are dropped.
- An outline in degrees that has more than three decimal places, or under three corners, is refused
  for that, with no mention of degrees.
- `pack` replaces an existing file, but never the source.
- If `--out` is standard output, the summary goes to standard error.
- A query answers from the packed file, so it reports the enlarged areas, in the source's order.
- Two flights with the same name are refused, as two areas are.
- A waypoint's seconds may be written as `80.0`. Any mistake in a waypoint names its flight.
- `check` writes its counts without commas, as in `checked 1000 flights`.
