# Notes

## Open questions
- **When is a corridor closed?** The spec doesn't say. Here it's closed in any minute in which an
  active area touches any part of it, even if a drone could still squeeze past. So a corridor that
  the source already touches is closed for those hours, and during them nothing keeps an outline
  from growing further into it. `pack` lists such corridors, so that somebody sees them.
- **Is "the least area" meant for each change, or for the whole file?** Here each change is the
  cheapest one on offer. That isn't always the best file, and `pack` may refuse a source that a
  cleverer search could fit.
- **What are the coordinates?** Here they're metres on a flat map grid such as UTM, to the
  millimetre in the source and whole in the aircraft. Degrees have to be projected first.
- **How many corners and bytes does the aircraft allow?** The format invented here holds 255 corners
  for each area and 65,535 bytes in all, and options lower both.

## Rules that must always hold
1. Whatever is restricted in the source, at any position, height and time, is restricted in the file.
2. A corridor that's open in the source at some time is open in the file at that time.
3. The file never has more corners or bytes than the aircraft allows.
4. If that can't all be done, nothing is written, and I'm told which areas are the trouble.
5. No outline is simplified more than the limits need, and a cheaper change goes before a dearer one.
6. A query names exactly the restrictions in the file that cover the position, height and time, and a
   damaged file is refused, and never read as open sky.
