# Reviews

## 2027-01-09, at fdeaf31
One bug was found, and it errs on the safe side. Nothing that was tried lost a restriction, grew into
a corridor that it was clear of, or panicked.

### Bug: rounding fills a bay whose mouth is wide enough for whole metres
A camp surrounds a square kilometre of open ground. Its gate is 2.6 m wide.

    {"areas": [{"name": "Camp", "floor": 0, "ceiling": 300, "outline": [
       [-1000, -1000], [1000, -1000], [1000, 1000], [2.8, 751.4], [500, 500],
       [500, -500], [-500, -500], [-500, 500], [0.4, 750.4], [-1000, 1000]]}],
     "corridors": []}

Run `pack source.json --out air.bin`, with no limits, and then `query air.bin 0 0 100 12:00`.

- **The right answer** is `no restrictions`. The file is far within both limits, so nothing has to be
  simplified (rule 5), and NOTES.md lets rounding fill only a bay "whose mouth is too narrow for whole
  metres". This one isn't. Put `[2, 752], [2, 751]` in place of `[2.8, 751.4]`, and `[1, 750], [1, 751]`
  in place of `[0.4, 750.4]`. That outline holds the source's, adds 1,150 m², and packs as it is.
- **The program** prints `Camp: 10 to 8 corners, 876650 m² added`, and the query names Camp, 500 m
  from its outline.
- **With a corridor in the bay, the source is refused.** Add
  `{"name": "Clinic", "route": [[-200, 0], [200, 0]], "width": 60, "floor": 0, "ceiling": 120}`, which
  is 270 m clear of the camp. `pack` exits with 1: `Camp: rounding its outline would close corridor
  "Clinic"`. The outline above packs with that corridor.

An outline can't have a hole, so a narrow cut is how a ring has to be drawn. Of some 1,500 such rings
for each width, turned at random, 12% were filled at 2 m, 2% at 2.5 m, one at 3 m and none at 4 m.

### For the owner to decide
README.md allows each of these, but each could hurt.
1. **A height margin can shut a corridor that an area only touched, with exit code 0.** Take a square
   of 0 to 300 m, and a corridor of 300 to 350 m across it. A flight along it at 325 m is clear. With
   `--height-margin 50` all of the corridor's heights are restricted there, and no departure is clear.
   The summary is just as it is without the margin, with the same warning. If the corridor's floor is
   300.001, `pack` refuses. README.md says "The margin can't close a corridor", but that only holds for
   an area of kind 1. Should the margin be limited for kinds 2 and 3? This goes with the open question
   in NOTES.md.
2. **Degrees are taken for metres, with no warning.** A 2 km square at `[30.051, -1.951]` packs as a
   triangle of about 1 m², so the real place is left open.
3. **An area can grow hundreds of times over, with no warning.** The outline
   `[0, 0], [1000, 0], [1000, 1001], [0, 1000]`, at 3 corners, between corridors just north and south
   of it, becomes a triangle 1,000 km long that adds 500 km².
4. **An area within about a metre of a corridor may be refused, even with no limits.** That happened
   to 26% of random outlines at 0.5 m, 2% at 1 m, one in 7,500 at 1.5 m, and none from 2 m on.

Two smaller things, which no real user is likely to meet:
- Filling a long, winding slit that's 0.4 m wide takes 14 s with 40,000 corners, and 47 s with 80,000.
  Its edges are short, so README.md leads one to expect a second or two.
- `--out /dev/stdout 2>&1` puts the summary after the file, and exits with 0.

### What was tried
- 160,000 random sources: thin, tiny, spiky and at UTM offsets, with corridors at or near a tie, and
  with mixed heights, hours, margins and limits. On 100,000 of them, a separate model with exact numbers
  judged corridors and warnings. Some 3,500 more at the map's edge were tried for panics.
- Up to a million corners, as circles, coasts, staircases, spirals, slits and a river with a corridor
  beside it. 400 corridors from one hub.
- `check` with 86,401 waypoints, 200,000 flights, 255 windows and the largest numbers. Each took about
  2 s or less. Its verdicts are proved, and weren't compared with another model.
- Odd JSON, names, numbers, times and options, such as repeated keys and negative arguments.
- Links, pipes, folders, a full disk, the source as `--out`, and files cut short or doubled.
