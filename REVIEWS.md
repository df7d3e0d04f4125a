# Reviews

## 2027-01-09, at fdeaf31
One bug was found, and it errs on the safe side. Nothing that was tried lost a restriction, grew into
a corridor that it was clear of, or panicked.

### Bug: rounding fills a bay whose mouth is wide enough for whole metres
A camp surrounds a square kilometre of open ground. Its gate is 2.6 m wide.

    {"areas": [{"name": "Camp", "floor": 0, "ceiling": 300, "outline": [
       [-1000, -1000], [1000, -1000], [1000, 1000], [2.8, 751.4], [500, 500],
       [500, -500], [-500, -500], [-500, 500], [0.4, 750.4], [-1000, 1000]]}],
     "corridors": []}

Run `pack source.json --out air.bin`, with no limits, and then `query air.bin 0 0 100 12:00`.

- **The right answer** is `no restrictions`. The file is far within both limits, so nothing has to be
  simplified (rule 5), and NOTES.md lets rounding fill only a bay "whose mouth is too narrow for whole
  metres". This one isn't. Put `[2, 752], [2, 751]` in place of `[2.8, 751.4]`, and `[1, 750], [1, 751]`
  in place of `[0.4, 750.4]`. That outline holds the source's, adds 1,150 m², and packs as it is.
- **The program** prints `Camp: 10 to 8 corners, 876650 m² added`, and the query names Camp, 500 m
  from its outline.
- **With a corridor in the bay, the source is refused.** Add
  `{"name": "Clinic", "route": [[-200, 0], [200, 0]], "width": 60, "floor": 0, "ceiling": 120}`, which
  is 270 m clear of the camp. `pack` exits with 1: `Camp: rounding its outline would close corridor
  "Clinic"`. The outline above packs with that corridor.

An outline can't have a hole, so a narrow cut is how a ring has to be drawn. Of some 1,500 such rings
for each width, turned at random, 12% were filled at 2 m, 2% at 2.5 m, one at 3 m and none at 4 m.

### For the owner to decide
README.md allows each of these, but each could hurt.
1. **A height margin can shut a corridor that an area only touched, with exit code 0.** Take a square
   of 0 to 300 m, and a corridor of 300 to 350 m across it. A flight along it at 325 m is clear. With
   `--height-margin 50` all of the corridor's heights are restricted there, and no departure is clear.
   The summary is just as it is without the margin, with the same warning. If the corridor's floor is
   300.001, `pack` refuses. README.md says "The margin can't close a corridor", but that only holds for
   an area of kind 1. Should the margin be limited for kinds 2 and 3? This goes with the open question
   in NOTES.md.
2. **Degrees are taken for metres, with no warning.** A 2 km square at `[30.051, -1.951]` packs as a
   triangle of about 1 m², so the real place is left open.
3. **An area can grow hundreds of times over, with no warning.** The outline
   `[0, 0], [1000, 0], [1000, 1001], [0, 1000]`, at 3 corners, between corridors just north and south
   of it, becomes a triangle 1,000 km long that adds 500 km².
4. **An area within about a metre of a corridor may be refused, even with no limits.** That happened
   to 26% of random outlines at 0.5 m, 2% at 1 m, one in 7,500 at 1.5 m, and none from 2 m on.

Two smaller things, which no real user is likely to meet:
- Filling a long, winding slit that's 0.4 m wide takes 14 s with 40,000 corners, and 47 s with 80,000.
  Its edges are short, so README.md leads one to expect a second or two.
- `--out /dev/stdout 2>&1` puts the summary after the file, and exits with 0.

### What was tried
- 160,000 random sources: thin, tiny, spiky and at UTM offsets, with corridors at or near a tie, and
  with mixed heights, hours, margins and limits. On 100,000 of them, a separate model with exact numbers
  judged corridors and warnings. Some 3,500 more at the map's edge were tried for panics.
- Up to a million corners, as circles, coasts, staircases, spirals, slits and a river with a corridor
  beside it. 400 corridors from one hub.
- `check` with 86,401 waypoints, 200,000 flights, 255 windows and the largest numbers. Each took about
  2 s or less. Its verdicts are proved, and weren't compared with another model.
- Odd JSON, names, numbers, times and options, such as repeated keys and negative arguments.
- Links, pipes, folders, a full disk, the source as `--out`, and files cut short or doubled.

## 2027-01-09, at e65a682
A second look at the same code, mainly at how good its answers are. One more bug was found, and it
also errs on the safe side.

### Bug: beside a corridor, a corner can cost hundreds of times what it needs to
One straight corridor passes 20 m north of a camp of 475,000 m². Every other side is open.

    {"areas": [{"name": "Camp", "floor": 0, "ceiling": 300,
       "outline": [[0, 900], [500, 0], [1000, 900], [600, 950]]}],
     "corridors": [{"name": "North", "route": [[-5000, 1000], [5000, 1000]],
       "width": 60, "floor": 0, "ceiling": 120}]}

Run `pack source.json --out air.bin --max-corners 3`.

- **The right answer** adds 26,600 m² at most. The triangle `[500, 0], [1028, 950], [-28, 950]` adds
  that, holds the camp, and is still 20 m from the corridor. SPEC.md asks for "the changes that add the
  least area". The program finds this very triangle if it's given a second corridor like the first, 2 km
  away, from `[3000, -5000]` to `[3000, 5000]`, though that can only forbid more.
- **The program** prints `Camp: 4 to 3 corners, 8226000 m² added`, and exits with 0. Its triangle is
  18 km long, and `query air.bin 8000 0 100 12:00` names Camp, 7 km from it. README.md warns of such
  growth where corridors hem an area in, but this one isn't hemmed in, and only one change is made.
- **A dearer corner goes before a cheaper one, against rule 5.** Add an area Farm, with the outline
  `[0, -9000], [1000, -9000], [1000, -8000], [0, -8000]`, and use `--max-bytes 140` alone, so that one
  corner has to go. Camp's should, for 26,600 m². Farm's does, for 1,000,000 m².
- **It isn't only triangles, and it can be far worse.** Take the octagon `[800, 0], [566, 566], [0, 800],
  [-566, 566], [-800, 0], [-566, -566], [0, -800], [566, -566]`, with corridors like North from
  `[-3000, -900]` to `[3000, -900]` and from `[-1000, -3000]` to `[-1000, 3000]`. At `--max-corners 4`,
  its bounding square would add 748,800 m², and packs with those corridors. The program adds
  4,266,221,013 m², with a corner at `[5333520, 2204224]`, which is 5,800 km away.

Round and rough sites were tried with one to three corridors passing by, some 2,000 for each limit.
Forbidding more, by a distant ring of corridor, at least halved the added area for 12% of them at 3
corners, 5% at 4, 0.6% at 5, and none at 6 or 8.

### For the owner to decide
README.md says that "a tight fit may be refused", but **the fit needn't be tight**. Take the outline
`[200, 0], [1800, 0], [1500, 1300], [600, 1500]`, and a corridor like North that runs around it by
`[-330, -330], [2630, -330], [2630, 2630], [-330, 2630], [-330, -330]`. At `--max-corners 3`, `pack` says
that "going below 4 corners would close" the corridor. Yet `[0, 0], [2300, 0], [900, 2300]` holds the
area, is 300 m clear of the corridor, and packs. Among two to four corridors that were all 300 m clear
of a known triangle, 3% of sites were refused. At 4 corners, 0.2% were with 100 m to spare, and from 5
corners on none was, even with 20 m. Is that good enough, and should the message say only that no way
was found?

Two smaller things:
- If `--height-margin` is given twice, the last one counts, with no warning, even if it's 0.
- If the summary can't be printed, the exit code is 3, but the file has already been replaced.

### What was tried
- Some 150,000 sources near corridors, judged by how much they grew or whether they were refused.
  40,000 of them were built around an outline that was known to fit.
- Rounding 34,000 outlines such as a survey or a map program gives: corners millimetres apart, rounded
  corners, GPS jitter, points along straight edges, and small steps. None was refused, and none moved
  out by as much as a metre on average.
- 4,000 sources under a byte limit. Simplifying stopped as soon as it was met, and the summary's square
  metres were right. Packing the result again changed nothing, and reversing the areas and their
  outlines changed the total area by less than 5%.
- All that `check` prints, and its exit code, against a new model with exact fractions, for 12,000
  flights with no drift margin, among ties, hovering and midnight. The same for 4,800 queries. All agreed.
- Country-sized sources, of up to 1,000 areas and a million corners, with up to 150 corridors from two
  hubs, down to the least byte limit. The slowest took 29 s.
- Two runs of `pack` replacing a file while `query` read it, piping `pack` into `check`, the source as
  standard input or output, a closed or full standard output, a byte order mark, and doubled JSON.
