# airpack
Fits restricted areas into a delivery drone's small memory. It rounds and simplifies their outlines
only outward, by the changes that add the least area, and keeps approved corridors open. If it can't,
it writes nothing and names the areas in the way. It also checks a day's flights against the file.

Build it with `stet build`, which writes tmp/main.

    $ tmp/main pack examples/district.json --out tmp/air.bin --max-bytes 180
    Military camp: 8 to 6 corners, 30725 m² added
    Market: 5 to 4 corners, 2549 m² added
    packed 2 areas in 179 of 180 bytes, 33274 m² added

    $ tmp/main query tmp/air.bin 1100 150 1800 07:30
    Market: 1400 to 1850 m, 06:00-13:00 17:00-21:00

    $ tmp/main check tmp/air.bin examples/flights.json
    Plasma: clear
    Blood 1: blocked
      Market at 12:30:27, on leg 2
      next clear departure: 13:00
    checked 2 flights: 1 blocked

    $ tmp/main pack examples/district.json --out tmp/air.bin --max-corners 3
    airpack: nothing was written: no way was found to pack these areas with every corridor kept open
      Military camp: no way was found to go below 4 corners that wouldn't close corridor "Clinic approach"

`--max-corners` is for each area (255 at most, and by default), and `--max-bytes` is for the whole
file (65,535). `query` takes east, north, height and time. [FORMAT.md](FORMAT.md) describes the file.

The exit code is 0 for success, even if a query finds no restrictions, 1 if the areas don't fit or a
flight is blocked, 2 for bad input, and 3 if the file or the output can't be written.

## The source
It's JSON with two lists, `areas` and `corridors`, as in [examples/district.json](examples/district.json).

| Field | In | Meaning |
|-|-|-|
| `name` | both | 1 to 255 bytes, and different from the others in its list |
| `floor`, `ceiling` | both | the height range, including both ends |
| `hours` | both | up to 255 daily windows such as `"22:00-06:00"`, which ends as 06:00 begins. All day if it's left out |
| `outline` | areas | `[east, north]` corners, in either direction. It can't cross or touch itself |
| `route`, `width` | corridors | the corridor is all that's within half the width of the line through these points |

Every number is in metres, with at most three decimal places, within ±1,000,000,000. Use one flat map
grid such as UTM, one datum for heights, and one time zone, in the source and in queries.

## Areas and corridors
Each area is judged against each corridor by itself, whatever other areas do. If the two are never
active in the same minute, the area may grow over the corridor. Otherwise it depends on the source,
where heights count, and so does touching an edge, a floor or a ceiling:

| In the source, the area | In the file, it |
|-|-|
| 1. doesn't touch the corridor | doesn't either, even if another area shuts the corridor all day |
| 2. touches the corridor, but not its route, which is the centre line | never touches the route, and is at most 2 m nearer to it on the map, to the millimetre |
| 3. touches the corridor and its route | may grow anywhere over that corridor |

That goes for rounding as well as for simplifying. A change that's ruled out is passed over for the
next cheapest. The summary has a line for each pair of kind 2 or 3, in the source's order of
corridors and then of areas, and the exit code is still 0:

    warning: area "Quarry" already reaches into corridor "South"
    warning: area "Market" is already on the route of corridor "South"

## Allowing for the altimeter
`pack --height-margin METRES` lowers each area's floor and raises its ceiling by that much, in the
file. It's from 0 to 1,000,000,000, with at most three decimal places, and 0 if it's left out.

    $ tmp/main pack examples/district.json --out tmp/air.bin --height-margin 30 > /dev/null
    $ tmp/main query tmp/air.bin 1100 150 1880 07:30
    Market: 1370 to 1880 m, 06:00-13:00 17:00-21:00

- The margin is applied first, and the heights are then rounded outward to whole metres, once. A floor
  may go below zero, and a height stops at ±1,000,000,000.
- The file doesn't record the margin. `query` and `check` go by the heights in it, and the summary's
  square metres are still those on the map.
- The margin can't close a corridor, and is never cut short. The three kinds above, and the warnings,
  go by the source's own heights. `pack` names the area and the corridor, writes nothing and exits
  with 1 if the two are ever active together, and the margin would make the area:
  - touch a corridor above or below it, or
  - restrict any of a corridor's heights that it wouldn't with no margin, when it's on the route.
- An outline may not grow over a corridor at the heights that the margin adds.

## Checking flights
`check FILE FLIGHTS` says which flights the packed file's enlarged areas block, and when each of those
could leave. It writes no file, and prints no answer if the file is damaged or any flight is bad.
FLIGHTS is JSON with one list, `flights`, as in [examples/flights.json](examples/flights.json).
Names and metres follow the source's rules.

| Field | Meaning |
|-|-|
| `name` | different from the others |
| `depart` | from `"00:00"` to `"23:59"` |
| `waypoints` | two or more of `[east, north, height, seconds]`. The seconds are whole, start at 0, and rise to 86,400 at most |
| `margin` | how far the drone may drift on the map, as a true distance. 0 if it's left out |

Leg 1 joins the first two waypoints, and so on. On a leg, position and height change steadily.

An area blocks a flight if, at one instant, the drone is over it or within the margin of it, is within
its heights, and the area is active. Every instant counts, from departure to arrival. So do an edge, a
corner, the floor, the ceiling and exactly the margin. A near miss, however near, is clear.

- Each area that blocks a flight gets a line for the first instant that it does, rounded down to the
  second. A waypoint belongs to the earlier leg. The lines go by the whole seconds since departure,
  and then in the file's order.
- The next clear departure is the first whole minute after `depart` at which no area would block the
  flight. It may be tomorrow. If there's none, the line is `no departure is clear`.

## Limits
- Each change is the cheapest on offer, but the whole file may not add the least. A circle gains 20 to
  40% more than it has to at 4 to 16 corners. Beside corridors, a few areas in a thousand gain twice
  what they have to or more, mostly as triangles, or where a corridor ends nearby or is in a bay.
- A tight fit may be refused though some outline would do, mostly when corridors hem an area in and
  it gets only a few corners.
- A refusal over bytes says that "the file won't go below" some size. When corridors are the trouble,
  that number is only as far as the search got, and a smaller file may exist.
- Only corridors and the map's edge limit growth. A triangle that's squeezed between two corridors
  can be thousands of times the area's size, which only the summary shows.
- Coordinates are metres on a flat grid, to the millimetre in the source and whole in the file.
  Degrees have to be projected first. `pack` exits with 2 if an area looks like degrees: its
  coordinates are all within ±180, and it's less than 1 m across both east to west and north to
  south. An area that spans a whole degree isn't noticed, and nor is a corridor or a flight in degrees.
- Rounding keeps open a gate of 3 m or more. It may shut a narrower one, and then fills the yard behind
  it, or refuses the source if a corridor is there. A corner or byte limit may fill any yard.
- The format holds 255 corners for each area, and 65,535 bytes.

## How sure it is
**Checked on every run.** Before it writes, `pack` reads its own bytes back and checks them against
the source. If that ever failed, it would panic. It's proved that the only file written is `--out`,
and that it has passed that check, for all of `SOURCE` and with the limits and height margin that you
gave. And it's proved that passing means:
- Whatever an area restricts in the source, on its outline or inside it, at any height and minute, it
  restricts in the file. It makes no difference which way the source's outline runs.
- In those minutes it also restricts all that's within the height margin straight above or below, as
  far as ±1,000,000,000 m.
- An area that doesn't touch a corridor in the source doesn't in the file, if they're ever active
  together. To touch it is to restrict some position within half its width of its route, at any of its
  heights. So a corridor that no active area touches in some minute is still open then.
- An area that touches a corridor but not its route stays off the route, if they're ever active
  together. It comes at most 2 m nearer to the route on the map, to the millimetre.
- An area that's on a corridor's route restricts none of the corridor's heights but those that it
  would with no height margin, if they're ever active together.
- Each area keeps its hours, and its floor and ceiling go less than a metre beyond the height margin.
- The file is within both limits, and each outline in it runs counterclockwise and never crosses or
  touches itself.

Passing doesn't mean that an area grew little, or that a corridor with a warning can still be flown.
An area that reaches into a corridor beside its route may take all of that corridor's heights there
with the height margin. One that's on the route may grow across it, at the heights that it has.

**Proved.**
- `query` only answers from a file of at most 65,535 bytes, whose checksum matches, and whose outlines
  run counterclockwise and never cross or touch themselves. It then finds just the areas in it that
  restrict the position, height and time that you gave.
- `check` only answers from such a file too, and writes none. It judges every flight that you gave
  against every area in the file.
- A flight is found clear exactly when no area blocks it at any instant. The areas that are found to
  block it are just those that do, each with the first second and leg in which it does.
- A flight that leaves at the suggested departure is clear, and no shorter delay would do. If none is
  suggested, no delay would.
- When `pack` finds that a source doesn't fit, it blames at least one of the source's areas.

**Where the proofs stop.** They begin once the JSON and the options have been read, and end before an
answer is put into words. So they cover what `query` and `check` find, but not what they print, or the
exit code. They go by how this program reads the file, and the aircraft has its own reader. They don't
say that a run succeeds, or that it never panics.

The proofs cover every fraction of a millimetre and of a second. [src/plane.stet](src/plane.stet)
defines what's within an outline or a corridor, with none of the program's geometry, and
[src/flights.stet](src/flights.stet) defines when a flight is blocked. src/proofs/ has the lemmas.

**Only tested.**
- Reading JSON, options and times, printing answers, summaries and messages, and the exit codes.
- That the layout is FORMAT.md's, by hand and by a separate reader in Python. That a good file is
  accepted, and that damage breaks its checksum.
- How much ground rounding adds, and that it keeps a gate of 3 m open. Gates of several shapes are
  drawn at any angle.
- That an area in degrees is refused.
- That each change is the cheapest on offer in any area, and that no more are made than the limits
  need. Random sources are compared with a plain model, at every size of file. That model chooses
  from the program's own changes, so another tries every point of a coarse grid in place of two
  corners. Beside corridors, growth is compared with shapes that plainly fit, and with what's found
  when more is forbidden.
- That a height margin is refused only when it has to be.
- Which areas and corridors a refusal names, and that a source which should fit does. The tests have
  sources with known culprits, and a record of how small some 200 random ones have been made.
- Which areas and corridors get a warning, and in what order. That an area is free to grow where the
  three kinds allow it.
- That a height margin of 0, or none, gives the file and the summary that `pack` gave before it had
  the option.
- How `check` words a verdict, including its times of day, the order of its lines and that no area
  gets two. Which flights it refuses. A separate model in Python checks its whole answer, on small
  worlds full of ties and on a sample of flights against full files.
- That the source is never overwritten, and that a crash leaves the old file or the new one.

## Speed
A source with a million corners takes 10 to 20 seconds, and up to 1.7 GB of memory, if its edges and
its corridors' legs are short. Long ones that crowd together take far longer: a star with 64,000
corners takes 30 seconds, which grows with their square, and 900 areas among 400 long, straight
corridors take 10. Where many areas reach into corridors, it can take two or three times as long.
An area that a corridor hinders takes about half a millisecond to become a triangle, and one that has
to be rounded again, for a gate, up to three times as long as it would.

`check` uses every core. On four, a thousand flights of 50 waypoints take about a tenth of a second
against a full file of scattered areas, and up to 2 seconds if all the areas overlap and every leg
crosses or skirts them. The slowest that was tried took 6: spiky stars that span the whole map.
